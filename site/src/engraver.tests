import shading { vec2 }
import ./carving { Tool }
import ./world_helpers { bare }

fn bench_with(tool: Tool) -> Bench { Bench(Settings { designs: [bare, bare], tool }) }

fn depth_at(bench: Bench, face: Face, x: F32) -> F32 {
  bench.shop.dies[Int(face)].steel.depth_at(vec2(x, 0))
}

fn cut_line(edit hand: Engraver, edit bench: Bench, face: Face) {
  hand.press(edit bench, Custody(), Tip { face, at: vec2(10, 0) })
  hand.move_to(edit bench, Tip { face, at: vec2(40, 0) })
  hand.lift()
}

test "strokes are undone one at a time, and so is clearing them" {
  var bench = bench_with(:graver), hand = Engraver(), custody = Custody()
  cut_line(edit hand, edit bench, :obverse)
  cut_line(edit hand, edit bench, :reverse)
  carved = copy bench.shop.dies
  hand.clear(edit bench, custody)
  expect depth_at(bench, :obverse, 25) == 0

  hand.undo(edit bench, edit custody)
  expect bench.shop.dies == carved
  hand.undo(edit bench, edit custody)
  expect depth_at(bench, :obverse, 25) > 0.1 and depth_at(bench, :reverse, 25) == 0
  hand.undo(edit bench, edit custody)
  expect depth_at(bench, :obverse, 25) == 0 and not hand.can_undo()
}

test "a cut by hand outlasts a change of lettering" {
  var bench = bench_with(:graver), hand = Engraver()
  cut_line(edit hand, edit bench, :obverse)
  bench.adjust(bench.settings.after(:legend(:obverse, "NEW")))
  expect depth_at(bench, :obverse, 25) > 0.1
}

test "a gouge digs while it's held, and a second finger doesn't drag it to the other die" {
  var bench = bench_with(:gouge), hand = Engraver()
  hand.press(edit bench, Custody(), Tip { face: :obverse, at: vec2(0, 0) })
  hand.move_to(edit bench, Tip { face: :reverse, at: vec2(50, 0) })
  for _ in 0..60 { hand.step(edit bench) }
  expect 0.45 < depth_at(bench, :obverse, 0) < 0.55 and depth_at(bench, :obverse, 25) == 0
  expect bench.shop.dies[1].dabs.is_empty()
}

type Gesture = press | move | let_go

test "a stroke is what its own pointer drew, whatever the others do meanwhile" (
  tool: Tool,
  moves: List<(i8, i8, Gesture, Face)>,
) {
  var bench = bench_with(tool), hand = Engraver()
  hand.press(edit bench, Custody(), Tip { face: :obverse, at: vec2(0, 0) })
  var quiet_bench = copy bench, quiet_hand = copy hand
  for (x, y, gesture, face) in moves {
    other = Tip { face, at: vec2(F32(y), F32(x)), pointer: 1 }
    match gesture {
      :press => hand.press(edit bench, Custody(), other)
      :move => hand.move_to(edit bench, other)
      :let_go => hand.let_go(other.pointer)
    }

    own = Tip { face: :obverse, at: vec2(F32(x), F32(y)) }
    hand.move_to(edit bench, own)
    quiet_hand.move_to(edit quiet_bench, own)
    expect hand.is_cutting()
    expect bench.shop.patterns() == quiet_bench.shop.patterns()
  }

  hand.let_go(0)
  expect not hand.is_cutting()
}
