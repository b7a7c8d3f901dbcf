import shading { vec2 }
import ./blank { Blank }
import ./die { Design }

const plain = Design { motif: :plain, legend: "" }

fn depth_at(shop: Workshop, face: Face, x: F32) -> F32 {
  shop.dies[Int(face)].steel.depth_at(vec2(x, 0))
}

fn cut_line(edit hand: Engraver, edit shop: Workshop, face: Face) {
  hand.press(edit shop, :graver, Tip { face, at: vec2(10, 0) })
  hand.move_to(edit shop, Tip { face, at: vec2(40, 0) })
  hand.lift()
}

test "strokes are undone one at a time, and so is clearing them" {
  var shop = Workshop(plain, plain, Blank {}), hand = Engraver()
  cut_line(edit hand, edit shop, :obverse)
  cut_line(edit hand, edit shop, :reverse)
  carved = copy shop.dies
  hand.clear(edit shop)
  expect depth_at(shop, :obverse, 25) == 0

  hand.undo(edit shop)
  expect shop.dies == carved
  hand.undo(edit shop)
  expect depth_at(shop, :obverse, 25) > 0.1 and depth_at(shop, :reverse, 25) == 0
  hand.undo(edit shop)
  expect depth_at(shop, :obverse, 25) == 0 and not hand.can_undo()
}

test "a cut by hand outlasts a change of lettering" {
  var shop = Workshop(plain, plain, Blank {}), hand = Engraver()
  cut_line(edit hand, edit shop, :obverse)
  shop.recut(:obverse, Design { ..plain, legend: "NEW" })
  expect depth_at(shop, :obverse, 25) > 0.1
}

test "a gouge digs while it's held, and a second finger doesn't drag it to the other die" {
  var shop = Workshop(plain, plain, Blank {}), hand = Engraver()
  hand.press(edit shop, :gouge, Tip { face: :obverse, at: vec2(0, 0) })
  hand.move_to(edit shop, Tip { face: :reverse, at: vec2(50, 0) })
  for _ in 0..60 { hand.step(edit shop) }
  expect 0.45 < depth_at(shop, :obverse, 0) < 0.55 and depth_at(shop, :obverse, 25) == 0
  expect shop.dies[1].dabs.is_empty()
}

type Gesture = press | move | let_go

test "a stroke is what its own pointer drew, whatever the others do meanwhile" (
  tool: Tool,
  moves: List<(i8, i8, Gesture, Face)>,
) {
  var shop = Workshop(plain, plain, Blank {}), hand = Engraver()
  hand.press(edit shop, tool, Tip { face: :obverse, at: vec2(0, 0) })
  var quiet_shop = copy shop, quiet_hand = copy hand
  for (x, y, gesture, face) in moves {
    other = Tip { face, at: vec2(F32(y), F32(x)), pointer: 1 }
    match gesture {
      :press => hand.press(edit shop, tool, other)
      :move => hand.move_to(edit shop, other)
      :let_go => hand.let_go(other.pointer)
    }

    own = Tip { face: :obverse, at: vec2(F32(x), F32(y)) }
    hand.move_to(edit shop, own)
    quiet_hand.move_to(edit quiet_shop, own)
    expect hand.is_cutting()
    expect shop.patterns() == quiet_shop.patterns()
  }

  hand.let_go(0)
  expect not hand.is_cutting()
}
