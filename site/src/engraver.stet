// The hand that changes the dies, and remembers how to take its changes back.
import shading { Vec2 }
import extra/undo
import ./bench { Bench }
import ./carving { Dab, Stroke }
import ./cell { Face }
import ./die { Design }
import ./keeper { Custody, TracedPatterns }
import ./settings { Settings }

const ticks_per_dig = 3

// `pointer` tells apart the mouse, the pen and the fingers that may be on the dies at once.
pub data Tip { face: Face, at: Vec2, pointer: Int = 0 }

type Field = picture(Face) | depth(Face) | lettering(Face)

// `last_fields` are those that the newest step changed.
pub type Engraver {
  pub readonly tip: Tip? = none,
  stroke: Stroke? = none,
  ticks_held: Int = 0,
  pub readonly history: undo.History<TracedPatterns> = undo.History.new(max_steps: 100),
  last_fields: List<Field> = [],
}
  claim @history.max_steps == 100

// The dies that Undo would put in place of these.
pub fn Engraver.undone(self, take dies: TracedPatterns) -> TracedPatterns {
  var history = @history
  history.undo(edit dies)
  dies
}

pub fn Engraver.new() -> Engraver { Engraver {} }

pub fn Engraver.is_cutting(self) -> Bool { @stroke is not none }
pub fn Engraver.can_undo(self) -> Bool { @history.can_undo() }

// Adds a step, which Undo will take back by restoring `before`.
pub fn Engraver.record(edit self, take before: TracedPatterns) {
  claim every now: TracedPatterns { identical(@undone(now), old before) }

  @history.record(before)
  @last_fields = []
}

// Changes in a row to one of a die's fields are one step.
pub fn Engraver.adjust(edit self, edit bench: Bench, custody: Custody, settings: Settings) {
  fields = Face.all.flat_map(face => {
    changed_fields(face, bench.settings.designs[Int(face)], settings.designs[Int(face)])
  })

  if not fields.is_empty() and fields != @last_fields {
    @record(custody.trace(bench.shop))
    @last_fields = fields
  }

  bench.adjust(settings)
}

fn changed_fields(face: Face, before: Design, after: Design) -> List<Field> {
  var fields = List<Field>()
  if after.motif != before.motif { fields.push(:picture(face)) }
  if after.relief != before.relief { fields.push(:depth(face)) }
  if after.legend != before.legend { fields.push(:lettering(face)) }
  fields
}

// A tool that misses the die leaves no cut, so there's none to clear.
fn cut(edit bench: Bench, face: Face, dabs: [Dab]) {
  claim bench.is_only_set_up_since(old bench)

  bench.carve(face, dabs.filter(dab => dab.is_on_die()))
}

// A stroke belongs to the pointer that began it, until that one lets go.
fn Engraver.ignores(self, pointer: Int) -> Bool { @is_cutting() and @tip?.pointer != pointer }

pub fn Engraver.press(edit self, edit bench: Bench, custody: Custody, tip: Tip) {
  if @ignores(tip.pointer) { return }
  @record(custody.trace(bench.shop))
  stroke = Stroke(bench.settings.tool, tip.at)
  cut(edit bench, tip.face, [stroke.dab()])
  (@tip, @stroke, @ticks_held) = (tip, stroke, 0)
}

// A stroke stays on the die that it began on.
pub fn Engraver.move_to(edit self, edit bench: Bench, tip: Tip) {
  if @ignores(tip.pointer) { return }
  if edit @stroke is some(stroke) {
    if @tip?.face != tip.face { return }
    cut(edit bench, tip.face, stroke.move_to(tip.at))
  }

  @tip = tip
}

pub fn Engraver.let_go(edit self, pointer: Int) {
  if not @ignores(pointer) { @lift() }
}

pub fn Engraver.lift(edit self) { (@tip, @stroke) = (none, none) }

pub fn Engraver.step(edit self, edit bench: Bench) {
  claim bench.is_only_set_up_since(old bench)
  claim if not old @is_cutting() { identical(bench, old bench) and identical(self, old self) }
  claim @is_cutting() == old @is_cutting()

  (some(stroke), some(tip)) = (@stroke, @tip) else return
  @ticks_held += 1
  if stroke.dab().tool.digs and @ticks_held % ticks_per_dig == 0 {
    cut(edit bench, tip.face, [stroke.dab()])
  }
}

pub fn Engraver.undo(edit self, edit bench: Bench, edit custody: Custody) {
  spec undone = (old self).undone(old custody.trace(bench.shop))

  claim bench.shop.is_cut_to(undone.patterns) and custody.lineage == undone.lineage
  claim bench.is_only_set_up_since(old bench)

  (@stroke, @last_fields) = (none, [])
  var dies = custody.trace(bench.shop)
  @history.undo(edit dies)
  bench.restore(dies.patterns)
  custody.return_to(dies.lineage)
}

// Removes every cut that was made by hand. That can be undone too.
pub fn Engraver.clear(edit self, edit bench: Bench, custody: Custody) {
  claim bench.is_only_set_up_since(old bench)

  if bench.shop.dies.all(die => die.dabs.is_empty()) { return }
  @record(custody.trace(bench.shop))
  bench.clear_cuts()
}
