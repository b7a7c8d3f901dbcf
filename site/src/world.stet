// The workshop as a visitor meets it. Each part keeps its own rules, and this passes orders and
// ticks among them. What it promises of the whole is spelled out in promises.stet.
import ./apprentice { Apprentice }
import ./bench { Bench }
import ./blank { Tenths }
import ./die { Patterns }
import ./engraver { Engraver }
import ./keeper { Custody, TracedPatterns }
import ./order { Job, Order }
import ./promises
import ./queue { Queue }
import ./search { Search }
import ./settings { Settings }
import ./sheet { Row, Sheet }
import ./viewpoint { Viewpoint }
import ./workshop { has_steel }

// `engraver` is the visitor's hand, with Undo's steps, and `custody` says whose the dies are.
// `search` has the sheet of Find a blank.
pub type World {
  pub readonly bench: Bench,
  pub readonly queue: Queue = Queue(),
  pub readonly engraver: Engraver = Engraver(),
  pub readonly custody: Custody = Custody(),
  pub readonly search: Search,
  pub readonly viewpoint: Viewpoint = Viewpoint(),
  apprentice: Apprentice? = none,
}
  // The search has taken in every change to the dies and the metal.
  claim @search.has_followed(@bench.shop)
  // The apprentice never works on the only copy of a visitor's dies.
  claim @apprentice is none or @custody.own is not :on_bench
  // Nor does any job of theirs wait while he works.
  claim @apprentice is none or @queue.jobs().is_empty()

pub fn World.new(settings: Settings = Settings {}, first_blank: u16 = 1) -> World {
  World.at(Bench(settings, first_blank))
}

// The world as a visitor finds it, with the apprentice three blows into his first coin.
pub fn World.under_way() -> World {
  World { ..World.at(Bench.under_way()), apprentice: Apprentice.at_work() }
}

// The world as a visitor finds it who has made dies before.
pub fn World.resumed(patterns: Patterns) -> World {
  claim result.bench.shop.is_cut_to(patterns) and not result.bench.shop.are_dies_changed
  claim result.bench.shop.piece.blows == 0 and not result.has_apprentice()

  var world = World.at(Bench.resumed(patterns))
  world.adopt_dies()
  world
}

fn World.at(take bench: Bench) -> World { World { search: Search(bench.shop), bench } }

pub fn World.has_apprentice(self) -> Bool { @apprentice is not none }

// The line that's shown above the bench.
pub fn World.words(self) -> Text {
  claim if not @has_apprentice() { result == @bench.words() }

  if @apprentice is some(apprentice) { apprentice.words() } else { @bench.words() }
}

pub fn World.refuses(self, order: Order) -> Bool { order.is_job() and @queue.is_full() }

// The apprentice stands aside as soon as a visitor does any work.
pub fn World.obey(edit self, order: Order) {
  claim promises.order_joins_queue(old self, self, order)
  claim promises.order_cancels_for_cause(old self, self, order)
  claim promises.order_spares_coin(old self, self, order)
  claim promises.order_accounts_for_dies(old self, self, order)
  claim promises.keeps_sheet(old self, self)

  if @refuses(order) { return }
  if order.is_work(@bench.settings) { @apprentice = none }
  (blank_number, die_revisions) = (@bench.shop.piece.number, @bench.shop.die_revisions)
  lineage = @custody.lineage
  @carry_out(order)

  // An Undo may bring back other dies that look the same.
  has_other_dies = @bench.shop.die_revisions != die_revisions or @custody.lineage != lineage
  if has_other_dies { @note_change() }
  if has_other_dies or @bench.shop.piece.number != blank_number { @queue.cancel() }

  // An order to an idle bench doesn't wait, even for a tick.
  if order.is_job() and @bench.is_idle() { @bench.begin(@queue.take_next()) }
}

fn World.carry_out(edit self, order: Order) {
  proved require if order.is_job() { not @has_apprentice() }
  claim @bench.is_only_set_up_since(old @bench) and promises.keeps_sheet(old self, self)
  claim (@bench.shop.piece.number != old @bench.shop.piece.number)
    == promises.takes_blank(old self, self, order)

  match order {
    :set(settings) => @engraver.adjust(edit @bench, @custody, settings)
    :strike => @ask_for(:strike(@bench.settings.swing))
    :heat => @ask_for(:heat)
    :trim => @ask_for(:trim)
    :new_blank => @bench.new_blank()
    :slice(row) => @viewpoint.slice_at(row)
    :move_slice(rows) => @viewpoint.slice_at(@viewpoint.slice + rows)
    :turn(radians) => @viewpoint.turntable.drag(radians)
    :press(tip) => @engraver.press(edit @bench, @custody, tip)
    :point(tip) => @engraver.move_to(edit @bench, tip)
    :let_go(pointer) => {
      @viewpoint.turntable.release()
      @engraver.let_go(pointer)
    }
    :undo => @engraver.undo(edit @bench, edit @custody)
    :clear_cuts => @engraver.clear(edit @bench, @custody)
  }

  @search.follow(@bench.shop)
}

fn World.ask_for(edit self, job: Job) {
  proved require not @has_apprentice()

  @queue.add(job)
  @bench.stop_engraving()
  @engraver.lift()
}

pub fn World.step(edit self) {
  claim promises.tick_keeps_turns(old self, self)
  claim promises.tick_spares_coin(old self, self)
  claim promises.tick_spares_own_dies(old self, self)
  claim promises.tick_traces_apprentice(old self, self)
  claim promises.keeps_sheet(old self, self)

  @viewpoint.slide_dies(@bench.settings.is_engraving)

  // Whatever has left the middle of the bench can't hear that the pointer has let go of it.
  if @bench.settings.is_engraving { @viewpoint.turntable.release() } else { @engraver.lift() }
  @let_tool_dig()
  if @bench.is_idle() and not @engraver.is_cutting() {
    if @has_apprentice() { @let_apprentice_work() } else { @bench.begin(@queue.take_next()) }
  }

  @viewpoint.step(is_coin_in_use: not @bench.is_idle())
  @bench.step()
}

// A gouge or a filler goes on working while it's held still.
fn World.let_tool_dig(edit self) {
  claim @bench.is_only_set_up_since(old @bench) and promises.keeps_sheet(old self, self)
  claim if not old @engraver.is_cutting() { identical(self, old self) }

  die_revisions = @bench.shop.die_revisions
  @engraver.step(edit @bench)
  @search.follow(@bench.shop)
  if @bench.shop.die_revisions != die_revisions { @note_change() }
}

fn World.let_apprentice_work(edit self) {
  proved require @bench.is_idle()
  claim promises.tick_traces_apprentice(old self, self) and promises.keeps_sheet(old self, self)
  claim if promises.is_untrimmed(old self) { promises.is_untrimmed(self) }

  edit apprentice = @apprentice else return
  die_revisions = @bench.shop.die_revisions
  job = apprentice.act(edit @bench, edit @viewpoint.turntable)
  @search.follow(@bench.shop)
  if @bench.shop.die_revisions != die_revisions { @custody.begin_lineage() }
  @bench.begin(job)
}

// The visitor has changed a die, which makes both their own.
fn World.note_change(edit self) {
  @adopt_dies()
  @custody.count_change()
}

pub fn World.own_dies(self) -> TracedPatterns? { @custody.own_dies(@bench.shop) }

// Makes the dies on the bench the visitor's own, just as they are.
pub fn World.adopt_dies(edit self) {
  claim identical(self, World { ..old self, apprentice: none, custody: @custody })
  claim @custody.own is :on_bench and @custody.revision == old @custody.revision
  claim @own_dies() is some(own) and identical(own, old @custody.trace(@bench.shop))

  @apprentice = none
  @custody.adopt()
}

// Calling him is a step of Undo. It goes back to the visitor's own dies, even if he has been called
// before and his are still on the bench.
pub fn World.call_apprentice(edit self, is_wanted: Bool) {
  claim identical(@bench.shop, old @bench.shop) and identical(@search, old @search)
  claim identical(@own_dies(), old @own_dies()) and @custody.revision == old @custody.revision
  claim if is_wanted and old @own_dies() is some(own) {
    every now: TracedPatterns { identical(@engraver.undone(now), own) }
  }

  claim if is_wanted {
    @queue.jobs().is_empty() and not @engraver.is_cutting()
  } else {
    @queue == old @queue
  }

  @apprentice = none
  if not is_wanted { return }
  @queue.cancel()
  @engraver.lift()
  @engraver.record(@own_dies() else @custody.trace(@bench.shop))
  @custody.set_aside(@bench.shop)
  @apprentice = Apprentice()
}

pub fn World.is_sheet_current(self) -> Bool {
  claim result
    == (@search.sheet?.alloy == @bench.shop.piece.blank.alloy
      and has_steel(@bench.shop.dies, @search.steel))

  @search.is_current(@bench.shop)
}

// Starts a new sheet. The caller runs its trials on the search's steel, and brings back each row.
pub fn World.find_blank(edit self) {
  claim identical(self, World { ..old self, search: @search, apprentice: @apprentice })
  claim if old @search.is_running() {
    identical(self, old self)
  } else {
    @search.sheet == Sheet(@bench.settings.blank.alloy)
      and @search.number > old @search.number
      and @is_sheet_current()
      and not @has_apprentice()
  }

  if @search.is_running() { return }
  @apprentice = none
  @search.begin(@bench.shop)
}

pub fn World.add_row(edit self, sheet_number: Int, row: Row) {
  claim identical(self, World { ..old self, search: @search })
  claim @search.sheet?.alloy == old @search.sheet?.alloy
  claim if sheet_number != @search.number or not old @search.is_running() {
    @search.sheet == old @search.sheet
  }

  @search.add_row(sheet_number, row)
}

pub fn World.stop_trials(edit self) {
  spec was = old @search.sheet

  claim identical(self, World { ..old self, search: @search })
  claim @search.sheet?.alloy == was?.alloy and @search.sheet?.rows == was?.rows
  claim if old @search.is_running() {
    @search.sheet?.finding == :stopped
  } else {
    @search.sheet == was
  }

  @search.stop()
}

// Takes the worst blank of a row, and plays what its trial did.
pub fn World.strike_row(edit self, tenths: Tenths) {
  claim if old @is_sheet_current() and (old @search.sheet)?.row_at(tenths) is some(row) {
    promises.replays_row(old self, self, tenths, row)
  } else {
    identical(self, old self)
  }

  claim identical(@bench.shop.dies, old @bench.shop.dies) and identical(@search, old @search)

  if not @is_sheet_current() { return }
  row = @search.sheet?.row_at(tenths) else return
  @apprentice = none
  @bench.lay_tried_blank(tenths, row.worst.seed)
  @engraver.lift()
  @queue = Queue(replay: row.worst.jobs)
}
