// The workshop as a visitor meets it: what they've asked for, and what they're shown.
import ./apprentice { Apprentice }
import ./bench { Bench }
import ./blank { Blank, Tenths }
import ./die { Patterns }
import ./ending { Ending }
import ./engraver { Engraver }
import ./keeper { Custody, TracedPatterns }
import ./order { Job, Order }
import ./queue { Queue }
import ./search { Search }
import ./settings { Settings }
import ./sheet { Row, Sheet }
import ./viewpoint { Viewpoint }
import ./workshop { has_steel }

pub type World {
  pub readonly bench: Bench,
  pub readonly search: Search,
  pub readonly viewpoint: Viewpoint = Viewpoint(),
  pub readonly engraver: Engraver = Engraver(),
  pub readonly queue: Queue = Queue(),
  pub readonly custody: Custody = Custody(),
  apprentice: Apprentice? = none,
}
  claim @search.has_followed(@bench.shop)
  // The apprentice never works on the only copy of a visitor's dies.
  claim @apprentice is none or @custody.own is not :on_bench
  // Nor does any job of theirs wait while he works.
  claim @apprentice is none or @queue.jobs().is_empty()

// A row's jobs go first, and then the oldest order.
spec fn World.has_begun_next_since(self, before: World) -> Bool {
  if before.queue.replay.first() is some(next) {
    @bench.has_begun(next, before.bench)
      and @queue.replay == before.queue.replay[1..]
      and @queue.waiting == before.queue.waiting
  } else {
    before.queue.waiting.first() is some(next)
      and @bench.has_begun(next, before.bench)
      and @queue.replay.is_empty()
      and @queue.waiting == before.queue.waiting[1..]
  }
}

// The dies are those of Undo's newest step, and have the lineage that they had then.
spec fn World.is_undone_since(self, before: World) -> Bool {
  undone = before.engraver.undone(before.custody.trace(before.bench.shop))
  @bench.shop.is_cut_to(undone.patterns) and @custody.lineage == undone.lineage
}

// The coin has all the metal of its blank, and no trim is on its way.
spec fn World.is_untrimmed(self) -> Bool {
  @bench.shop.piece.coin.trimmed_metal == 0
    and not @queue.replay.has(:trim)
    and not @queue.waiting.has(:trim)
}

// Where the coin will be once a row's jobs are done.
spec fn World.ending(self) -> Ending { @bench.shop.ending().then(@queue.replay) }

// Nobody but the visitor is at the bench, and the next blow falls on the coin that's there.
spec fn World.is_settled(self) -> Bool {
  not @has_apprentice() and not @bench.shop.are_dies_changed
}

// Unless a die was changed, a row's jobs will end where they would have.
spec fn World.is_on_course_since(self, before: World) -> Bool {
  if before.is_settled()
      and (before.queue.replay.size > 0 or not before.bench.is_idle())
      and @custody.revision == before.custody.revision {
    @is_settled() and @ending() == before.ending()
  }
}

// The sheet is for the same steel and metal, and has the same rows. Its trials have been stopped
// exactly if the bench has others.
spec fn World.is_sheet_kept_since(self, before: World) -> Bool {
  identical(@search.steel, before.search.steel)
    and @search.number == before.search.number
    and @search.sheet?.alloy == before.search.sheet?.alloy
    and @search.sheet?.rows == before.search.sheet?.rows
    and if @is_sheet_current() {
      @search.sheet == before.search.sheet
    } else {
      not @search.is_running()
    }
}

pub fn World.new(settings: Settings = Settings {}, first_blank: u16 = 1) -> World {
  World.at(Bench(settings, first_blank))
}

// The world as a visitor finds it, with the apprentice three blows into his first coin.
pub fn World.under_way() -> World {
  World { ..World.at(Bench.under_way()), apprentice: Apprentice.at_work() }
}

// The world as a visitor finds it who has made dies before.
pub fn World.resumed(patterns: Patterns) -> World {
  claim result.bench.shop.is_cut_to(patterns) and not result.bench.shop.are_dies_changed
  claim result.bench.shop.piece.blows == 0 and not result.has_apprentice()

  var world = World.at(Bench.resumed(patterns))
  world.adopt_dies()
  world
}

fn World.at(take bench: Bench) -> World { World { search: Search(bench.shop), bench } }

// The line that's shown above the bench.
pub fn World.words(self) -> Text {
  claim if not @has_apprentice() { result == @bench.words() }

  if @apprentice is some(apprentice) { apprentice.words() } else { @bench.words() }
}

pub fn World.refuses(self, order: Order) -> Bool {
  order is :strike | :heat | :trim and @queue.is_full()
}

// The apprentice stands aside as soon as a visitor does any work.
pub fn World.obey(edit self, order: Order) {
  spec is_job = order is :strike | :heat | :trim
  spec job = match order {
    :strike => Job.strike(old @bench.settings.swing)
    :heat => Job.heat
    else => Job.trim
  }

  spec queue = old @queue.jobs() + [job]

  claim if not old @bench.is_idle() and not @bench.is_idle() { @bench.advice == old @bench.advice }

  // A strike, a heat or a trim goes to the end of the queue, unless eight are waiting.
  claim if is_job and old @queue.waiting.size == 8 { identical(self, old self) }
  claim if is_job and old @queue.waiting.size < 8 {
    if old @bench.is_idle() {
      @bench.has_begun(queue[0], old @bench)
        and @queue.jobs() == queue[1..]
        and @queue.replay.size == max(old @queue.replay.size - 1, 0)
    } else {
      identical(@bench.shop, old @bench.shop)
        and @queue.jobs() == queue
        and @queue.replay == old @queue.replay
    }
  }

  // Only another blank or a change to a die cancels what waits.
  claim if not is_job {
    if order is :new_blank
        or @bench.settings.blank != old @bench.settings.blank
        or @custody.revision != old @custody.revision {
      @queue.jobs().is_empty()
    } else {
      @queue == old @queue
    }
  }

  claim if not (old self).refuses(order) { @is_sheet_kept_since(old self) }
  claim if order is not :new_blank and @bench.settings.blank == old @bench.settings.blank {
    @is_on_course_since(old self)
  }

  claim if order is not :trim and old @is_untrimmed() { @is_untrimmed() }
  claim if order is :undo {
    @is_undone_since(old self) and not @has_apprentice()
  } else {
    @custody.lineage == old @custody.lineage
  }

  // No change to a die goes unnoticed, and the changed dies are the visitor's own.
  claim if not identical(@bench.shop.dies, old @bench.shop.dies) {
    @custody.revision > old @custody.revision and @custody.own is :on_bench
  }

  if @refuses(order) { return }
  if order.is_work(@bench.settings) { @apprentice = none }
  (blank_number, die_revisions) = (@bench.shop.piece.number, @bench.shop.die_revisions)
  lineage = @custody.lineage
  @carry_out(order)

  // An Undo may bring back other dies that look the same.
  has_other_dies = @bench.shop.die_revisions != die_revisions or @custody.lineage != lineage
  if has_other_dies { @note_change() }
  if has_other_dies or @bench.shop.piece.number != blank_number { @queue.cancel() }

  // An order to an idle bench doesn't wait, even for a tick.
  if order is :strike | :heat | :trim and @bench.is_idle() { @bench.begin(@queue.take_next()) }
}

pub fn World.has_apprentice(self) -> Bool { @apprentice is not none }

pub fn World.own_dies(self) -> TracedPatterns? { @custody.own_dies(@bench.shop) }

// Makes the dies on the bench the visitor's own, just as they are.
pub fn World.adopt_dies(edit self) {
  claim identical(self, World { ..old self, apprentice: none, custody: @custody })
  claim @custody.own is :on_bench and @custody.revision == old @custody.revision
  claim @own_dies() is some(own) and identical(own, old @custody.trace(@bench.shop))

  @apprentice = none
  @custody.adopt()
}

// The visitor has changed a die, which makes both their own.
fn World.note_change(edit self) {
  @adopt_dies()
  @custody.count_change()
}

// Calling him is a step of Undo. It goes back to the visitor's own dies, even if he has been called
// before and his are still on the bench.
pub fn World.call_apprentice(edit self, is_wanted: Bool) {
  claim identical(@bench.shop, old @bench.shop) and identical(@search, old @search)
  claim identical(@own_dies(), old @own_dies()) and @custody.revision == old @custody.revision
  claim if is_wanted and old @own_dies() is some(own) {
    every now: TracedPatterns { identical(@engraver.undone(now), own) }
  }

  claim if is_wanted {
    @queue.jobs().is_empty() and not @engraver.is_cutting()
  } else {
    @queue == old @queue
  }

  @apprentice = none
  if not is_wanted { return }
  @queue.cancel()
  @engraver.lift()
  @engraver.record(@own_dies() else @custody.trace(@bench.shop))
  @custody.set_aside(@bench.shop)
  @apprentice = Apprentice()
}

pub fn World.is_sheet_current(self) -> Bool {
  claim result
    == (@search.sheet?.alloy == @bench.shop.piece.blank.alloy
      and has_steel(@bench.shop.dies, @search.steel))

  @search.is_current(@bench.shop)
}

// Starts a new sheet. The caller runs its trials on the search's steel, and brings back each row.
pub fn World.find_blank(edit self) {
  claim identical(self, World { ..old self, search: @search, apprentice: @apprentice })
  claim if old @search.is_running() {
    identical(self, old self)
  } else {
    @search.sheet == Sheet(@bench.settings.blank.alloy)
      and @search.number > old @search.number
      and @is_sheet_current()
      and not @has_apprentice()
  }

  if @search.is_running() { return }
  @apprentice = none
  @search.begin(@bench.shop)
}

pub fn World.add_row(edit self, sheet_number: Int, row: Row) {
  claim identical(self, World { ..old self, search: @search })
  claim @search.sheet?.alloy == old @search.sheet?.alloy
  claim if sheet_number != @search.number or not old @search.is_running() {
    @search.sheet == old @search.sheet
  }

  @search.add_row(sheet_number, row)
}

pub fn World.stop_trials(edit self) {
  spec was = old @search.sheet

  claim identical(self, World { ..old self, search: @search })
  claim @search.sheet?.alloy == was?.alloy and @search.sheet?.rows == was?.rows
  claim if old @search.is_running() {
    @search.sheet?.finding == :stopped
  } else {
    @search.sheet == was
  }

  @search.stop()
}

// Takes the worst blank of a row, and plays what its trial did.
pub fn World.strike_row(edit self, tenths: Tenths) {
  claim if old @is_sheet_current() and (old @search.sheet)?.row_at(tenths) is some(row) {
    @bench.settings.blank == Blank { ..old @bench.settings.blank, tenths }
      and @bench.settings.swing == :heavy
      and @bench.shop.piece.blows == 0
      and @bench.is_idle()
      and @queue.replay == row.worst.jobs
      and @queue.waiting.is_empty()
      and @is_settled()
      and @ending() == row.worst.ending(@bench.settings.blank, @search.steel[0], @search.steel[1])
  } else {
    identical(self, old self)
  }

  claim identical(@bench.shop.dies, old @bench.shop.dies) and identical(@search, old @search)

  if not @is_sheet_current() { return }
  row = @search.sheet?.row_at(tenths) else return
  @apprentice = none
  @bench.lay_tried_blank(tenths, row.worst.seed)
  @engraver.lift()
  @queue = Queue(replay: row.worst.jobs)
}

fn World.carry_out(edit self, order: Order) {
  claim if old @bench.is_idle() { @bench.is_idle() }
  claim if not @bench.is_idle() { @bench.advice == old @bench.advice }
  claim (@bench.shop.piece.number != old @bench.shop.piece.number)
    == (order is :new_blank or @bench.settings.blank != old @bench.settings.blank)
  claim if @bench.shop.die_revisions == old @bench.shop.die_revisions {
    identical(@bench.shop.dies, old @bench.shop.dies)
  }

  claim if order is :undo {
    @is_undone_since(old self)
  } else {
    @custody.lineage == old @custody.lineage
  }

  claim if @bench.shop.die_revisions == old @bench.shop.die_revisions
      and @bench.shop.piece.number == old @bench.shop.piece.number {
    identical(@bench.shop, old @bench.shop)
  }

  claim @is_sheet_kept_since(old self)
  claim if order is not :trim and old @is_untrimmed() { @is_untrimmed() }
  claim if order is :strike | :heat | :trim { identical(@bench.shop, old @bench.shop) }
  claim match order {
    :strike => @queue.waiting == old @queue.waiting + [Job.strike(old @bench.settings.swing)]
    :heat => @queue.waiting == old @queue.waiting + [Job.heat]
    :trim => @queue.waiting == old @queue.waiting + [Job.trim]
    else => @queue.waiting == old @queue.waiting
  }

  match order {
    :set(settings) => @engraver.adjust(edit @bench, @custody, settings)
    :strike => @ask_for(:strike(@bench.settings.swing))
    :heat => @ask_for(:heat)
    :trim => @ask_for(:trim)
    :new_blank => @bench.new_blank()
    :slice(row) => @viewpoint.slice_at(row)
    :move_slice(rows) => @viewpoint.slice_at(@viewpoint.slice + rows)
    :turn(radians) => @viewpoint.turntable.drag(radians)
    :press(tip) => @engraver.press(edit @bench, @custody, tip)
    :point(tip) => @engraver.move_to(edit @bench, tip)
    :let_go(pointer) => {
      @viewpoint.turntable.release()
      @engraver.let_go(pointer)
    }
    :undo => @engraver.undo(edit @bench, edit @custody)
    :clear_cuts => @engraver.clear(edit @bench, @custody)
  }

  @search.follow(@bench.shop)
}

fn World.ask_for(edit self, job: Job) {
  @queue.add(job)
  @bench.stop_engraving()
  @engraver.lift()
}

pub fn World.step(edit self) {
  claim if not old @bench.is_idle() and not @bench.is_idle() { @bench.advice == old @bench.advice }

  // However long the page is left to itself, Undo has just the steps that the visitor left it.
  claim identical(@engraver.history, old @engraver.history)

  // The visitor's own dies only change under a tool that he's holding down.
  claim if not old @engraver.is_cutting() {
    identical(@own_dies(), old @own_dies()) and @custody.revision == old @custody.revision
  }

  // Dies that the apprentice has changed never pass for those that were there before.
  claim if @custody.revision == old @custody.revision
      and not identical(@bench.shop.dies, old @bench.shop.dies) {
    @custody.lineage == @custody.newest_lineage > old @custody.newest_lineage
  }

  claim if not old @has_apprentice() { @custody.lineage == old @custody.lineage }

  // An order only leaves the queue to be carried out, which it is once the bench is free.
  claim if not old @bench.is_idle() {
    @queue == old @queue and @bench.shop.swing == old @bench.shop.swing
  }

  claim if old @bench.is_idle() and not @has_apprentice() and old @queue.jobs().size > 0 {
    if @engraver.is_cutting() {
      @queue == old @queue and @bench.is_idle()
    } else {
      @has_begun_next_since(old self)
    }
  }

  claim @is_sheet_kept_since(old self)
  claim @is_on_course_since(old self)

  // Nothing is trimmed unless the visitor asks, whatever the apprentice does.
  claim if old @is_untrimmed() { @is_untrimmed() }

  @viewpoint.slide_dies(@bench.settings.is_engraving)

  // Whatever has left the middle of the bench can't hear that the pointer has let go of it.
  if @bench.settings.is_engraving { @viewpoint.turntable.release() } else { @engraver.lift() }
  die_revisions = @bench.shop.die_revisions
  @engraver.step(edit @bench)
  @search.follow(@bench.shop)
  if @bench.shop.die_revisions != die_revisions { @note_change() }
  if @bench.is_idle() and not @engraver.is_cutting() {
    if @has_apprentice() { @let_apprentice_work() } else { @bench.begin(@queue.take_next()) }
  }

  @viewpoint.step(is_coin_in_use: not @bench.is_idle())
  @bench.step()
}

fn World.let_apprentice_work(edit self) {
  proved require @bench.is_idle()

  edit apprentice = @apprentice else return
  die_revisions = @bench.shop.die_revisions
  job = apprentice.act(edit @bench, edit @viewpoint.turntable)
  if @bench.shop.die_revisions != die_revisions { @custody.begin_lineage() }
  @search.follow(@bench.shop)
  @bench.begin(job)
}
