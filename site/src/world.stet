// The workshop as a visitor meets it: what they've asked for, and what they're shown.
import shading { saturate }
import ./advice { Advice, Leeway, advise }
import ./apprentice { Apprentice }
import ./blank { Blank, Tenths, is_weight }
import ./cell { Face }
import ./coin { is_tallied }
import ./die { Patterns }
import ./ending { Ending }
import ./engraver { Engraver, Pair }
import ./grid { Spot }
import ./lessons { lessons }
import ./order { Order, Job }
import ./queue { Queue }
import ./readout { Readout, is_readout_of }
import ./rings
import ./search { Search }
import ./settings { Settings }
import ./sheet { Row, Sheet }
import ./turntable { Turntable }
import ./workshop { Workshop, has_steel, ticks_per_second }

const ticks_per_hour = 3600 * ticks_per_second

// Where the dies are that the visitor last made. They're set aside when the apprentice is called,
// and stay so until the visitor changes a die or undoes a change.
type OwnDies = unmade | on_bench | set_aside(Pair)

// `slice` is how far down the coin its section is taken. `dies_forward` goes from 0.0 to 1.0 as the
// dies change places with the coin. `own_revision` goes up whenever the visitor changes a die.
pub type World {
  pub readonly shop: Workshop,
  pub readonly settings: Settings,
  pub readonly readout: Readout,
  pub readonly search: Search,
  pub readonly turntable: Turntable = Turntable(),
  pub readonly engraver: Engraver = Engraver(),
  pub readonly dies_forward: F32 = 0,
  pub readonly slice: F32 = 0.42,
  pub readonly queue: Queue = Queue(),
  pub readonly own_revision: Int = 0,
  advice: Advice = :fresh,
  apprentice: Apprentice? = none,
  own: OwnDies = :unmade,
  ticks: Int = 0,
}
  // The fields on the page describe the dies and the blank on the bench.
  claim @shop.dies[0].design == @settings.designs[0]
    and @shop.dies[1].design == @settings.designs[1]
  claim @shop.piece.blank == @settings.blank
  // The figures are the coin's own between jobs, and on every sixth tick of one.
  claim if @shop.activity == :idle or @shop.tick % 6 == 0 { is_readout_of(@readout, @shop.piece) }
  claim if @shop.activity == :idle { @advice == advise(@readout, @settings.swing) }
  // Even while they lag, neither they nor the advice are left over from another coin.
  claim is_weight(@readout.weights.blank, @shop.piece.coin.blank_metal, @settings.blank.alloy, 1)
  claim @readout.weights.coin + @readout.weights.rim + @readout.weights.trimmed
    == @readout.weights.blank
  claim if @shop.piece.blows == 0 { @advice == :fresh }
  claim @search.has_followed(@shop)
  // The apprentice never works on the only copy of a visitor's dies.
  claim @apprentice is none or @own is not :on_bench

// A trim is done at once. An unstruck blank has no rim, and follows the dies if they've changed.
spec fn is_carrying_out(shop: Workshop, before: Workshop, job: Job) -> Bool {
  match job {
    :strike(swing) => shop.activity == :windup and shop.swing == swing
    :heat => shop.activity == :heat
    :trim if before.are_dies_changed and before.piece.blows == 0 => shop.activity == :idle
    :trim => shop.is_only_trimmed_since(before)
  }
}

// A row's jobs go first, and then the oldest order.
spec fn World.has_begun_next_since(self, before: World) -> Bool {
  if before.queue.replay.first() is some(next) {
    is_carrying_out(@shop, before.shop, next)
      and @queue.replay == before.queue.replay[1..]
      and @queue.waiting == before.queue.waiting
  } else {
    before.queue.waiting.first() is some(next)
      and is_carrying_out(@shop, before.shop, next)
      and @queue.replay.is_empty()
      and @queue.waiting == before.queue.waiting[1..]
  }
}

// The dies are those of Undo's newest step, and have the origin that they had then.
spec fn World.is_undone_since(self, before: World) -> Bool {
  undone = before.engraver.undone(before.pair())
  @shop.is_cut_to(undone.patterns) and @engraver.origin == undone.origin
}

// The coin has all the metal of its blank, and no trim is on its way.
spec fn World.is_untrimmed(self) -> Bool {
  @shop.piece.coin.trimmed_metal == 0
    and not @queue.replay.has(:trim)
    and not @queue.waiting.has(:trim)
}

// Where the coin will be once a row's jobs are done.
spec fn World.ending(self) -> Ending { @shop.ending().then(@queue.replay) }

// Nobody but the visitor is at the bench, and the next blow falls on the coin that's there.
spec fn World.is_settled(self) -> Bool { not @has_apprentice() and not @shop.are_dies_changed }

// Unless a die was changed, a row's jobs will end where they would have.
spec fn World.is_on_course_since(self, before: World) -> Bool {
  if before.is_settled()
      and (before.queue.replay.size > 0 or before.shop.activity != :idle)
      and @own_revision == before.own_revision {
    @is_settled() and @ending() == before.ending()
  }
}

// The sheet is for the same steel and metal, and has the same rows. Its trials have been stopped
// exactly if the bench has others.
spec fn World.is_sheet_kept_since(self, before: World) -> Bool {
  identical(@search.steel, before.search.steel)
    and @search.number == before.search.number
    and @search.sheet?.alloy == before.search.sheet?.alloy
    and @search.sheet?.rows == before.search.sheet?.rows
    and if @is_sheet_current() {
      @search.sheet == before.search.sheet
    } else {
      not @search.is_running()
    }
}

pub fn World.new(settings: Settings = Settings {}, first_blank: u16 = 1) -> World {
  shop = Workshop(settings.designs[0], settings.designs[1], settings.blank, first_blank)
  World { readout: Readout.of(shop.piece), search: Search(shop), shop, settings }
}

// The world as a visitor finds it, with the apprentice three blows into his first coin.
pub fn World.under_way() -> World {
  settings = lessons[0].settings
  var shop = Workshop(settings.designs[0], settings.designs[1], settings.blank)
  for _ in 0..3 {
    shop.strike()
    shop.finish()
  }

  readout = Readout.of(shop.piece)
  advice = advise(readout, settings.swing)
  World { search: Search(shop), shop, settings, readout, advice, apprentice: Apprentice.at_work() }
}

// The world as a visitor finds it who has made dies before.
pub fn World.resumed(patterns: Patterns) -> World {
  claim result.shop.is_cut_to(patterns) and not result.shop.are_dies_changed
  claim result.shop.piece.blows == 0 and not result.has_apprentice()

  settings = opening_settings(patterns)
  var shop = Workshop(settings.designs[0], settings.designs[1], settings.blank)
  shop.restore(patterns)
  if shop.are_dies_changed { shop.new_blank(settings.blank) }
  World { readout: Readout.of(shop.piece), search: Search(shop), shop, settings, own: :on_bench }
}

pub fn opening_settings(patterns: Patterns) -> Settings {
  Settings { ..lessons[0].settings, designs: [patterns[0].design, patterns[1].design] }
}

// This starts again each hour, since a shader can't count far.
pub fn World.seconds(self) -> F32 { F32(@ticks % ticks_per_hour) / ticks_per_second }

// The line that's shown above the bench.
pub fn World.words(self) -> Text {
  spec is_advice = not (@has_apprentice() or @settings.is_engraving)
  spec can_be_thicker = @settings.blank.tenths < 32
  spec can_be_shallower = any die in @shop.dies { die.design.relief > 30 or die.dabs.size > 0 }

  // The advice never suggests a change that the page doesn't allow, even during a blow.
  claim if is_advice and result.contains("thicker") { can_be_thicker }
  claim if is_advice and result.contains("shallower") { can_be_shallower }
  claim if is_advice and result.contains("harder") { @settings.swing != :heavy }

  claim if is_advice and @shop.activity == :idle and not @shop.are_dies_changed {
    result == advise(@readout, @settings.swing).words(@leeway())
  }

  // A coin that can go no further is sent for every change that might help.
  claim if is_advice
      and @shop.activity == :idle
      and not @shop.are_dies_changed
      and @advice is :thin | :packed {
    result.contains("thicker") == can_be_thicker
      and result.contains("shallower") == can_be_shallower
  }

  if @apprentice is some(apprentice) { return apprentice.words() }
  if @settings.is_engraving { return @settings.tool.hint }
  if @shop.activity == :heat {
    return "At red heat the strained grains form afresh, and the metal is soft again."
  }

  if @shop.are_dies_changed and @shop.piece.blows > 0 {
    return "The dies have changed, so the next blow will fall on a new blank."
  }

  @advice.words(@leeway())
}

fn World.leeway(self) -> Leeway { Leeway.of(@settings.swing, @settings.blank, @shop.dies) }

// The center of each ring that's drawn on a face.
pub fn World.rings(self, face: Face) -> List<Spot> {
  spec is_wanted = @settings.lens == :gaps and @readout.filled[Int(face)] == 99

  claim if is_wanted { rings.is_ringed(@shop.piece.coin, face, result) } else { result.is_empty() }

  if not rings.are_shown(@settings.lens, @readout.filled[Int(face)]) { return [] }
  rings.centers(@shop.piece.coin, face)
}

pub fn World.refuses(self, order: Order) -> Bool {
  order is :strike | :heat | :trim and @queue.is_full()
}

// The apprentice stands aside as soon as a visitor does any work.
pub fn World.obey(edit self, order: Order) {
  spec is_job = order is :strike | :heat | :trim
  spec job = match order {
    :strike => Job.strike(old @settings.swing)
    :heat => Job.heat
    else => Job.trim
  }

  spec queue = old @queue.jobs() + [job]

  claim if old @shop.activity != :idle and @shop.activity != :idle { @advice == old @advice }

  // A strike, a heat or a trim goes to the end of the queue, unless eight are waiting.
  claim if is_job and old @queue.waiting.size == 8 { identical(self, old self) }
  claim if is_job and old @queue.waiting.size < 8 {
    if old @shop.activity == :idle {
      is_carrying_out(@shop, old @shop, queue[0])
        and @queue.jobs() == queue[1..]
        and @queue.replay.size == max(old @queue.replay.size - 1, 0)
    } else {
      identical(@shop, old @shop) and @queue.jobs() == queue and @queue.replay == old @queue.replay
    }
  }

  // Only another blank or a change to a die cancels what waits.
  claim if not is_job {
    if order is :new_blank
        or @settings.blank != old @settings.blank
        or @own_revision != old @own_revision {
      @queue.jobs().is_empty()
    } else {
      @queue == old @queue
    }
  }

  claim if not (old self).refuses(order) { @is_sheet_kept_since(old self) }
  claim if order is not :new_blank and @settings.blank == old @settings.blank {
    @is_on_course_since(old self)
  }

  claim if order is not :trim and old @is_untrimmed() { @is_untrimmed() }
  claim if order is :undo {
    @is_undone_since(old self) and not @has_apprentice()
  } else {
    @engraver.origin == old @engraver.origin
  }

  // No change to a die goes unnoticed, and the changed dies are the visitor's own.
  claim if not identical(@shop.dies, old @shop.dies) {
    @own_revision > old @own_revision and @own is :on_bench
  }

  if @refuses(order) { return }
  if order.is_work(@settings) { @apprentice = none }
  (blank_number, die_revisions) = (@shop.piece.number, @shop.die_revisions)
  origin = @engraver.origin
  @carry_out(order)

  // An Undo may bring back other dies that look the same.
  has_other_dies = @shop.die_revisions != die_revisions or @engraver.origin != origin
  if has_other_dies { @own_the_dies() }
  if has_other_dies or @shop.piece.number != blank_number { @queue.cancel() }

  // An order to an idle bench doesn't wait, even for a tick.
  if order is :strike | :heat | :trim and @shop.activity == :idle { @start_work() }
}

pub fn World.has_apprentice(self) -> Bool { @apprentice is not none }

fn World.own_the_dies(edit self) {
  (@apprentice, @own) = (none, :on_bench)
  @own_revision += 1
}

// Makes the dies on the bench the visitor's own, just as they are, and returns them.
pub fn World.adopt_dies(edit self) -> Pair {
  claim identical(self, World { ..old self, apprentice: none, own: :on_bench })
  claim identical(result, @pair())

  (@apprentice, @own) = (none, :on_bench)
  @pair()
}

fn World.pair(self) -> Pair { @engraver.pair(@shop) }

pub fn World.own_dies(self) -> Pair? {
  match @own {
    :unmade => none
    :on_bench => @pair()
    :set_aside(pair) => pair
  }
}

// Calling him is a step of Undo. It goes back to the visitor's own dies, even if he has been called
// before and his are still on the bench.
pub fn World.call_apprentice(edit self, is_wanted: Bool) {
  claim identical(@shop, old @shop) and identical(@search, old @search)
  claim identical(@own_dies(), old @own_dies()) and @own_revision == old @own_revision
  claim if is_wanted and old @own_dies() is some(own) {
    every now: Pair { identical(@engraver.undone(now), own) }
  }

  claim if is_wanted {
    @queue.jobs().is_empty() and not @engraver.is_cutting()
  } else {
    @queue == old @queue
  }

  @apprentice = none
  if not is_wanted { return }
  @queue.cancel()
  @engraver.lift()
  @engraver.record(@own_dies() else @pair())
  if @own == :on_bench { @own = :set_aside(@pair()) }
  @apprentice = Apprentice()
}

pub fn World.is_sheet_current(self) -> Bool {
  claim result
    == (@search.sheet?.alloy == @shop.piece.blank.alloy and has_steel(@shop.dies, @search.steel))

  @search.is_current(@shop)
}

// Starts a new sheet. The caller runs its trials on the search's steel, and brings back each row.
pub fn World.find_blank(edit self) {
  claim identical(self, World { ..old self, search: @search, apprentice: @apprentice })
  claim if old @search.is_running() {
    identical(self, old self)
  } else {
    @search.sheet == Sheet(@settings.blank.alloy)
      and @search.number > old @search.number
      and @is_sheet_current()
      and not @has_apprentice()
  }

  if @search.is_running() { return }
  @apprentice = none
  @search.begin(@shop)
}

pub fn World.add_row(edit self, sheet_number: Int, row: Row) {
  claim identical(self, World { ..old self, search: @search })
  claim @search.sheet?.alloy == old @search.sheet?.alloy
  claim if sheet_number != @search.number or not old @search.is_running() {
    @search.sheet == old @search.sheet
  }

  @search.add_row(sheet_number, row)
}

pub fn World.stop_trials(edit self) {
  spec was = old @search.sheet

  claim identical(self, World { ..old self, search: @search })
  claim @search.sheet?.alloy == was?.alloy and @search.sheet?.rows == was?.rows
  claim if old @search.is_running() {
    @search.sheet?.finding == :stopped
  } else {
    @search.sheet == was
  }

  @search.stop()
}

// Takes the worst blank of a row, and plays what its trial did.
pub fn World.strike_row(edit self, tenths: Tenths) {
  claim if old @is_sheet_current() and (old @search.sheet)?.row_at(tenths) is some(row) {
    @settings.blank == Blank { ..old @settings.blank, tenths }
      and @settings.swing == :heavy
      and @shop.piece.blows == 0
      and @shop.activity == :idle
      and @queue.replay == row.worst.jobs
      and @queue.waiting.is_empty()
      and @is_settled()
      and @ending() == row.worst.ending(@settings.blank, @search.steel[0], @search.steel[1])
  } else {
    identical(self, old self)
  }

  claim identical(@shop.dies, old @shop.dies) and identical(@search, old @search)

  if not @is_sheet_current() { return }
  row = @search.sheet?.row_at(tenths) else return
  @apprentice = none
  @lay_blank(Blank { ..@settings.blank, tenths }, seed: row.worst.seed)
  (@settings.swing, @settings.is_engraving) = (:heavy, false)
  @engraver.lift()
  @queue = Queue(replay: row.worst.jobs)
}

fn World.adjust(edit self, settings: Settings) {
  claim @settings == settings
  claim (@shop.piece.number != old @shop.piece.number) == (settings.blank != old @settings.blank)
  claim if @shop.die_revisions == old @shop.die_revisions { identical(@shop.dies, old @shop.dies) }
  claim if @shop.activity != :idle { @advice == old @advice }

  @engraver.redesign(edit @shop, settings.designs)
  @settings = Settings { ..settings, blank: @settings.blank }
  if @shop.activity == :idle { @advice = advise(@readout, @settings.swing) }
  if settings.blank != @settings.blank { @lay_blank(settings.blank) }
}

fn World.carry_out(edit self, order: Order) {
  claim if old @shop.activity == :idle { @shop.activity == :idle }
  claim if @shop.activity != :idle { @advice == old @advice }
  claim (@shop.piece.number != old @shop.piece.number)
    == (order is :new_blank or @settings.blank != old @settings.blank)
  claim if @shop.die_revisions == old @shop.die_revisions { identical(@shop.dies, old @shop.dies) }
  claim if order is :undo {
    @is_undone_since(old self)
  } else {
    @engraver.origin == old @engraver.origin
  }

  claim if @shop.die_revisions == old @shop.die_revisions
      and @shop.piece.number == old @shop.piece.number {
    identical(@shop, old @shop)
  }

  claim @is_sheet_kept_since(old self)
  claim if order is not :trim and old @is_untrimmed() { @is_untrimmed() }
  claim if order is :strike | :heat | :trim { identical(@shop, old @shop) }
  claim match order {
    :strike => @queue.waiting == old @queue.waiting + [Job.strike(old @settings.swing)]
    :heat => @queue.waiting == old @queue.waiting + [Job.heat]
    :trim => @queue.waiting == old @queue.waiting + [Job.trim]
    else => @queue.waiting == old @queue.waiting
  }

  match order {
    :set(settings) => @adjust(settings)
    :strike => @ask_for(:strike(@settings.swing))
    :heat => @ask_for(:heat)
    :trim => @ask_for(:trim)
    :new_blank => @lay_blank(copy @settings.blank)
    :slice(row) => @slice = within_coin(row)
    :move_slice(rows) => @slice = within_coin(@slice + rows)
    :turn(radians) => @turntable.drag(radians)
    :roll_over => @turntable.roll_over()
    :press(tip) => @engraver.press(edit @shop, @settings.tool, tip)
    :point(tip) => @engraver.move_to(edit @shop, tip)
    :let_go(pointer) => {
      @turntable.release()
      @engraver.let_go(pointer)
    }
    :undo => {
      @engraver.undo(edit @shop)
      @settings.designs = [@shop.dies[0].design, @shop.dies[1].design]
    }
    :clear_cuts => @engraver.clear(edit @shop)
  }

  @search.follow(@shop)
}

fn World.ask_for(edit self, job: Job) {
  @queue.add(job)
  @settings.is_engraving = false
  @engraver.lift()
}

fn within_coin(row: F32) -> F32 { row.clamp(0.08, 0.92) }

fn World.lay_blank(edit self, blank: Blank, seed: u16? = none) {
  @shop.new_blank(blank, seed)
  @settings.blank = blank
  @readout = Readout.of(@shop.piece)
  @advice = :fresh
}

fn World.trim(edit self) {
  proved require @shop.activity == :idle
  spec was = old @readout

  claim @readout.weights.coin == was.weights.coin and @readout.field == was.field
  claim @readout.filled == was.filled

  @shop.trim()
  @readout = Readout.of(@shop.piece)
  @advice = advise(@readout, @settings.swing)

  // The old figure and the new are each the tally of their coin, and the tallies are the same.
  prove every face: Face { @readout.filled[Int(face)] == was.filled[Int(face)] } by {
    is_tallied(was.filled[Int(face)], old @shop.piece.coin, face)
    is_tallied(@readout.filled[Int(face)], @shop.piece.coin, face)
  }
}

pub fn World.step(edit self) {
  claim if old @shop.activity != :idle and @shop.activity != :idle { @advice == old @advice }

  // However long the page is left to itself, Undo has just the steps that the visitor left it.
  claim identical(@engraver.history, old @engraver.history)

  // The visitor's own dies only change under a tool that he's holding down.
  claim if not old @engraver.is_cutting() {
    identical(@own_dies(), old @own_dies()) and @own_revision == old @own_revision
  }

  // Dies that the apprentice has changed never pass for those that were there before.
  claim if @own_revision == old @own_revision and not identical(@shop.dies, old @shop.dies) {
    @engraver.origin == @ticks and @ticks > old @ticks
  }

  claim if not old @has_apprentice() { @engraver.origin == old @engraver.origin }

  // An order only leaves the queue to be carried out, which it is once the bench is free.
  claim if old @shop.activity != :idle { @queue == old @queue and @shop.swing == old @shop.swing }

  claim if old @shop.activity == :idle and not @has_apprentice() and old @queue.jobs().size > 0 {
    if @engraver.is_cutting() {
      @queue == old @queue and @shop.activity == :idle
    } else {
      @has_begun_next_since(old self)
    }
  }

  claim @is_sheet_kept_since(old self)
  claim @is_on_course_since(old self)

  // Nothing is trimmed unless the visitor asks, whatever the apprentice does.
  claim if old @is_untrimmed() { @is_untrimmed() }

  @ticks += 1
  @dies_forward = saturate(@dies_forward + (if @settings.is_engraving { 0.04 } else { -0.04 }))

  // Whatever has left the middle of the bench can't hear that the pointer has let go of it.
  if @settings.is_engraving { @turntable.release() } else { @engraver.lift() }
  die_revisions = @shop.die_revisions
  @engraver.step(edit @shop)
  @search.follow(@shop)
  if @shop.die_revisions != die_revisions { @own_the_dies() }
  if @shop.activity == :idle and not @engraver.is_cutting() { @start_work() }

  // Reading the figures takes several looks at every cell, so it isn't done on each tick.
  was_busy = @shop.activity != :idle
  @shop.step()
  @turntable.step(1.0 / ticks_per_second, is_coin_in_use: was_busy)
  if was_busy and @shop.tick % 6 == 0 { @readout = Readout.of(@shop.piece) }

  // Advice waits for the end of a blow, so that it doesn't flicker.
  if @shop.activity == :idle { @advice = advise(@readout, @settings.swing) }
}

fn World.start_work(edit self) {
  proved require @shop.activity == :idle
  claim @engraver.differs_only_in_origin(old @engraver)
  claim if not identical(@shop.dies, old @shop.dies) { @engraver.origin == @ticks }
  claim if not @has_apprentice() { @engraver.origin == old @engraver.origin }
  claim @has_apprentice() == old @has_apprentice()
  claim if not @has_apprentice() { identical(@shop.dies, old @shop.dies) }
  claim if not @has_apprentice() { @is_sheet_current() == old @is_sheet_current() }
  claim if not @has_apprentice() and old @queue.jobs().size > 0 {
    @has_begun_next_since(old self) and @shop.tick == 0
  }

  claim if old @is_settled() and old @queue.replay.size > 0 {
    @is_settled() and @ending() == old @ending()
  }

  claim @is_sheet_kept_since(old self)
  claim if old @is_untrimmed() { @is_untrimmed() }

  if edit @apprentice is some(apprentice) {
    orders = apprentice.act(@settings, @readout, @advice)

    // He has a hand of his own, so that his changes don't crowd the visitor's out of Undo.
    var visitors_hand = replace(edit @engraver, Engraver())
    for order in orders {
      invariant identical(@shop.dies, old @shop.dies) or visitors_hand.origin == @ticks

      die_revisions = @shop.die_revisions
      @carry_out(order)
      if @shop.die_revisions != die_revisions { visitors_hand.origin = @ticks }
    }

    @engraver = visitors_hand
  }

  job = @queue.take_next()
  @shop.swing = if job is some(:strike(swing)) { swing } else { @settings.swing }

  // Changed dies get a new blank before a blow, or at once if the old one hasn't been struck.
  if @shop.are_dies_changed and (job is some(:strike(_)) or @shop.piece.blows == 0) {
    @lay_blank(copy @settings.blank)
  }

  match job {
    some(:strike(_)) => @shop.strike()
    some(:heat) => @shop.heat()
    some(:trim) => @trim()
    none => {}
  }
}
