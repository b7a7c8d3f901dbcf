// What the World promises of an order and of a tick, grouped by what it's about. This is only for
// claims. Each promise compares the world `before` with the world `after`.
import ./blank { Blank, Tenths }
import ./ending { Ending }
import ./order { Job, Order }
import ./sheet { Row }
import ./world { World }

// The queue

// A strike, a heat or a trim goes to the end of the queue, unless eight are waiting.
pub spec fn order_joins_queue(before: World, after: World, order: Order) -> Bool {
  job = match order {
    :strike => Job.strike(before.bench.settings.swing)
    :heat => Job.heat
    :trim => Job.trim
    else => return true
  }

  jobs = before.queue.jobs() + [job]
  if before.queue.waiting.size == 8 {
    identical(after, before)
  } else if before.bench.is_idle() {
    after.bench.has_begun(jobs[0], before.bench)
      and after.queue.jobs() == jobs[1..]
      and after.queue.replay.size == max(before.queue.replay.size - 1, 0)
  } else {
    identical(after.bench.shop, before.bench.shop)
      and after.queue.jobs() == jobs
      and after.queue.replay == before.queue.replay
  }
}

// Of the other orders, only another blank or a change to a die cancels what waits.
pub spec fn order_cancels_for_cause(before: World, after: World, order: Order) -> Bool {
  if order is :strike | :heat | :trim { return true }
  if takes_blank(before, after, order) or has_visitor_changed_dies(before, after) {
    after.queue.jobs().is_empty()
  } else {
    after.queue == before.queue
  }
}

// A job only leaves the queue to be carried out, which it is once the bench is free.
pub spec fn tick_keeps_turns(before: World, after: World) -> Bool {
  if not before.bench.is_idle() {
    after.queue == before.queue and after.bench.shop.swing == before.bench.shop.swing
  } else if after.has_apprentice() or before.queue.jobs().is_empty() {
    true
  } else if after.engraver.is_cutting() {
    after.queue == before.queue and after.bench.is_idle()
  } else {
    has_begun_next(before, after)
  }
}

// A row's jobs go first, and then the oldest order.
spec fn has_begun_next(before: World, after: World) -> Bool {
  if before.queue.replay.first() is some(next) {
    after.bench.has_begun(next, before.bench)
      and after.queue.replay == before.queue.replay[1..]
      and after.queue.waiting == before.queue.waiting
  } else {
    before.queue.waiting.first() is some(next)
      and after.bench.has_begun(next, before.bench)
      and after.queue.replay.is_empty()
      and after.queue.waiting == before.queue.waiting[1..]
  }
}

// The coin

// Only a trim trims it, and only another blank or a change to a die takes it off its course.
pub spec fn order_spares_coin(before: World, after: World, order: Order) -> Bool {
  keeps_advice(before, after)
    and (if not takes_blank(before, after, order) { stays_on_course(before, after) })
    and if order is not :trim and is_untrimmed(before) { is_untrimmed(after) }
}

// Nothing is trimmed unless the visitor has asked, whatever the apprentice does.
pub spec fn tick_spares_coin(before: World, after: World) -> Bool {
  keeps_advice(before, after)
    and stays_on_course(before, after)
    and if is_untrimmed(before) { is_untrimmed(after) }
}

pub spec fn takes_blank(before: World, after: World, order: Order) -> Bool {
  order is :new_blank or after.bench.settings.blank != before.bench.settings.blank
}

// The advice stays the same for as long as the hammer or the fire is at work.
spec fn keeps_advice(before: World, after: World) -> Bool {
  if not before.bench.is_idle() and not after.bench.is_idle() {
    after.bench.advice == before.bench.advice
  }
}

// Unless a die was changed, a row's jobs will end where they would have.
spec fn stays_on_course(before: World, after: World) -> Bool {
  if is_settled(before)
      and (before.queue.replay.size > 0 or not before.bench.is_idle())
      and not has_visitor_changed_dies(before, after) {
    is_settled(after) and ending_of(after) == ending_of(before)
  }
}

// Nobody but the visitor is at the bench, and the next blow falls on the coin that's there.
spec fn is_settled(world: World) -> Bool {
  not world.has_apprentice() and not world.bench.shop.are_dies_changed
}

// Where the coin will be once a row's jobs are done.
spec fn ending_of(world: World) -> Ending { world.bench.shop.ending().then(world.queue.replay) }

// The coin has all the metal of its blank, and no trim is on its way.
pub spec fn is_untrimmed(world: World) -> Bool {
  world.bench.shop.piece.coin.trimmed_metal == 0
    and not world.queue.replay.has(:trim)
    and not world.queue.waiting.has(:trim)
}

// The dies

pub spec fn order_accounts_for_dies(before: World, after: World, order: Order) -> Bool {
  // No change to a die goes unnoticed, and the changed dies are the visitor's own.
  is_noticed = if not identical(after.bench.shop.dies, before.bench.shop.dies) {
    after.custody.revision > before.custody.revision and after.custody.own is :on_bench
  }

  is_noticed
    and if order is :undo {
      is_undone(before, after) and not after.has_apprentice()
    } else {
      after.custody.lineage == before.custody.lineage
    }
}

// The dies are those of Undo's newest step, and have the lineage that they had then.
spec fn is_undone(before: World, after: World) -> Bool {
  undone = before.engraver.undone(before.custody.trace(before.bench.shop))
  after.bench.shop.is_cut_to(undone.patterns) and after.custody.lineage == undone.lineage
}

// However long the page is left to itself, Undo has just the steps that the visitor left it. Their
// own dies only change under a tool that they're holding down.
pub spec fn tick_spares_own_dies(before: World, after: World) -> Bool {
  identical(after.engraver.history, before.engraver.history)
    and if not before.engraver.is_cutting() {
      identical(after.own_dies(), before.own_dies()) and not has_visitor_changed_dies(before, after)
    }
}

// Dies that the apprentice has changed never pass for those that were there before, and nobody else
// begins a lineage.
pub spec fn tick_traces_apprentice(before: World, after: World) -> Bool {
  is_his_change = not has_visitor_changed_dies(before, after)
    and not identical(after.bench.shop.dies, before.bench.shop.dies)
  (was, now) = (before.custody, after.custody)
  (if is_his_change { now.lineage == now.newest_lineage > was.newest_lineage })
    and if not before.has_apprentice() { now.lineage == was.lineage }
}

spec fn has_visitor_changed_dies(before: World, after: World) -> Bool {
  after.custody.revision != before.custody.revision
}

// The sheet

// The sheet is for the same steel and metal, and has the same rows. Its trials have been stopped
// exactly if the bench has others.
pub spec fn keeps_sheet(before: World, after: World) -> Bool {
  (was, now) = (before.search, after.search)
  identical(now.steel, was.steel)
    and now.number == was.number
    and now.sheet?.alloy == was.sheet?.alloy
    and now.sheet?.rows == was.sheet?.rows
    and if after.is_sheet_current() { now.sheet == was.sheet } else { not now.is_running() }
}

// The row's worst blank is on the bench, and its jobs will leave it where its trial did.
pub spec fn replays_row(before: World, after: World, tenths: Tenths, row: Row) -> Bool {
  (blank, steel) = (after.bench.settings.blank, after.search.steel)
  blank == Blank { ..before.bench.settings.blank, tenths }
    and after.bench.settings.swing == :heavy
    and after.bench.shop.piece.blows == 0
    and after.bench.is_idle()
    and after.queue.replay == row.worst.jobs
    and after.queue.waiting.is_empty()
    and is_settled(after)
    and ending_of(after) == row.worst.ending(blank, steel[0], steel[1])
}
