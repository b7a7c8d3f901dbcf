// The search for the thinnest blank that fills, and what it has found so far.
import ./blank { Alloy, Blank, Tenths, max_tenths, min_tenths }
import ./trials { Outcome }

// The blank that a first visit opens on, and the two that New blank gives next.
pub const seeds: [u16; 3] = [1, 2, 3]

// One thickness, with how many of its three blanks filled.
pub data Row { key tenths: Tenths, full_count: Int, worst: Outcome }

// The outcomes are in the order of their blanks.
pub fn Row.of(tenths: Tenths, outcomes: [Outcome]) -> Row {
  require outcomes.size == 3
  claim result.tenths == tenths
  claim result.full_count == outcomes.count(outcome => outcome.readout.filled == [100, 100])

  // It's worse than each that came before it, and none is worse than it.
  claim any k in 0..3 {
    result.worst == outcomes[k] and every other in 0..3 {
      not is_worse(outcomes[other], outcomes[k])
        and if other < k { is_worse(outcomes[k], outcomes[other]) }
    }
  }

  var worst = 0
  for k in 1..3 {
    if rank(outcomes[k]) < rank(outcomes[worst]) { worst = k }
  }

  Row { tenths, full_count: outcomes.count(outcome => outcome.is_full()), worst: outcomes[worst] }
}

spec fn is_worse(a: Outcome, b: Outcome) -> Bool {
  (low, other) = (a.readout.filled.min() else 0, b.readout.filled.min() else 0)
  low < other or (low == other and a.jobs.size > b.jobs.size)
}

// The worse of two outcomes has the lower rank.
fn rank(outcome: Outcome) -> (Int, Int) {
  (min(outcome.readout.filled[0], outcome.readout.filled[1]), -outcome.jobs.size)
}

pub fn Row.is_full(self) -> Bool { @full_count == 3 }

pub type Finding = trying(Tenths) | thinnest(Tenths) | nothing_fills | stopped

// The rows are in order of thickness. The answer is sought above `short`, and up to `enough`.
pub type Sheet {
  pub readonly alloy: Alloy,
  pub readonly rows: List<Row> = [],
  pub readonly finding: Finding = :trying(max_tenths),
  short: Int = min_tenths - 1,
  enough: Tenths = max_tenths,
}
  claim @rows.size <= 6
  claim every later in 0..@rows.size {
    every earlier in 0..later { @rows[earlier].tenths < @rows[later].tenths }
  }
  // What it names, it has the rows to show.
  claim if @finding is :thinnest(tenths) {
    has_row(@rows, 32, true)
      and has_row(@rows, tenths, true)
      and (tenths == 8 or has_row(@rows, tenths - 1, false))
  }
  claim if @finding == :nothing_fills { has_row(@rows, 32, false) }
  // No thinner row than the answer filled, and no thicker one fell short.
  claim if @finding is :thinnest(tenths) { tenths == @enough and @short == tenths - 1 }
  claim every row in @rows {
    if row.full_count == 3 { row.tenths >= @enough } else { row.tenths <= @short }
  }
  // The search begins at 3.2 mm, and halves what's left each time.
  claim if @finding is :trying(tenths) {
    if @rows.is_empty() {
      (tenths, @short, @enough) == (32, 7, 32)
    } else {
      has_row(@rows, 32, true)
        and has_row(@rows, @enough, true)
        and (@short == 7 or has_row(@rows, @short, false))
        and tenths == (@short + @enough) / 2
        and 2 <= @enough - @short <= [64, 32, 16, 8, 4, 2, 1][@rows.size]
    }
  }

spec fn has_row(rows: [Row], tenths: Int, is_full: Bool) -> Bool {
  any row in rows { row.tenths == tenths and (row.full_count == 3) == is_full }
}

pub fn Sheet.new(alloy: Alloy) -> Sheet { Sheet { alloy } }

pub fn Sheet.is_running(self) -> Bool { @finding is :trying(_) }

pub fn Sheet.next_blank(self) -> Blank? {
  :trying(tenths) = @finding else return none
  Blank { alloy: @alloy, tenths }
}

pub fn Sheet.row_at(self, tenths: Tenths) -> Row? { @rows.first_where(row => row.tenths == tenths) }

// It takes only the row that it's waiting for.
pub fn Sheet.add(edit self, row: Row) {
  claim if old @finding == :trying(row.tenths) {
    @rows.size == old @rows.size + 1 and @rows.has(row) and @finding != :stopped
  } else {
    identical(self, old self)
  }

  claim every earlier in old @rows { @rows.has(earlier) }

  if @finding != :trying(row.tenths) { return }
  @rows.insert(@rows.count(other => other.tenths < row.tenths), row)
  if row.is_full() { @enough = row.tenths } else { @short = row.tenths }
  @finding = match @enough - @short {
    0 => :nothing_fills
    1 => :thinnest(@enough)
    else => :trying((@short + @enough) / 2)
  }
}

pub fn Sheet.stop(edit self) {
  if @is_running() { @finding = :stopped }
}
