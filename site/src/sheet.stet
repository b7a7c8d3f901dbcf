// The search for the thinnest blank that fills, and what it has found so far.
import ./blank { Alloy, Blank, Tenths, max_tenths, min_tenths }
import ./trials { Outcome }

// The blank that a first visit opens on, and the two that New blank gives next.
pub const seeds: [u16; 3] = [1, 2, 3]

// One thickness, with how many of its three blanks filled.
pub data Row { key tenths: Tenths, full_count: Int, worst: Outcome }

// The outcomes are in the order of their blanks.
pub fn Row.of(tenths: Tenths, outcomes: [Outcome]) -> Row {
  require outcomes.size == 3

  var worst = 0
  for k in 1..3 {
    if rank(outcomes[k]) < rank(outcomes[worst]) { worst = k }
  }

  Row { tenths, full_count: outcomes.count(outcome => outcome.is_full()), worst: outcomes[worst] }
}

// The worse of two outcomes has the lower rank.
fn rank(outcome: Outcome) -> (Int, Int) {
  (min(outcome.readout.filled[0], outcome.readout.filled[1]), -outcome.jobs.size)
}

pub fn Row.is_full(self) -> Bool { @full_count == 3 }

pub type Finding = trying(Tenths) | thinnest(Tenths) | nothing_fills | stopped

// The rows are in order of thickness. The answer is sought above `short`, and up to `enough`.
pub type Sheet {
  pub readonly alloy: Alloy,
  pub readonly rows: List<Row> = [],
  pub readonly finding: Finding = :trying(max_tenths),
  short: Int = min_tenths - 1,
  enough: Tenths = max_tenths,
}

pub fn Sheet.new(alloy: Alloy) -> Sheet { Sheet { alloy } }

pub fn Sheet.is_running(self) -> Bool { @finding is :trying(_) }

pub fn Sheet.next_blank(self) -> Blank? {
  :trying(tenths) = @finding else return none
  Blank { alloy: @alloy, tenths }
}

pub fn Sheet.row_at(self, tenths: Tenths) -> Row? { @rows.first_where(row => row.tenths == tenths) }

// It takes only the row that it's waiting for.
pub fn Sheet.add(edit self, row: Row) {
  if @finding != :trying(row.tenths) { return }
  @rows.insert(@rows.count(other => other.tenths < row.tenths), row)
  if row.is_full() { @enough = row.tenths } else { @short = row.tenths }
  @finding = match @enough - @short {
    0 => :nothing_fills
    1 => :thinnest(@enough)
    else => :trying((@short + @enough) / 2)
  }
}

pub fn Sheet.stop(edit self) {
  if @is_running() { @finding = :stopped }
}
