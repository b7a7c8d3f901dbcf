import random
import ./world_helpers { made_up_outcome, made_up_row }

test "the worst has the lowest face, then the most jobs, and then comes first" {
  (faces, jobs, worst, full_count) = each(
    ([[100, 100], [98, 98], [100, 97]], [9, 9, 1], 3, 1),
    ([[96, 100], [98, 98], [100, 97]], [1, 9, 9], 1, 0),
    ([[99, 99], [100, 99], [99, 100]], [8, 9, 8], 2, 0),
    ([[100, 100], [100, 99], [99, 100]], [12, 9, 9], 2, 1),
    ([[100, 100], [100, 100], [100, 100]], [8, 8, 9], 3, 3),
    ([[100, 100], [100, 100], [100, 100]], [8, 8, 8], 1, 3),
  )

  row = Row.of(20, List.filled_by(3, k => made_up_outcome(seeds[k], faces[k], jobs[k])))
  expect (Int(row.worst.seed), row.full_count) == (worst, full_count)
}

fn search(fills: fn(Int) -> Bool) -> Sheet {
  var sheet = Sheet(:silver)
  while sheet.next_blank() is some(next) { sheet.add(made_up_row(next.tenths, fills(next.tenths))) }
  tried = sheet.rows.map(row => row.tenths)
  expect tried.size <= 6 and tried == tried.sorted()
  sheet
}

test "where every thicker blank fills too, the answer is the thinnest of all" {
  for least in 8..=32 {
    expect search(tenths => tenths >= least).finding == :thinnest(least)
  }
}

test "whichever thicknesses fill, the answer does, and the next thinner doesn't" (seed: u32) {
  var dice = random.new(seed)
  fills = List.filled_by(33, _ => dice.below(2) == 0)
  match search(tenths => fills[tenths]).finding {
    :thinnest(tenths) =>
      expect fills[32] and fills[tenths] and (tenths == 8 or not fills[tenths - 1])
    finding => expect finding == :nothing_fills and not fills[32]
  }
}

test "a stopped sheet keeps its rows and takes no more, and an ended one keeps its answer" {
  var sheet = Sheet(:gold)
  sheet.add(made_up_row(32, true))
  sheet.stop()
  sheet.add(made_up_row(19, true))
  expect sheet.rows == [made_up_row(32, true)] and sheet.finding == :stopped

  sheet = search(_ => true)
  sheet.stop()
  expect sheet.finding == :thinnest(8)
}
