import ./blank { Alloy, Blank, Tenths }
import ./cell { Depth }

fn disc(radius: u8, depth: Depth) -> List<Depth> {
  List.filled_by(grid.cell_count, spot => if grid.is_within(spot, radius) { depth } else { 0 })
}

fn sample(alloy: Alloy = :silver, tenths: Tenths = 20) -> Coin {
  Blank { alloy, tenths }.place(disc(30, 400_000), disc(0, 0), 1)
}

// Returns how far the blow closed the dies.
pub fn strike(edit coin: Coin, swing: Swing = :firm) -> Int {
  before = coin.opening
  for tick in 0..blow_ticks { swing.drive(edit coin, tick) }
  before - coin.opening
}

fn first_blow(take coin: Coin, swing: Swing = :firm) -> Int { strike(edit coin, swing) }

test "each blow does less than the last, until the coin is annealed" {
  set_time_limit(2m)
  var coin = sample()
  (first, second, third) = (strike(edit coin), strike(edit coin), strike(edit coin))
  expect first > second > third

  coin.anneal(100)
  expect strike(edit coin) > third * 3 / 2
}

test "a heavier swing, a softer alloy and a thicker blank each close the dies further" {
  set_time_limit(2m)
  usual = first_blow(sample())
  expect first_blow(sample(), :heavy) > usual
  expect first_blow(sample(alloy: :gold)) > usual
  expect first_blow(sample(tenths: 30)) > usual
}

test "a light swing bounces off a thin bronze blank" {
  coin = sample(alloy: :bronze, tenths: 8)
  expect Swing.light.is_spent_against(resistance(coin))
  expect not Swing.heavy.is_flagging_against(resistance(coin))
  expect first_blow(coin, :light) == 0
}

test "a silver blank of 2 mm weighs what a disc 31 mm across should, and has no rim" {
  expect 1500 < Blank {}.centigrams(sample().blank_metal) < 1580
  expect sample().shares().rim == 0
}

test "a blow moves the metal that the dies squeeze, and leaves the rest where it lies" {
  // The dies rest on a boss in the middle of a thinner blank.
  before = List.filled_by(grid.cell_count, spot => cell.Cell {
    metal: if grid.is_within(spot, 20) {
      2_000_000
    } else if grid.is_within(spot, 70) {
      1_500_000
    } else {
      0
    },
    grain: 1000,
  })

  var coin = Coin(before)
  expect strike(edit coin) > 200_000
  for spot, cell in coin.cells {
    if grid.is_within(spot, 20) {
      expect coin.opening < cell.metal < 2_000_000 and cell.work > 0
    }

    if not grid.is_within(spot, 32) { expect cell == before[spot] }
  }
}
