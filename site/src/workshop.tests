const star = Design { motif: :star, legend: "STAR" }
const plain = Design { motif: :plain, legend: "" }

fn struck() -> Workshop {
  var shop = Workshop(star, plain, Blank {})
  shop.strike()
  shop.finish()
  shop
}

test "a blow raises some of the design, and hardens the coin until it's annealed" {
  var shop = struck()
  expect shop.trial.blows == 1
  expect 0 < shop.trial.coin.tally(:obverse).percent_filled() < 100
  expect shop.trial.coin.cells.any(cell => cell.hardness() > cell.grain)

  metal = shop.trial.coin.cells.map(cell => cell.metal)
  shop.anneal()
  shop.finish()
  expect shop.trial.coin.cells.all(cell => cell.hardness() == cell.grain)
  expect shop.trial.coin.cells.map(cell => cell.metal) == metal
}

test "a coin that's in the fire can't be struck" {
  var shop = Workshop(star, plain, Blank {})
  shop.anneal()
  shop.step()
  shop.strike()
  shop.finish()
  expect (shop.trial.blows, shop.trial.anneals) == (0, 1)
}

test "recutting a die leaves the coin alone, and the next blow falls on a new blank" {
  var shop = struck()
  before = copy shop.trial
  shop.recut(:reverse, star)
  expect shop.trial == before

  shop.strike()
  expect (shop.trial.number, shop.trial.blows) == (2, 0)
  expect shop.trial.coin.tally(:reverse).details > before.coin.tally(:reverse).details
}
