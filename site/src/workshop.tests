const star = Design { motif: :star, legend: "STAR" }
const plain = Design { motif: :plain, legend: "" }

fn struck() -> Workshop {
  var shop = Workshop(star, plain, Blank {})
  shop.strike()
  shop.finish()
  shop
}

test "a blow raises some of the design, and hardens the coin until it's annealed" {
  var shop = struck()
  expect shop.piece.blows == 1
  expect 0 < shop.piece.coin.tally(:obverse).percent_filled() < 100
  expect shop.piece.coin.cells.any(cell => cell.hardness() > cell.grain)

  metal = shop.piece.coin.cells.map(cell => cell.metal)
  shop.heat()
  shop.finish()
  expect shop.piece.coin.cells.all(cell => cell.hardness() == cell.grain)
  expect shop.piece.coin.cells.map(cell => cell.metal) == metal
}

test "a coin that's in the fire can't be struck" {
  var shop = Workshop(star, plain, Blank {})
  shop.heat()
  shop.step()
  shop.strike()
  shop.finish()
  expect (shop.piece.blows, shop.piece.heats) == (0, 1)
}
