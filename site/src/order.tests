import test_tabs { css, wait }
import ./helpers { ledger, open_dark_workshop }
import ./world { World, do_job, first_visit, run_for }

test "five quick strikes are five blows" {
  set_time_limit(2m)
  var world = first_visit()
  for _ in 0..5 {
    world.obey(:strike)
    run_for(edit world, 0.1)
  }

  run_for(edit world, 8.0)
  expect world.readout.blows == 5
}

test "Strike, Heat and Strike within a second are all carried out" with test_tabs {
  set_time_limit(8m)
  tab = open_dark_workshop()
  for button in ["Strike", "Heat", "Strike"] {
    tab.click(button)
    wait(300ms)
  }

  wait(5s)
  expect tab.texts(css(".ledger h2")) == ["2 blows, 1 heat"]
  expect ledger(tab)[..2] == [126.0, 2.0]
  expect tab.texts(css("figcaption")) == ["Obverse 45% filled", "Reverse 42% filled"]

  // The first of these lays a new blank, which mustn't cancel the others.
  tab.type("Obverse depth", "140")
  for button in ["Strike a new blank", "Heat", "Strike"] {
    tab.click(button)
    wait(300ms)
  }

  wait(5s)
  expect tab.texts(css(".ledger h2")) == ["2 blows, 1 heat"]
  expect tab.count(css(".tray li")) == 1
}
