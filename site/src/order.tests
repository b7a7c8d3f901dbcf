import random
import test_tabs { css, wait }
import ./hammer { Swing }
import ./helpers { ledger, open_dark_workshop }
import ./world { World, do_job, first_visit, run_for }

test "five quick strikes are five blows" {
  set_time_limit(2m)
  var world = first_visit()
  for _ in 0..5 {
    world.obey(:strike)
    run_for(edit world, 0.1)
  }

  run_for(edit world, 8.0)
  expect world.readout.blows == 5
}

test "Strike, Heat and Strike within a second are all carried out" with test_tabs {
  set_time_limit(8m)
  tab = open_dark_workshop()
  for button in ["Strike", "Heat", "Strike"] {
    tab.click(button)
    wait(300ms)
  }

  wait(5s)
  expect tab.texts(css(".ledger h2")) == ["2 blows, 1 heat"]
  expect ledger(tab)[..2] == [126.0, 2.0]
  expect tab.texts(css("figcaption")) == ["Obverse 45% filled", "Reverse 42% filled"]

  // The first of these lays a new blank, which mustn't cancel the others.
  tab.type("Obverse depth", "140")
  for button in ["Strike a new blank", "Heat", "Strike"] {
    tab.click(button)
    wait(300ms)
  }

  wait(5s)
  expect tab.texts(css(".ledger h2")) == ["2 blows, 1 heat"]
  expect tab.count(css(".tray li")) == 1
}

test "a coin comes out the same whether its orders are given quickly or one at a time" {
  set_time_limit(4m)
  (seed, is_struck, is_recut) = (each(1, 2), each(false, true), each(false, true))
  var quick = World(), dice = random.new(seed + (if is_struck { 10 } else { 0 }))
  if is_struck { do_job(edit quick, :strike) }
  if is_recut {
    var settings = quick.settings
    settings.designs[1].relief = 120
    quick.obey(:set(settings))
  }

  var slow = copy quick
  run_for(edit slow, 0.1)
  for k in 0..5 {
    order: Order = if k == seed - 1 or dice.below(4) == 0 { :anneal } else { :strike }
    choice = Order.set(Settings { ..quick.settings, swing: Swing.all[dice.below(3)] })
    slow.obey(choice)
    do_job(edit slow, order)
    quick.obey(choice)
    quick.obey(order)
    run_for(edit quick, F64(dice.below(3)) * 0.4)
  }

  run_for(edit quick, 15.0)
  expect quick.readout == slow.readout
  expect quick.shop.trial == slow.shop.trial
  expect quick.shop.tray.tickets() == slow.shop.tray.tickets()
}

test "buttons that are pressed between two frames count in the order of their pressing"
    with test_tabs {
  set_time_limit(8m)
  (quick, slow) = (open_dark_workshop(), open_dark_workshop())
  buttons = ["Strike", "Gold", "Heavy", "Strike", "Light", "Strike", "Firm"]
  for button in buttons { quick.click(button) }
  for button in buttons {
    slow.click(button)
    wait(if button == "Strike" { 1.5s } else { 50ms })
  }

  expect quick.texts(css(".ledger h2")) == ["2 blows, 0 heats"]
  expect ledger(quick) == ledger(slow)
}

test "a key that's held down is one order" with test_tabs {
  set_time_limit(8m)
  tab = open_dark_workshop()
  (key, jobs) =
    each(("s", "1 blow, 0 heats"), ("h", "0 blows, 1 heat"), ("enter", "1 blow, 0 heats"))
  tab.focus("Strike")
  tab.key_down(key)
  for _ in 0..5 {
    wait(100ms)
    tab.key_repeat(key)
  }

  tab.key_up(key)
  wait(6s)
  expect tab.texts(css(".ledger h2")) == [jobs]
}
