fn turn_for(edit table: Turntable, seconds: u8, is_coin_in_use: Bool = false) -> Bool {
  var has_turned_over = false
  for _ in 0..Int(seconds) * 60 {
    table.step(1.0 / 60.0, is_coin_in_use)
    if table.showing(:obverse).0 == :reverse { has_turned_over = true }
    expect table.showing(:obverse).0 != table.showing(:reverse).0
  }

  has_turned_over
}

test "a coin that's left alone rolls over, but not one that's being worked on" {
  var table = Turntable()
  expect not turn_for(edit table, 30, is_coin_in_use: true)
  expect turn_for(edit table, 20)
}

test "however it's spun, it comes back to its own face" (pushes: List<i8>) {
  var table = Turntable()
  for push in pushes { table.drag(F32(push) / 100) }
  table.release()
  _ = turn_for(edit table, 10)
  (face, yaw) = table.showing(:obverse)
  expect face == :obverse and yaw.abs() < 0.3
}
