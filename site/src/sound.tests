import test_tabs
import ./helpers { jobs_done, open_dark_workshop, press }

pub shared data Ear {}

pub Ear is Speaker {
  fn play(self, _tones: [Tone]) {}
}

test "a blow sounds once, unless Sound is off" with test_tabs, Speaker = Ear {} {
  set_time_limit(8m)
  tab = open_dark_workshop()
  press(tab, "Strike")
  expect Speaker.play.calls.size == 1

  tab.click("Sound")
  press(tab, "Strike")
  expect Speaker.play.calls.size == 1

  tab.click("Sound")
  press(tab, "Strike")
  expect Speaker.play.calls.size == 2
  expect jobs_done(tab) == "3 blows, 0 heats"
}
