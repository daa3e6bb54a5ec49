import test_tabs { css, open_tab }
import ./listening { Ear, heard }

with test_tabs, Speaker = Ear {}

test "the right hand's letters strike, and the left hand's damp" {
  tab = open_tab("/")
  for letter in [";", "l", "k", "j", "g", "f", "d", "s", "a", "q"] { tab.press(letter) }
  expect heard().join(", ")
    == "you 5, you 4, you 3, you 2, you stop 5, you stop 4, you stop 3, you stop 2, you stop 1"
}

test "a held key strikes once, and the browser keeps its shortcuts" {
  tab = open_tab("/")
  tab.key_down("j")
  tab.key_repeat("j")
  tab.key_up("j")
  for shortcut in ["ctrl+l", "meta+l", "alt+l"] { tab.press(shortcut) }
  expect heard() == ["you 2"]
}

test "nothing breaks under random use" {
  set_time_limit(2m)
  tab = open_tab("/")
  tab.set_frame_rate(5)
  tab.run_random_steps(60)
  expect tab.count(css(".key")) == 5
}
