import test_tabs { css, open_tab, wait }
import ./listening { Ear, heard }
import ./speaker { Speaker }

with test_tabs, Speaker = Ear {}

test "a click, a tap and Enter each strike once" {
  tab = open_tab("/")
  tab.click("Strike key 2")
  tab.tap("Strike key 3")
  tab.press_in("Strike key 4", "enter")
  tab.right_click("Strike key 5")
  expect heard() == ["you 2", "you 3", "you 4"]
}

test "a key shows that it's ringing until it's stopped or dies away" {
  tab = open_tab("/")
  tab.click("Strike key 2")
  tab.click("Strike key 4")
  expect tab.texts(css(".ringing .numeral")) == ["2", "4"]
  expect tab.texts(css(".to-stop .numeral")) == ["2"]
  tab.click("Stop key 2")
  expect tab.texts(css(".ringing .numeral")) == ["4"]
  wait(4100ms)
  expect tab.count(css(".key.ringing")) == 0
}

test "two fingers can strike and damp at once" {
  tab = open_tab("/")
  tab.press("h")
  wait(1s)
  tab.finger_down("Strike key 2", 20.0, 20.0, finger: 1)
  tab.finger_down("Stop key 1", 20.0, 20.0, finger: 2)
  tab.cancel_touch()
  expect heard() == ["gong", "you 1", "partner 4", "you 2", "you stop 1"]
}
