import test_tabs { css, open_tab, wait }
import ./listening { Ear, heard }

with test_tabs, Speaker = Ear {}

test "the right hand's letters strike, and the left hand's damp" {
  tab = open_tab("/")
  for letter in [";", "l", "k", "j", "g", "f", "d", "s", "a", "q"] { tab.press(letter) }
  expect heard().join(", ")
    == "you 5, you 4, you 3, you 2, you stop 5, you stop 4, you stop 3, you stop 2, you stop 1"
}

test "a click, a tap and Enter each strike once" {
  tab = open_tab("/")
  tab.click("Strike key 2")
  tab.tap("Strike key 3")
  tab.press_in("Strike key 4", "enter")
  tab.right_click("Strike key 5")
  expect heard() == ["you 2", "you 3", "you 4"]
}

test "a held key strikes once, and the browser keeps its shortcuts" {
  tab = open_tab("/")
  tab.key_down("j")
  tab.key_repeat("j")
  tab.key_up("j")
  tab.press("ctrl+l")
  expect heard() == ["you 2"]
}

test "a key shows that it's ringing until it's stopped or dies away" {
  tab = open_tab("/")
  tab.click("Strike key 2")
  tab.click("Strike key 4")
  expect tab.texts(css(".ringing .numeral")) == ["2", "4"]
  expect tab.texts(css(".to-stop .numeral")) == ["2"]
  tab.click("Stop key 2")
  expect tab.texts(css(".ringing .numeral")) == ["4"]
  wait(4100ms)
  expect tab.count(css(".key.ringing")) == 0
}

test "your partner answers your first stroke, and the next key lights up" {
  tab = open_tab("/")
  expect tab.texts(css(".next .numeral")) == ["1"]
  tab.press("h")
  wait(10s)
  expect heard() == ["gong", "you 1", "partner 4"]
  expect tab.texts(css(".next .numeral")) == ["2"]
}
