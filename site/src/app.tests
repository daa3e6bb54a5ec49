import test_tabs { css, open_tab, wait }
import ./listening { Ear, heard }
import ./looking { coach_says, lit, tally }

with test_tabs, Speaker = Ear {}

test "the first round in README.md goes as it says" {
  tab = open_tab("/")
  expect coach_says(tab).starts_with("Strike key 1 H to begin.") and lit(tab) == ["1"]
  for (letters, next) in [("h", "2"), ("ja", "3"), ("ks", "3"), ("k", "1"), ("hd", "2")] {
    expect not coach_says(tab).contains("clean round")
    for letter in letters.chars { tab.press("{letter}") }
    expect lit(tab) == [next]
    wait(1s)
  }

  expect coach_says(tab).starts_with("That's a clean round.") and tally(tab) == "120 / 5 / 0 / 0"
  expect tab.texts(css("[aria-label='Stepping stones'] .best")) == ["best 120"]
  expect heard().count(sound => sound == "gong") == 2
}

test "the right hand's letters strike, and the left hand's damp" {
  tab = open_tab("/")
  for letter in [";", "l", "k", "j", "g", "f", "d", "s", "a", "q"] { tab.press(letter) }
  expect heard().join(", ")
    == "you 5, you 4, you 3, you 2, you stop 5, you stop 4, you stop 3, you stop 2, you stop 1"
}

test "a held key strikes once, and the browser keeps its shortcuts" {
  tab = open_tab("/")
  tab.key_down("j")
  tab.key_repeat("j")
  tab.key_up("j")
  for shortcut in ["ctrl+l", "meta+l", "alt+l"] { tab.press(shortcut) }
  expect heard() == ["you 2"]
}

test "nothing breaks under random use" {
  set_time_limit(2m)
  tab = open_tab("/")
  tab.set_frame_rate(5)
  tab.run_random_steps(60)
  expect tab.count(css(".key")) == 5
}
