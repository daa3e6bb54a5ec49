import test_tabs { css, open_tab, wait }
import ./listening { Ear, heard }
import ./looking { open_page, tally }
import ./speaker { Speaker }
import ./touches { play_stones }

with test_tabs, Speaker = Ear {}

test "with help, each stroke stops the key before it, even after a reload" {
  tab = open_tab("/")
  tab.click("Stop my keys for me")
  tab.reload()
  expect tab.is_checked("Stop my keys for me")
  for letter in ["h", "j", "k", "k"] {
    tab.press(letter)
    wait(1s)
  }

  expect heard().filter(sound => sound.starts_with("you stop")) == ["you stop 1", "you stop 2"]
  expect tally(tab) == "120 / 4 / 0 / 0"
}

test "a round that was helped sets no best when another tab turns the help off" {
  tab = open_tab("/")
  tab.click("Stop my keys for me")
  for letter in ["h", "j", "k", "k"] {
    tab.press(letter)
    wait(600ms)
  }

  tab.store(:local, "bronze-pairs-settings", `{"is_helped":false}`)
  tab.press("h")
  expect tab.texts(css(".best")) == []
}

test "wherever and whenever the help is switched, the run starts over and a best is all your own" {
  (was_helped, is_here, strokes) = (each(true, false), each(true, false), each(1, 4))
  tab = open_page()
  if was_helped { tab.click("Stop my keys for me") }
  play_stones(tab, strokes, apart: 600ms)
  if is_here {
    tab.click("Stop my keys for me")
  } else {
    tab.store(:local, "bronze-pairs-settings", "\{\"is_helped\":{not was_helped}}")
  }

  expect tally(tab) == "– / 0 / 0 / 0"
  play_stones(tab, strokes: 5, apart: 800ms)
  expect tab.texts(css(".best")) == if was_helped { ["best 150"] } else { [] }
}
