// Your fastest clean round of each preset, as the page keeps it and lists it.
import test_tabs { css, wait }
import ./listening { Ear }
import ./looking { open_page }
import ./speaker { Speaker }
import ./touches { play_stones }

with test_tabs, Speaker = Ear {}

test "a figure keeps your fastest clean round" {
  tab = open_page()
  play_stones(tab, strokes: 4, apart: 600ms)
  expect tab.count(css(".best")) == 0
  for apart in [800ms, 500ms, 1s] {
    tab.click("Start over")
    play_stones(tab, strokes: 5, apart: apart)
  }

  tab.reload()
  expect tab.texts(css(".best")) == ["best 240"]
  expect tab.count(css("li:first-child .best")) == 1
}

test "a faster best from another tab stands, even before this tab has heard of it" {
  tab = open_page()
  tab.store(:local, "bronze-pairs-records", `{"speeds":{"stones":300,"braid":90}}`, is_heard: false)
  expect tab.count(css(".best")) == 0
  play_stones(tab, strokes: 5, apart: 600ms)
  tab.reload()
  expect tab.texts(css(".best")) == ["best 300", "best 90"]
}

test "listening, being helped and not damping set no best" {
  tab = open_page()
  tab.click("Listen")
  wait(5s)
  for letter in ["h", "j", "k", "k", "h", "j"] {
    tab.press(letter)
    wait(600ms)
  }

  tab.click("Stop my keys for me")
  play_stones(tab, strokes: 6, apart: 600ms)
  expect tab.has_text(css(".coach"), "clean round") and tab.count(css(".best")) == 0
}
