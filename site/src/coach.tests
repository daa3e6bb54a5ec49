import test_tabs { BrowserTab, css, open_tab, wait }
import ./listening { Ear, heard, play_stones }
import ./speaker { Speaker }

with test_tabs, Speaker = Ear {}

fn advice(tab: BrowserTab) -> Text { tab.texts(css(".coach"))[0] }

fn tally(tab: BrowserTab) -> List<Text> { tab.texts(css(".tally dd")) }

test "the coach says how to begin, and which key was left ringing" {
  tab = open_tab("/")
  expect advice(tab) == "Strike key 1 H to begin. Your partner follows your pace."
  tab.press("h")
  wait(1s)
  tab.press("j")
  expect advice(tab) == "Strike the lit key, and stop the one before it."
  wait(1s)
  expect advice(tab) == "Stop key 1 A with your other hand. It's still ringing."
  tab.press("a")
  expect advice(tab) == "Strike the lit key, and stop the one before it."
}

test "the tally counts a clean run at your pace" {
  tab = open_tab("/")
  expect tally(tab) == ["–", "0", "0", "0"]
  play_stones(tab, strokes: 7, apart: 800ms)
  expect tally(tab) == ["150", "7", "0", "0"]
  expect advice(tab).starts_with("That's a clean round.")
}

test "the tally tells gaps from keys left ringing" {
  tab = open_tab("/")
  for letter in ["h", ";", "k"] {
    tab.press(letter)
    wait(1s)
  }

  expect tally(tab) == ["120", "0", "1", "2"]
}

test "starting over silences the keys, clears the tally and waits for you" {
  tab = open_tab("/")
  play_stones(tab, strokes: 2, apart: 1s)
  tab.click("Start over")
  wait(2s)
  expect heard().last() == "hush" and tab.count(css(".key.ringing")) == 0
  expect tally(tab) == ["–", "0", "0", "0"] and advice(tab).starts_with("Strike key 1")
}
