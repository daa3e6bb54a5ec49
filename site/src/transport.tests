import test_tabs { BrowserTab, css, open_tab, wait }
import ./library { Preset }
import ./listening { Ear, heard, heard_figure }
import ./looking { lit, tally }
import ./speaker { Speaker }
import ./touches { play_stones }

with test_tabs, Speaker = Ear {}

fn gongs() -> Int { heard().count(sound => sound == "gong") }

test "the tally counts a clean run at your pace" {
  tab = open_tab("/")
  expect tally(tab) == "– / 0 / 0 / 0"
  play_stones(tab, strokes: 7, apart: 800ms)
  expect tally(tab) == "150 / 7 / 0 / 0"
  expect tab.has_text(css(".coach"), "That's a clean round.")
}

test "the tally tells gaps from keys left ringing" {
  tab = open_tab("/")
  for letter in ["h", ";", "k"] {
    tab.press(letter)
    wait(1s)
  }

  expect tally(tab) == "120 / 0 / 1 / 2"
}

test "starting over silences the keys, clears the tally and waits for you" {
  tab = open_tab("/")
  play_stones(tab, strokes: 2, apart: 1s)
  tab.click("Start over")
  wait(2s)
  expect heard().last() == "hush" and tab.count(css(".key.ringing")) == 0
  expect tally(tab) == "– / 0 / 0 / 0" and tab.has_text(css(".coach"), "to begin")
}

test "Listen plays both parts, and damps each key at the next stroke" {
  tab = open_tab("/")
  tab.click("Listen")
  wait(850ms)
  expect heard().join(", ")
    == "hush, gong, you 1, partner 4, you stop 1, you 2, partner 4, "
      + "you stop 2, you 3, partner stop 4, partner 3"
  tab.click("Stop")
  wait(2s)
  expect heard().last() == "hush" and tally(tab) == "– / 0 / 0 / 0"
}

test "Listen plays each figure as it's written, whichever part is yours" {
  preset = Preset.all[each(0..6)]
  tab = open_tab("/")
  tab.click(preset.title)
  tab.click(each("The low part", "The high part"))
  tab.click("Listen")
  wait(150ms * (preset.figure().size() + 4))
  expect heard_figure(pace: 150).starts_with("{preset.notation}-")
}

test "at a pace of your own, the high part and your partner's make the figure" {
  tab = open_tab("/?figure=4-1-5-2")
  tab.click("The high part")
  for letter in ["l", ";", "l", ";", "l"] {
    tab.press(letter)
    wait(600ms)
  }

  // Your partner's first stroke is at the opening pace, since it takes two of yours to tell.
  expect heard_figure(pace: 100) == "4-0-0-0-0-1-5-0-0-2-0-0-4-0-0-1-0-0-5-0-0-2-0-0-4-0-0-1"
}

test "the speed that's shown is the speed that's played" {
  tab = open_tab("/")
  tab.set_frame_rate(15)
  tab.click("Listen")
  tab.type("Listening speed", "3")
  wait(1s)
  before = gongs()
  wait(10s)
  expect tally(tab) == "240" and gongs() - before == 5
}

test "listening goes on through a change of figure, until one can't be split" {
  tab = open_tab("/")
  tab.click("Listen")
  tab.click("Braid")
  wait(200ms)
  expect heard() == ["hush", "hush", "gong", "you 2"]
  tab.click("The knot")
  expect tab.is_disabled("Listen")
}

test "a flagged figure ends Listen for good, and its speed is kept until a reload" {
  tab = open_tab("/")
  tab.click("Listen")
  tab.type("Listening speed", "3")
  for title in ["The knot", "Braid"] { tab.click(title) }
  wait(2s)
  expect tally(tab) == "– / 0 / 0 / 0" and lit(tab) == ["2"]
  tab.click("Listen")
  expect tally(tab) == "240" and tab.value("Listening speed") == "3"
  tab.reload()
  tab.click("Listen")
  expect tally(tab) == "400" and tab.value("Listening speed") == "5"
}

test "listening keeps its speed through a change of part" {
  tab = open_tab("/")
  tab.click("Listen")
  tab.type("Listening speed", "3")
  tab.click("The high part")
  wait(600ms)
  expect tally(tab) == "240" and heard() == ["hush", "hush", "gong", "partner 1", "you 4"]
}

test "striking a key takes over from listening" {
  tab = open_tab("/")
  tab.click("Listen")
  wait(2s)
  tab.press("h")
  wait(5s)
  expect heard().join(", ").ends_with("hush, gong, you 1, partner 4")
  expect tally(tab) == "– / 1 / 0 / 0"
}
