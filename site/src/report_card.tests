// Whole trials on the page. Times are in milliseconds from pressing Start a trial.
import test_tabs { BrowserTab, css, role, wait }
import ./listening { Ear, heard, heard_since_start }
import ./looking { counts, open_page, open_trial, tally }
import ./speaker { Speaker }
import ./touches { Touch, damped, due_in, hit, play, stop, trial_of }

with test_tabs, Speaker = Ear {}

// The low part of the first figure at 120, without any strokes at these times.
fn stones(except: [Int] = []) -> List<Touch> {
  due_in(trial_of(:stones, :low, 500)).filter(due => not except.has(due.time))
}

fn after_trial(touches: [Touch]) -> BrowserTab {
  tab = open_trial()
  play(tab, touches, end: 22_000)
  tab
}

fn outcome(tab: BrowserTab) -> Text { tab.texts(css("#outcome, .reasons")).join(": ") }

fn facts(tab: BrowserTab) -> Text { tab.texts(css(".facts :is(dt, dd)")).join(" ") }

fn offers(tab: BrowserTab) -> List<Text> { tab.texts(css(".report header button:not(.icon)")) }

test "every note on time is a pass, whatever is struck outside the four rounds" {
  outside: List<Touch> = if each(true, false) {
    [hit(5, 4749), hit(1, 20_750), hit(1, 22_000)]
  } else {
    []
  }

  tab = after_trial(damped(stones()) + outside)
  wait(5s)
  expect outcome(tab) == "Passed at 120" and counts(tab) == "16 / 0 / 0 / 0"
  expect tab.texts(css(".report th")) == ["Pulse", "All", "1", "3", "5", "7"]
  expect facts(tab) == "Wrong keys 0 Left ringing 0" and tally(tab) == "120 / 16 / 0 / 0"
  expect offers(tab) == ["Another trial", "Try 150"]
}

test "the report comes at the closing gong, and striking nothing misses every note" {
  tab = open_trial()
  wait(20_999ms)
  expect tab.count(css(".report")) == 0
  wait(101ms)
  expect outcome(tab)
    == "Not passed at 120: You missed 16 notes. Too few were on time: a pass needs 12 of 16."
  expect counts(tab) == "0 / 0 / 0 / 16" and facts(tab).ends_with("Weakest pulse 1")
  expect offers(tab) == ["Another trial"] and tally(tab) == "120 / 0 / 8 / 0"
}

test "a screen reader finds the counts in a table, with a column for each of your pulses" {
  tab = after_trial([hit(1, 5000)])
  expect tab.count(role(:table, "Your notes")) == 1
  expect tab.texts(role(:columnheader)) == ["Pulse", "All", "1", "3", "5", "7"]
  expect counts(tab) == "1 / 0 / 0 / 15" and counts(tab, heading: "1") == "1 / 0 / 0 / 3"
  for heading in ["3", "5", "7"] { expect counts(tab, heading) == "0 / 0 / 0 / 4" }
  expect facts(tab).ends_with("Weakest pulse 3") and tally(tab) == "120 / 0 / 7 / 0"
}

test "one stroke that's early or late is still a pass" {
  (time, expected) = each(
    (5875, "4 / 0 / 0 / 0"),
    (6125, "4 / 0 / 0 / 0"),
    (5750, "3 / 1 / 0 / 0"),
    (5874, "3 / 1 / 0 / 0"),
    (6126, "3 / 0 / 1 / 0"),
    (6249, "3 / 0 / 1 / 0"),
  )
  tab = after_trial(damped(stones(except: [6000]) + [hit(2, time)]))
  expect outcome(tab) == "Passed at 120" and counts(tab, heading: "3") == expected
}

test "a stroke that's nearer another pulse is a wrong key, and its note is missed" {
  tab = after_trial(damped(stones(except: [6000]) + [hit(2, each(5749, 6250))]))
  expect outcome(tab) == "Not passed at 120: You missed 1 note. You struck 1 wrong key."
  expect counts(tab) == "15 / 0 / 0 / 1" and tally(tab) == "120 / 14 / 1 / 0"
  expect facts(tab) == "Wrong keys 1 Left ringing 0 Weakest pulse 3"
}

test "wrong keys before and after the right one leave its note on time" {
  tab = after_trial(damped(stones(except: [6000]) + [hit(4, 5980), hit(2, 6100), hit(2, 6200)]))
  expect outcome(tab) == "Not passed at 120: You struck 2 wrong keys."
  expect counts(tab) == "16 / 0 / 0 / 0" and facts(tab) == "Wrong keys 2 Left ringing 0"
  expect tally(tab) == "120 / 14 / 0 / 0"
}

const sevenths: List<Int> = [8000, 12_000, 16_000, 20_000]

test "a pulse that's always late is the weakest, and three quarters on time is a pass" {
  tab = after_trial(damped(stones(except: sevenths) + sevenths.map(due => hit(3, due + 200))))
  expect outcome(tab) == "Passed at 120" and counts(tab) == "12 / 0 / 4 / 0"
  expect counts(tab, heading: "7") == "0 / 0 / 4 / 0" and facts(tab).ends_with("Weakest pulse 7")
  expect tab.texts(css("td:nth-child(6).weakest")).size == 4 and tab.count(css(".weakest")) == 4
}

test "one fewer on time is too few" {
  moved = sevenths.map(due => hit(3, due + 200)) + [hit(2, 5800)]
  tab = after_trial(damped(stones(except: sevenths + [6000]) + moved))
  expect outcome(tab) == "Not passed at 120: Too few were on time: a pass needs 12 of 16."
  expect counts(tab) == "11 / 1 / 4 / 0"
}

test "a key that's left ringing is no pass" {
  tab = after_trial(damped(stones()).filter(touch => touch != stop(1, 6030)))
  expect outcome(tab) == "Not passed at 120: You left 1 key ringing."
  expect counts(tab) == "16 / 0 / 0 / 0" and facts(tab) == "Wrong keys 0 Left ringing 1"
}

test "at 300, a quarter of a pulse is 50 ms" {
  late_by = each(50, 51)
  tab = open_page()
  for label in ["Braid", "The high part"] { tab.click(label) }
  tab.type("Trial speed", "4")
  tab.click("Start a trial")
  due = due_in(trial_of(:braid, :high, 200))
  expect due[0].time == 2800
  play(tab, damped(due.map(it => hit(it.number, it.time + late_by))), end: 9100)
  expect heard_since_start()[..5]
    == ["1000 click", "1400 click", "1800 click", "2200 click", "2600 gong"]
  expect heard_since_start().last() == "9000 gong"
  if late_by == 50 {
    expect outcome(tab) == "Passed at 300" and counts(tab) == "20 / 0 / 0 / 0"
  } else {
    expect counts(tab) == "0 / 0 / 20 / 0" and facts(tab).ends_with("Weakest pulse 2")
  }
}

test "a pass at the top speed offers no faster one" {
  tab = open_page()
  tab.type("Trial speed", "8")
  tab.click("Start a trial")
  play(tab, damped(due_in(trial_of(:stones, :low, 80))), end: 4400)
  expect outcome(tab) == "Passed at 750" and offers(tab) == ["Another trial"]
}

test "the report outlasts a change of speed, and what it offers becomes the chosen speed" {
  (offer, speed, second_click) = each(("Another trial", 120, 2000), ("Try 150", 150, 1800))
  tab = after_trial(damped(stones()))
  tab.type("Trial speed", "5")
  expect outcome(tab) == "Passed at 120"
  tab.click(offer)
  wait(2s)
  expect heard_since_start() == ["1000 click", "{second_click} click"]
  expect tab.count(css(".report")) == 0 and tally(tab) == "{speed} / 0 / 0 / 0"
  expect tab.texts(css(".speed")) == ["{speed} pulses a minute"]
}

test "no key dismisses the report, and closing it starts the duet over" {
  tab = after_trial([])
  for letter in ["h", "a", "space", "enter"] { tab.press(letter) }
  tab.click("Strike key 1")
  expect tab.count(css(".report")) == 1 and tally(tab) == "120 / 0 / 8 / 0"
  if each(true, false) {
    tab.click("Close the report")
  } else {
    tab.press_in("Another trial", "escape")
  }

  expect tab.count(css(".report")) == 0 and tally(tab) == "– / 0 / 0 / 0"
  tab.press("h")
  wait(5s)
  expect heard().join(", ").ends_with("hush, gong, you 1, partner 4")
}

test "stopping just before the end leaves no gong and no report" {
  tab = open_trial()
  play(tab, damped(stones()), end: 20_500)
  tab.click("Stop")
  wait(5s)
  expect heard().last() == "hush" and heard().count(sound => sound == "gong") == 4
  expect tab.count(css(".report")) == 0
  tab.press("h")
  wait(5s)
  expect heard().join(", ").ends_with("hush, gong, you 1, partner 4")
}
