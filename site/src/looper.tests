// Loops on the page. Times are in milliseconds from your first stroke, or from Start a trial.
import test_tabs { BrowserTab, css, open_tab, wait }
import ./library { Preset }
import ./listening { Ear, heard, heard_figure, heard_since_start }
import ./looking { counts, lit, open_page, tally }
import ./speaker { Speaker }
import ./touches { Touch, damped, due_in, hit, play, play_stones, trial_of }

with test_tabs, Speaker = Ear {}

fn ask(tab: BrowserTab, first: Int, last: Int) {
  tab.type("First pulse", "{first}")
  tab.type("Last pulse", "{last}")
}

fn choose(tab: BrowserTab, first: Int, last: Int) {
  ask(tab, first, last)
  tab.click("Loop")
}

// Your part is . 3 5 . . 5 and your partner's is 2 3 . 3 2 .
fn river_loop() -> BrowserTab {
  tab = open_page()
  for label in ["Long river", "The high part"] { tab.click(label) }
  choose(tab, 7, 12)
  tab
}

// Your part is 1 . 2 . 3 . and your partner's is . 4 . 4 3 .
fn stones_loop() -> BrowserTab {
  tab = open_page()
  choose(tab, 1, 6)
  tab
}

// Your strokes in `river_loop`, at 120.
fn river_strokes(from: Int, rounds: Int, fives_late_by: Int = 0) -> List<Touch> {
  damped(List.filled_by(rounds, round => from + 3000 * round).flat_map(top => {
    [hit(3, top), hit(5, top + 500 + fives_late_by), hit(5, top + 2000)]
  }))
}

fn looped_pulses(tab: BrowserTab) -> Text {
  // The stage has a sign just when the grid has a loop.
  numbers = tab.texts(css(".looped small"))
  expect tab.texts(css(".loop-sign"))
    == if numbers is [first, ..] { ["Loop {first} to {numbers[numbers.size - 1]}"] } else { [] }
  numbers.join(" ")
}

fn why_refused(tab: BrowserTab) -> List<Text> { tab.texts(css(".no-loop")) }

test "Listen goes round the loop, and the grid shows the whole figure with just the loop playing" {
  tab = river_loop()
  tab.click("Listen")
  tab.type("Listening speed", "0")
  var playing = Set<Text>()
  for _ in 0..62 {
    wait(100ms)
    for number in tab.texts(css(".playing small")) { playing.add(number) }
  }

  expect heard_figure(500) == "2-3-5-3-2-5-2-3-5-3-2-5"
  expect heard_since_start()
      .filter(sound => sound.ends_with(" 3") and not sound.contains("stop"))[..3]
    == ["1000 you 3", "1000 partner 3", "2000 partner 3"]
  expect heard_since_start().filter(sound => sound.ends_with("gong")) == ["500 gong", "3500 gong"]
  expect tab.count(css(".cell")) == 5 * 16 and looped_pulses(tab) == "7 8 9 10 11 12"
  expect playing == Set.of(looped_pulses(tab).split(' ').list().map(number => "{number}"))
}

test "the river shows the loop over and over, and the grid keeps each note with its player" {
  tab = river_loop()
  expect tab.texts(css(".river .letter"))[..6] == ["K", ";", ";", "K", ";", ";"]
  expect tab.count(css("line.gong")) == 3
  for y in [0, -276, -552] { expect tab.count(css("line.gong[y1='{y}']")) == 1 }
  expect tab.count(css("#cell-2-4.dot-you, #cell-6-2.dot-partner, #cell-7-3.dot-shared")) == 3
  tab.press("k")
  wait(2s)
  expect tab.texts(css(".playing small")) == ["9"]
}

test "the duet goes round the loop, sets no best, and starts over on the loop" {
  tab = river_loop()
  expect lit(tab) == ["3"]
  play(tab, river_strokes(from: 0, rounds: 3), end: 8100)
  expect tally(tab) == "120 / 9 / 0 / 0" and lit(tab) == ["3"]
  expect tab.has_text(css(".coach"), "clean round") and tab.count(css(".best")) == 0
  tab.click("Start over")
  expect tally(tab) == "– / 0 / 0 / 0"
    and lit(tab) == ["3"]
    and looped_pulses(tab) == "7 8 9 10 11 12"
}

test "a trial of a loop can be passed but isn't kept, and the next is of the same loop" {
  tab = river_loop()
  tab.click("Start a trial")
  play(tab, river_strokes(from: 5500, rounds: 4), end: 17_100)
  expect heard_since_start().filter(sound => sound.ends_with("gong"))
    == ["5000 gong", "8000 gong", "11000 gong", "14000 gong", "17000 gong"]
  expect counts(tab) == "12 / 0 / 0 / 0" and tab.texts(css("#outcome")) == ["Passed at 120"]
  expect tab.texts(css(".unkept")) == ["That was a loop, so the list doesn't keep this pass."]
  expect tab.count(css(".pass")) == 0 and tab.stored(:local, "bronze-pairs-passes") is none

  tab.click("Another trial")
  play(tab, river_strokes(from: 5500, rounds: 4, fives_late_by: 200), end: 17_100)
  expect counts(tab) == "8 / 0 / 4 / 0" and tab.texts(css("#outcome")) == ["Not passed at 120"]
  expect tab.texts(css(".report th")) == ["Pulse", "All", "8", "9", "12"]
  expect tab.texts(css(".facts div:last-child :is(dt, dd)")) == ["Weakest pulse", "9"]
}

test "a helped pass of a loop says only that it was a loop" {
  tab = open_page()
  tab.click("Stop my keys for me")
  choose(tab, 3, 6)
  tab.click("Start a trial")
  play(tab, List.filled_by(8, at => hit(2 + at % 2, 5000 + 1000 * at)), end: 13_100)
  expect tab.texts(css("#outcome")) == ["Passed at 120"] and counts(tab) == "8 / 0 / 0 / 0"
  for heading in ["3", "5"] { expect counts(tab, heading) == "4 / 0 / 0 / 0" }
  expect tab.texts(css(".facts dt")) == ["Wrong keys", "Left ringing"]
  expect tab.texts(css(".report p")) == ["That was a loop, so the list doesn't keep this pass."]
  expect tab.count(css(".pass")) == 0
}

test "a loop that has just a preset's notes sets no best and no pass" {
  tab = open_page("/?figure=2-{Preset.stones.notation}-0")
  choose(tab, 2, 9)
  play_stones(tab, strokes: 6, apart: 1s)
  expect tab.has_text(css(".coach"), "clean round")
  tab.click("Start a trial")
  play(tab, damped(due_in(trial_of(:stones, :low, 500))), end: 21_100)
  expect tab.texts(css("#outcome")) == ["Passed at 120"] and tab.count(css(".best, .pass")) == 0
}

test "clearing a loop starts over on the whole figure, and the loop has changed nothing" {
  tab = open_page()
  tab.store(:local, "bronze-pairs-shelf", `{"notations":["1-2-3-4"]}`)
  address = tab.address()
  choose(tab, 1, 6)
  expect tab.count(css("#cell-4-3.dot-shared")) == 1 and tab.address() == address
  play(tab, damped(List.filled_by(6, at => hit(at % 3 + 1, 1000 * at))), end: 5100)
  expect tally(tab) == "120 / 6 / 0 / 0"
  tab.click("Clear the loop 1 to 6")
  expect tally(tab) == "– / 0 / 0 / 0"
    and looped_pulses(tab) == ""
    and tab.value("Last pulse") == "8"
  play_stones(tab, strokes: 3, apart: 1s)
  expect lit(tab) == ["3"] and tab.address() == address
  expect tab.stored(:local, "bronze-pairs-shelf") == `{"notations":["1-2-3-4"]}`
}

test "clearing a loop during a trial gives no closing gong and no report" {
  tab = stones_loop()
  tab.click("Start a trial")
  wait(16_500ms)
  tab.click("Clear the loop 1 to 6")
  wait(10s)
  expect heard().last() == "hush" and heard().count(sound => sound == "gong") == 4
  expect tab.count(css(".report")) == 0
}

test "the keyboard alone can choose a loop and clear it" {
  tab = open_page()
  tab.press_in("Key 1 on pulse 1", "tab")
  for key in ["down", "tab", "up", "up", "tab", "enter"] { tab.press(key) }
  expect looped_pulses(tab) == "2 3 4 5 6"
  tab.press_in("Listen", "tab")
  for key in ["enter", "h"] { tab.press(key) }
  expect looped_pulses(tab) == "" and heard().join(", ").ends_with("hush, gong, you 1")
}

test "the page says why you can't have a loop" {
  (path, first, last, why) = each(
    (Preset.river.notation, 9, 11, "A loop needs at least 4 pulses."),
    (
      Preset.river.notation,
      15,
      2,
      "A loop can't run past the figure's end. Choose a last pulse after the first.",
    ),
    ("1-0-0-0-0-5-0-0", 3, 8, "A loop needs a stroke of yours, and those pulses have none."),
    (
      Preset.river.notation,
      8,
      11,
      "You would strike three times in a row, on pulses 10, 11 and 8. Move one end.",
    ),
    (
      Preset.stones.notation,
      4,
      7,
      "Your partner would strike three times in a row, on pulses 7, 4 and 5. Move one end.",
    ),
  )
  tab = open_page("/?figure={path}")
  expect why_refused(tab) == [] and tab.is_enabled("Loop")
  ask(tab, first, last)
  expect why_refused(tab) == [why] and tab.is_disabled("Loop") and looped_pulses(tab) == ""
}

test "a flagged figure has no loop" {
  tab = stones_loop()
  tab.click("The knot")
  expect why_refused(tab) == ["A figure that can't be split has no loop."]
    and looped_pulses(tab) == ""
  expect ["First pulse", "Last pulse", "Loop"].all(control => tab.is_disabled(control))
}

test "a refused loop leaves your loop and your trial alone, and an allowed one abandons the trial" {
  tab = stones_loop()
  tab.click("Start a trial")
  ask(tab, 5, 6)
  wait(6s)
  expect looped_pulses(tab) == "1 2 3 4 5 6" and tab.has_text(css(".coach"), "Round 1 of 4.")
  choose(tab, 3, 6)
  wait(20s)
  expect looped_pulses(tab) == "3 4 5 6"
    and heard().last() == "hush"
    and tab.count(css(".report")) == 0
  expect tally(tab) == "– / 0 / 0 / 0" and lit(tab) == ["2"]
}

test "the whole figure is no loop, so its pass is kept" {
  tab = if each(true, false) { stones_loop() } else { open_page() }
  choose(tab, 1, 8)
  expect looped_pulses(tab) == "" and tab.texts(css(".extent")) == ["The whole figure"]
  tab.click("Start a trial")
  play(tab, damped(due_in(trial_of(:stones, :low, 500))), end: 21_100)
  expect tab.texts(css(".pass")) == ["passed 120"]
}

test "the help, the shimmer and everything else that starts over keep the loop" {
  tab = stones_loop()
  for label in ["Stop my keys for me", "The low part", "Listen", "Stop", "Start a trial", "Stop"] {
    tab.click(label)
  }

  tab.type("Shimmer rate", "35")
  tab.click("Listen")
  tab.press("h")
  tab.click("Start a trial")
  tab.type("Trial speed", "8")
  tab.click("Start a trial")
  tab.hide()
  wait(2s)
  tab.show()
  wait(200ms)
  expect tab.has_text(css(".coach"), "held up")
  tab.click("Start a trial")
  wait(4s)
  tab.click("Close the report")
  tab.click("Copy a link to this figure")
  expect looped_pulses(tab) == "1 2 3 4 5 6" and tab.texts(css(".extent")) == ["Pulses 1 to 6"]
  expect tab.address() == "/?figure={Preset.stones.notation}"
}

test "the other part, opening or changing a figure, and reloading each clear the loop" {
  tab = stones_loop()
  step = each("The high part", "Braid", "Stepping stones", "Key 5 on pulse 8", "One pulse more", "")
  if step == "" { tab.reload() } else { tab.click(step) }
  expect looped_pulses(tab) == "" and tab.texts(css(".extent")) == ["The whole figure"]
  expect tab.value("First pulse") == "1"
  expect tab.value("Last pulse") == if step == "One pulse more" { "9" } else { "8" }
}

test "a pulse that you've asked for doesn't outlast its figure" {
  tab = open_page("/?figure={Preset.river.notation}")
  ask(tab, 11, 16)
  tab.click("Braid")
  expect (tab.value("First pulse"), tab.value("Last pulse")) == ("1", "8")
    and why_refused(tab) == []
}

test "Listen plays on as you choose a loop, and doesn't disturb your choosing" {
  tab = open_page()
  tab.click("Listen")
  ask(tab, 3, 6)
  wait(1s)
  tab.click("Loop")
  wait(1s)
  expect heard_since_start().filter(sound => sound.contains("gong") or sound.contains("you"))[..6]
    == ["150 gong", "150 you 2", "450 you stop 2", "450 you 3", "750 gong", "750 you stop 3"]
}

test "the keys still play while a pulse's menu has the focus" {
  tab = open_page()
  tab.press_in("First pulse", "h")
  expect heard() == ["gong", "you 1"]
}
