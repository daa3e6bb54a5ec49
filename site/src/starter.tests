// Starting a trial, and giving one up. Times are in milliseconds from pressing Start a trial.
import test_tabs { BrowserTab, becomes_true, css, open_blank_tab, open_tab, wait }
import ./listening { Ear, heard, heard_since_start }
import ./looking { coach_says, lit, open_trial, tally }
import ./speaker { Speaker }
import ./touches { damped, due_in, play, play_stones, trial_of }

with test_tabs, Speaker = Ear {}

fn partners_strokes() -> List<Text> {
  heard_since_start().filter(sound => sound.contains("partner") and not sound.contains("stop"))
}

test "your partner counts you in and plays the same, whether you play or not" {
  plays = each(true, false)
  tab = open_trial()
  play(tab, if plays { damped(due_in(trial_of(:stones, :low, 500))) } else { [] }, end: 23_000)
  expect heard_since_start().filter(sound => sound.ends_with("click") or sound.ends_with("gong"))
    == [
      "1000 click", "2000 click", "3000 click", "4000 click",
      "5000 gong", "9000 gong", "13000 gong", "17000 gong", "21000 gong",
    ]
  round = [(5500, 4), (6500, 4), (7000, 3), (8000, 3), (8500, 5)]
  expect partners_strokes() == [0, 4000, 8000, 12_000].flat_map(
    later => round.map(((time, key)) => "{time + later} partner {key}")
  )
  expect tally(tab) == if plays { "120 / 16 / 0 / 0" } else { "120 / 0 / 8 / 0" }
}

test "the clicks are seen, and then the rounds" {
  tab = open_trial()
  wait(500ms)
  for clicks in 0..=4 {
    expect tab.count(css(".clicked")) == clicks and tab.has_text(css(".coach"), "Get ready.")
    wait(1s)
  }

  for round in 1..=4 {
    expect tab.texts(css(".coach b")) == ["Round {round} of 4."]
    wait(4s)
  }
}

test "the lit key moves on as its note is missed" {
  tab = open_trial()
  expect lit(tab) == ["1"]
  wait(5240ms)
  tab.set_frame_rate(1000)
  wait(9ms)
  expect lit(tab) == ["1"]
  wait(1ms)
  tab.press("g")
  expect lit(tab) == ["2"]
}

test "a trial's speed starts at 120, is remembered, and has nothing to do with Listen's" {
  tab = open_tab("/")
  tab.click("Listen")
  var speeds = tab.texts(css(".speed"))
  for step in 1..9 {
    tab.type("Trial speed", "{step}")
    speeds += tab.texts(css(".speed"))
  }

  expect speeds
    == [120, 150, 200, 240, 300, 400, 500, 600, 750].map(speed => "{speed} pulses a minute")
  expect tally(tab) == "400" and heard().count(sound => sound == "hush") == 1
  tab.type("Listening speed", "1")
  tab.reload()
  tab.click("Start a trial")
  expect tab.value("Trial speed") == "8" and tally(tab) == "750 / 0 / 0 / 0"
}

test "a saved speed that isn't one of the nine is ignored" {
  tab = open_blank_tab()
  tab.store(:local, "bronze-pairs-trial", `{"pace":333}`)
  tab.visit("/")
  expect tab.texts(css(".speed")) == ["120 pulses a minute"]
}

test "a trial runs at the chosen speed even if that can't be saved" {
  tab = open_tab("/")
  tab.set_storage_full(true)
  tab.type("Trial speed", "4")
  tab.click("Start a trial")
  wait(1500ms)
  expect heard_since_start() == ["1000 click", "1400 click"]
}

test "a trial takes over from a duet or from Listen, with a fresh tally" {
  tab = open_tab("/")
  if each(true, false) { tab.click("Listen") } else { play_stones(tab, strokes: 3, apart: 600ms) }
  tab.click("Start a trial")
  wait(2s)
  expect tally(tab) == "120 / 0 / 0 / 0" and heard_since_start() == ["1000 click", "2000 click"]
}

test "there's no trial of a flagged figure or an empty one, but one stroke is enough" {
  tab = open_tab("/?figure=1-0-0-0")
  expect tab.is_enabled("Start a trial")
  tab.click(each("The knot", "New figure"))
  expect tab.is_disabled("Start a trial")
}

test "each way of giving up ends the trial" {
  tab = open_trial()
  wait(5s)
  match each(0..10) {
    0 => tab.type("Trial speed", "1")
    1 => tab.store(:local, "bronze-pairs-trial", `{"pace":400}`)
    2 => tab.store(:local, "bronze-pairs-settings", `{"is_helped":true}`)
    3 => tab.click("Stop")
    4 => tab.click("Start over")
    5 => tab.click("Stop my keys for me")
    6 => tab.click("Braid")
    7 => tab.click("The high part")
    8 => tab.click("One pulse more")
    else => {
      tab.click("Listen")
      wait(200ms)
      expect tally(tab) == "400" and heard().last() == "you 1"
      tab.click("Stop")
    }
  }

  wait(20s)
  expect heard().last() == "hush" and tally(tab) == "– / 0 / 0 / 0"
  expect tab.has_text(css(".coach"), "to begin")
}

test "a new shimmer leaves the trial running, and sounds no sample note" {
  tab = open_trial()
  tab.type("Shimmer rate", "35")
  wait(2s)
  expect heard() == ["hush", "click", "click"]
}

const held_up = "The trial was abandoned. The page was held up, so your partner lost the pace."

test "a hold-up abandons the trial, and the page says why even as you play on" {
  tab = open_trial()
  wait(10_100ms)
  tab.hide()
  wait(600ms)
  tab.show()
  if each(true, false) { wait(200ms) }
  tab.press("h")
  since_trial = heard_since_start(earlier_by: 1)
  expect since_trial.filter(sound => sound.contains("partner")).last() == "9500 partner 4"
  expect heard().join(", ").ends_with("hush, gong, you 1")
  wait(5s)
  expect coach_says(tab) == held_up
  wait(5s)
  tab.press("j")
  expect tab.has_text(css(".coach"), "Strike the lit key")
}

test "the reason for a hold-up stays until you go on" {
  tab = open_trial()
  tab.hide()
  wait(1m)
  tab.show()
  wait(1m)
  expect coach_says(tab) == held_up and heard() == ["hush", "hush"]
  tab.click("Start a trial")
  expect tab.has_text(css(".coach"), "Get ready.")
}

// The notice has just appeared.
fn held_up_tab() -> BrowserTab {
  tab = open_trial()
  tab.hide()
  wait(2s)
  tab.show()
  expect becomes_true(200ms, () => coach_says(tab) == held_up)
  tab
}

test "once you've played on, the reason for a hold-up goes by itself after ten seconds" {
  tab = held_up_tab()
  wait(1s)
  tab.press("h")
  wait(8s)
  expect coach_says(tab) == held_up
  wait(2s)
  expect coach_says(tab) == "Strike the lit key, and stop the one before it."
}

// A hand that only stops a key hasn't played on.
test "whatever you press and when, the reason shows just until ten seconds and a stroke have passed" {
  set_time_limit(2m)
  (letters, pressed_at) = (each("h", "ha", "k", "kd", "a"), each(0, 3, 9, 14))
  tab = held_up_tab()
  wait(500ms)
  for second in 0..=30 {
    if second == pressed_at {
      for letter in letters.chars { tab.press("{letter}") }
    }

    has_struck = second >= pressed_at and letters != "a"
    is_shown = coach_says(tab) == held_up
    expect (second, is_shown) == (second, second < 10 or not has_struck)
    wait(1s)
  }
}
