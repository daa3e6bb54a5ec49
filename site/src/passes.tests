// Your fastest passes, as the page keeps them and lists them.
import test_tabs { BrowserTab, css, open_blank_tab, open_tab, wait }
import ./follower { Pace }
import ./listening { Ear }
import ./looking { tab_with_a_best }
import ./speaker { Speaker }
import ./speeds { step_of }
import ./touches { damped, due_in, play, trial_of }

with test_tabs, Speaker = Ear {}

fn passes(tab: BrowserTab) -> List<Text> { tab.texts(css(".pass")) }

// Strikes each note as it's due, until `short_by` ms before the closing gong.
fn play_trial(
  tab: BrowserTab,
  preset: Preset,
  part: Part,
  pace: Pace,
  damps: Bool = true,
  short_by: Int = -100,
) {
  tab.set_frame_rate(10)
  tab.type("Trial speed", "{step_of(pace)}")
  tab.click("Start a trial")
  due = due_in(trial_of(preset, part, pace))
  play(
    tab,
    if damps { damped(due) } else { due },
    end: 1000 + (8 + 4 * preset.figure().size()) * pace - short_by,
  )
}

test "a pass is remembered for its own part, and isn't a best" {
  tab = open_tab("/")
  play_trial(tab, :stones, :low, 500)
  tab.reload()
  expect passes(tab) == ["passed 120"] and tab.count(css("li:first-child .pass")) == 1
  expect tab.count(css(".best")) == 0 and tab.stored(:local, "bronze-pairs-records") is none
  tab.click("The high part")
  expect passes(tab) == []
}

test "a faster pass replaces a slower one, but never the other way round" {
  tab = tab_with_a_best()
  for label in ["Braid", "The high part"] { tab.click(label) }
  for (pace, fastest) in [(Pace(250), 240), (Pace(200), 300), (Pace(500), 300)] {
    play_trial(tab, :braid, :high, pace)
    expect tab.has_text(css("#outcome"), "Passed") and passes(tab) == ["passed {fastest}"]
  }

  expect tab.texts(css(".best")) == ["best 240"]
  expect tab.attribute("Braid", "data-tip")
    == "Your fastest clean round without help: 240 pulses a minute. "
      + "Your fastest trial passed without help, in the high part: 300 pulses a minute"
}

test "a pass with help isn't remembered" {
  tab = open_tab("/")
  tab.click("Stop my keys for me")
  play_trial(tab, :stones, :low, 500, damps: false)
  expect tab.texts(css("#outcome")) == ["Passed at 120"] and tab.count(css(".unkept")) == 1
  tab.click("Stop my keys for me")
  expect passes(tab) == [] and tab.count(css(".report")) == 0
}

test "nor is a trial that fails, is stopped, is held up or is of your own figure" {
  tab = open_tab("/")
  match each(0..4) {
    0 => play_trial(tab, :stones, :low, 500, damps: false)
    1 => {
      play_trial(tab, :stones, :low, 500, short_by: 500)
      tab.click("Stop")
    }
    2 => {
      play_trial(tab, :stones, :low, 500, short_by: 500)
      tab.hide()
      wait(1s)
      tab.show()
    }
    else => {
      tab.click("Key 5 on pulse 6")
      tab.click("Key 4 on pulse 4")
      play_trial(tab, :stones, :low, 500)
      expect tab.texts(css("#outcome")) == ["Passed at 120"]
    }
  }

  wait(2s)
  expect passes(tab) == [] and tab.stored(:local, "bronze-pairs-passes") is none
}

test "a pass loses nothing that's saved, even by a tab that this one hasn't heard from" {
  tab = open_blank_tab()
  older = [
    ("bronze-pairs-settings", `{"shimmer":35,"is_helped":false}`),
    ("bronze-pairs-records", `{"speeds":{"stones":90}}`),
    ("bronze-pairs-shelf", `{"notations":["1-2-3-4"]}`),
  ]
  for (key, text) in older { tab.store(:local, key, text) }
  tab.visit("/")
  tab.store(
    :local,
    "bronze-pairs-passes",
    `{"low":{"stones":400,"rain":150},"high":{"braid":200}}`,
    is_heard: false,
  )
  play_trial(tab, :stones, :low, 200)
  tab.reload()
  expect passes(tab) == ["passed 400", "passed 150"]
  tab.click("The high part")
  expect passes(tab) == ["passed 200"]
  for (key, text) in older { expect tab.stored(:local, key) == text }
}
