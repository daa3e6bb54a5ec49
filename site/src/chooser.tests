import json
import test_tabs { BrowserTab, css, open_blank_tab, open_tab, wait }
import ./follower { Pace }
import ./listening { Ear, heard, play_stones }
import ./looking { open_page }
import ./speaker { Speaker }
import ./speeds
import ./touches { damped, due_in, play, trial_of }

with test_tabs, Speaker = Ear {}

test "choosing a figure in the middle of another starts it from the top" {
  tab = open_tab("/")
  tab.press("h")
  tab.click("Braid")
  wait(2s)
  expect heard() == ["gong", "you 1", "hush"]
  expect tab.texts(css(".chooser [aria-pressed=true] b")) == ["Braid"]
  expect tab.texts(css(".river .letter"))[..5] == ["J", "K", "J", "K", "J"]
}

test "with the high part, you come in on the second pulse and your partner plays low" {
  tab = open_tab("/")
  tab.click("The high part")
  expect tab.texts(css(".river .letter"))[..5] == ["L", "L", "K", "K", ";"]
  tab.press("l")
  wait(2s)
  expect heard() == ["hush", "you 4", "partner 2"]
}

test "you keep your part when you choose another figure" {
  tab = open_tab("/")
  tab.click("The high part")
  tab.click("Braid")
  expect tab.texts(css(".river .letter"))[..5] == ["K", "L", "L", "K", "L"]
}

test "a figure's sketch has a line for each part" {
  tab = open_tab("/")
  expect tab.attribute(css("li:first-child polyline.you"), "points")
    == "3.0,32 17.3,25 31.6,18 45.9,18"
  tab.click("The high part")
  expect tab.attribute(css("li:first-child polyline.partner"), "points")
    == "3.0,32 17.3,25 31.6,18 45.9,18"
}

test "a figure that can't be split is flagged, and nobody plays it" {
  tab = open_tab("/")
  expect tab.count(css(".flag")) == 1 and tab.count(css(".flawed")) == 0
  tab.click("The knot")
  expect tab.texts(css(".coach")) == [
    "This figure can't be split. Pulses 3, 4 and 5 are so full that one of you would strike three times in a row.",
  ]
  expect tab.count(css(".bead")) == 0 and tab.count(css(".unsplit")) == 10
  expect tab.count(css(".flawed")) == 3 and tab.count(css(".flawed[y='-115']")) == 1
  tab.press("j")
  wait(2s)
  expect heard() == ["hush", "you 2"]
}

test "a figure keeps your fastest clean round" {
  tab = open_page()
  play_stones(tab, strokes: 4, apart: 600ms)
  expect tab.count(css(".record")) == 0
  for apart in [800ms, 500ms, 1s] {
    tab.click("Start over")
    play_stones(tab, strokes: 5, apart: apart)
  }

  tab.reload()
  expect tab.texts(css(".record")) == ["best 240"]
  expect tab.count(css("li:first-child .record")) == 1
}

test "a better record from another tab stands, even before this tab has heard of it" {
  tab = open_page()
  tab.store(:local, "bronze-pairs-records", `{"speeds":{"stones":300,"braid":90}}`, is_heard: false)
  expect tab.count(css(".record")) == 0
  play_stones(tab, strokes: 5, apart: 600ms)
  tab.reload()
  expect tab.texts(css(".record")) == ["best 300", "best 90"]
}

test "listening, being helped and not damping set no record" {
  tab = open_page()
  tab.click("Listen")
  wait(5s)
  for letter in ["h", "j", "k", "k", "h", "j"] {
    tab.press(letter)
    wait(600ms)
  }

  tab.click("Stop my keys for me")
  play_stones(tab, strokes: 6, apart: 600ms)
  expect tab.has_text(css(".coach"), "clean round") and tab.count(css(".record")) == 0
}

fn tab_with_a_record() -> BrowserTab {
  tab = open_tab("/")
  tab.store(:local, "bronze-pairs-records", `{"speeds":{"braid":240}}`)
  tab
}

test "the keyboard can find out what a record means" {
  tab = tab_with_a_record()
  tab.press_in("Stepping stones", "tab")
  wait(1s)
  expect tab.is_focused("Braid") and tab.has_text(css("body"), "fastest clean round without help")
}

test "every tooltip on the page is on a control that Tab reaches" {
  tab = tab_with_a_record()
  tab.click("One pulse more")
  expect tab.count(css("[data-tip]")) >= 3
  expect tab.texts(css("[data-tip]:is(:not(button, input), [tabindex='-1'])")) == []
}

fn passes(tab: BrowserTab) -> List<Text> { tab.texts(css(".pass")) }

// Strikes each note as it's due, until `short_by` ms before the closing gong.
fn play_trial(
  tab: BrowserTab,
  preset: Preset,
  part: Part,
  pace: Pace,
  damps: Bool = true,
  short_by: Int = -100,
) {
  tab.set_frame_rate(10)
  tab.type("Trial speed", "{speeds.paces.find(pace) else panic("that isn't one of the nine")}")
  tab.click("Start a trial")
  due = due_in(trial_of(preset, part, pace))
  play(
    tab,
    if damps { damped(due) } else { due },
    end: 1000 + (8 + 4 * preset.figure().size()) * pace - short_by,
  )
}

test "a pass is remembered for its own part, and isn't a best" {
  tab = open_tab("/")
  play_trial(tab, :stones, :low, 500)
  tab.reload()
  expect passes(tab) == ["passed 120"] and tab.count(css("li:first-child .pass")) == 1
  expect tab.count(css(".record")) == 0 and tab.stored(:local, "bronze-pairs-records") is none
  tab.click("The high part")
  expect passes(tab) == []
}

test "a faster pass replaces a slower one, but never the other way round" {
  tab = tab_with_a_record()
  for label in ["Braid", "The high part"] { tab.click(label) }
  for (pace, fastest) in [(Pace(250), 240), (Pace(200), 300), (Pace(500), 300)] {
    play_trial(tab, :braid, :high, pace)
    expect tab.has_text(css("#outcome"), "Passed") and passes(tab) == ["passed {fastest}"]
  }

  expect tab.texts(css(".record")) == ["best 240"]
  expect tab.attribute("Braid", "data-tip")
    == "Your fastest clean round without help: 240 pulses a minute. "
      + "Your fastest trial passed without help, in the high part: 300 pulses a minute"
}

test "a pass with help isn't remembered" {
  tab = open_tab("/")
  tab.click("Stop my keys for me")
  play_trial(tab, :stones, :low, 500, damps: false)
  expect tab.texts(css("#outcome")) == ["Passed at 120"] and tab.count(css(".unkept")) == 1
  tab.click("Stop my keys for me")
  expect passes(tab) == [] and tab.count(css(".report")) == 0
}

test "nor is a trial that fails, is stopped, is held up or is of your own figure" {
  tab = open_tab("/")
  match each(0..4) {
    0 => play_trial(tab, :stones, :low, 500, damps: false)
    1 => {
      play_trial(tab, :stones, :low, 500, short_by: 500)
      tab.click("Stop")
    }
    2 => {
      play_trial(tab, :stones, :low, 500, short_by: 500)
      tab.hide()
      wait(1s)
      tab.show()
    }
    else => {
      tab.click("Key 5 on pulse 6")
      tab.click("Key 4 on pulse 4")
      play_trial(tab, :stones, :low, 500)
      expect tab.texts(css("#outcome")) == ["Passed at 120"]
    }
  }

  wait(2s)
  expect passes(tab) == [] and tab.stored(:local, "bronze-pairs-passes") is none
}

test "a pass loses nothing that's saved, even by a tab that this one hasn't heard from" {
  tab = open_blank_tab()
  older = [
    ("bronze-pairs-settings", `{"shimmer":35,"is_helped":false}`),
    ("bronze-pairs-records", `{"speeds":{"stones":90}}`),
    ("bronze-pairs-shelf", `{"notations":["1-2-3-4"]}`),
  ]
  for (key, text) in older { tab.store(:local, key, text) }
  tab.visit("/")
  tab.store(
    :local,
    "bronze-pairs-passes",
    `{"low":{"stones":400,"rain":150},"high":{"braid":200}}`,
    is_heard: false,
  )
  play_trial(tab, :stones, :low, 200)
  tab.reload()
  expect passes(tab) == ["passed 400", "passed 150"]
  tab.click("The high part")
  expect passes(tab) == ["passed 200"]
  for (key, text) in older { expect tab.stored(:local, key) == text }
}

// A line through just one point draws nothing.
const drawn = ":is(circle, polyline[points*=' '])"

test "the sketch of a figure with one stroke each has a mark in each color" {
  tab = open_tab("/?figure=1-0-0-0-0-0-0-0")
  tab.click("Key 3 on pulse 2")
  for (player, height) in [("you", "32"), ("partner", "18")] {
    mark = css("[aria-label='Your figure 1'] .{player}{drawn}")
    expect tab.count(mark) == 1 and tab.attribute(mark, "cy") == height
  }
}

test "in every short figure, a sketch marks just the parts that play, and no dot hides another" {
  set_time_limit(2m)
  words: List<Text> = ["0", "1", "5"]
  notations =
    List.filled_by(80, at => [1, 3, 9, 27].map(unit => words[(at + 1) / unit % 3]).join("-"))
  tab = open_tab("/")
  tab.store(:local, "bronze-pairs-shelf", "\{\"notations\":{json.encode(notations)}}")
  for at, notation in notations {
    split = splitter.split(figure.written(notation)) else continue
    var dots = List<(Text?, Text?)>()
    for (part, player) in [(Part.low, "you"), (Part.high, "partner")] {
      mark = "[aria-label='Your figure {at + 1}'] .{player}{drawn}"
      plays = split.pulses.any(strokes => strokes.key_of(part) is not none)
      expect (notation, tab.count(css(mark))) == (notation, if plays { 1 } else { 0 })
      if tab.count(css("{mark}[r]")) > 0 {
        dots.push((tab.attribute(css(mark), "cx"), tab.attribute(css(mark), "cy")))
      }
    }

    expect Set.of(dots).size == dots.size
  }
}
