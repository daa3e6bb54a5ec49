import json
import test_tabs { css, open_tab, wait }
import ./listening { Ear, heard }
import ./looking { tab_with_a_best }
import ./speaker { Speaker }

with test_tabs, Speaker = Ear {}

test "choosing a figure in the middle of another starts it from the top" {
  tab = open_tab("/")
  tab.press("h")
  tab.click("Braid")
  wait(2s)
  expect heard() == ["gong", "you 1", "hush"]
  expect tab.texts(css(".chooser [aria-pressed=true] b")) == ["Braid"]
  expect tab.texts(css(".river .letter"))[..5] == ["J", "K", "J", "K", "J"]
}

test "with the high part, you come in on the second pulse and your partner plays low" {
  tab = open_tab("/")
  tab.click("The high part")
  expect tab.texts(css(".river .letter"))[..5] == ["L", "L", "K", "K", ";"]
  tab.press("l")
  wait(2s)
  expect heard() == ["hush", "you 4", "partner 2"]
}

test "you keep your part when you choose another figure" {
  tab = open_tab("/")
  tab.click("The high part")
  tab.click("Braid")
  expect tab.texts(css(".river .letter"))[..5] == ["K", "L", "L", "K", "L"]
}

test "a figure's sketch has a line for each part" {
  tab = open_tab("/")
  expect tab.attribute(css("li:first-child polyline.you"), "points")
    == "3.0,32 17.3,25 31.6,18 45.9,18"
  tab.click("The high part")
  expect tab.attribute(css("li:first-child polyline.partner"), "points")
    == "3.0,32 17.3,25 31.6,18 45.9,18"
}

test "a figure that can't be split is flagged, and nobody plays it" {
  tab = open_tab("/")
  expect tab.count(css(".flag")) == 1 and tab.count(css(".flawed")) == 0
  tab.click("The knot")
  expect tab.texts(css(".coach")) == [
    "This figure can't be split. Pulses 3, 4 and 5 are so full that one of you would strike three times in a row.",
  ]
  expect tab.count(css(".bead")) == 0 and tab.count(css(".unsplit")) == 10
  expect tab.count(css(".flawed")) == 3 and tab.count(css(".flawed[y='-115']")) == 1
  tab.press("j")
  wait(2s)
  expect heard() == ["hush", "you 2"]
}

test "the keyboard can find out what a best means" {
  tab = tab_with_a_best()
  tab.press_in("Stepping stones", "tab")
  wait(1s)
  expect tab.is_focused("Braid") and tab.has_text(css("body"), "fastest clean round without help")
}

test "every tooltip on the page is on a control that Tab reaches" {
  tab = tab_with_a_best()
  tab.click("One pulse more")
  expect tab.count(css("[data-tip]")) >= 3
  expect tab.texts(css("[data-tip]:is(:not(button, input), [tabindex='-1'])")) == []
}

// A line through just one point draws nothing.
const drawn = ":is(circle, polyline[points*=' '])"

test "the sketch of a figure with one stroke each has a mark in each color" {
  tab = open_tab("/?figure=1-0-0-0-0-0-0-0")
  tab.click("Key 3 on pulse 2")
  for (player, height) in [("you", "32"), ("partner", "18")] {
    mark = css("[aria-label='Your figure 1'] .{player}{drawn}")
    expect tab.count(mark) == 1 and tab.attribute(mark, "cy") == height
  }
}

test "in every short figure, a sketch marks just the parts that play, and no dot hides another" {
  set_time_limit(2m)
  words: List<Text> = ["0", "1", "5"]
  notations =
    List.filled_by(80, at => [1, 3, 9, 27].map(unit => words[(at + 1) / unit % 3]).join("-"))
  tab = open_tab("/")
  tab.store(:local, "bronze-pairs-shelf", "\{\"notations\":{json.encode(notations)}}")
  for at, notation in notations {
    split = splitter.split(figure.written(notation)) else continue
    var dots = List<(Text?, Text?)>()
    for (part, player) in [(Part.low, "you"), (Part.high, "partner")] {
      mark = "[aria-label='Your figure {at + 1}'] .{player}{drawn}"
      plays = split.pulses.any(strokes => strokes.key_of(part) is not none)
      expect (notation, tab.count(css(mark))) == (notation, if plays { 1 } else { 0 })
      if tab.count(css("{mark}[r]")) > 0 {
        dots.push((tab.attribute(css(mark), "cx"), tab.attribute(css(mark), "cy")))
      }
    }

    expect Set.of(dots).size == dots.size
  }
}
