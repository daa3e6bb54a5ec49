import test_tabs { BrowserTab, css, open_tab, wait }
import ./listening { Ear }
import ./speaker { Speaker }

with test_tabs, Speaker = Ear {}

// The keys of the cells that have one of these classes, in the figure's notation.
fn notes_in(tab: BrowserTab, classes: Str) -> Text {
  List
    .filled_by(tab.count(css(".cell")) / 5, pulse => {
      found = keys.filter(key => tab.count(css("#cell-{pulse}-{key}:is({classes})")) > 0)
      if found.is_empty() { "0" } else { found.map(key => "{key}").join("") }
    })
    .join("-")
}

test "the grid shows who plays each note, whichever part is yours" {
  tab = open_tab("/")
  expect notes_in(tab, "[aria-pressed=true]") == "1-4-2-4-3-0-3-5"
  expect notes_in(tab, ".dot-you") == "1-0-2-0-0-0-0-0"
  expect notes_in(tab, ".dot-partner") == "0-4-0-4-0-0-0-5"
  expect notes_in(tab, ".dot-shared") == "0-0-0-0-3-0-3-0"
  tab.click("The high part")
  expect notes_in(tab, ".dot-you") == "0-4-0-4-0-0-0-5"
}

test "the knot can be untied, and tied again" {
  tab = open_tab("/")
  tab.click("The knot")
  expect tab.texts(css(".at-fault small")) == ["3", "4", "5"] and tab.count(css(".flagged")) == 1
  tab.click("Key 2 on pulse 4")
  expect notes_in(tab, ".dot-you, .dot-shared") == "2-0-1-0-1-0-2-0"
  expect tab.count(css(".at-fault, .flagged")) == 0 and tab.has_text(css(".coach"), "to begin")
  tab.click("Key 2 on pulse 4")
  expect notes_in(tab, ".dot-unsplit") == "2-3-14-2-14-3-2-4"
}

test "a figure can be shortened and lengthened, up to its limits" {
  tab = open_tab("/")
  for _ in 0..4 { tab.click("One pulse fewer") }
  expect notes_in(tab, "[aria-pressed=true]") == "1-4-2-4" and tab.is_disabled("One pulse fewer")
  for _ in 0..12 { tab.click("One pulse more") }
  expect tab.texts(css(".length")) == ["16 pulses"] and tab.is_disabled("One pulse more")
}

test "a figure with every note taken out asks for one" {
  tab = open_tab("/")
  for _ in 0..4 { tab.click("One pulse fewer") }
  for pulse, key in [1, 4, 2, 4] { tab.click("Key {key} on pulse {pulse + 1}") }
  tab.press("h")
  wait(1s)
  expect tab.texts(css(".coach")) == ["This figure has no notes yet. Add some in its grid."]
}

test "the arrow keys move round the grid, which keeps a tab stop as it shrinks" {
  tab = open_tab("/")
  tab.press_in("Key 1 on pulse 1", "left")
  tab.press("up")
  tab.press("enter")
  expect notes_in(tab, "[aria-pressed=true]") == "1-4-2-4-3-0-3-25"
  tab.click("One pulse fewer")
  expect tab.name_of(css(".cell[tabindex='0']")) == "Key 2 on pulse 7"
}

test "the grid marks the pulse that the duet has reached" {
  tab = open_tab("/")
  tab.press("h")
  wait(2s)
  expect tab.texts(css(".playing small")) == ["3"]
  for letter in ["j", "k", "k", "h"] {
    tab.press(letter)
    wait(1100ms)
  }

  expect tab.texts(css(".playing small")) == ["3"]
}
