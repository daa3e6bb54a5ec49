import json
import random
import test_tabs { BrowserTab, css, open_blank_tab, open_tab, wait }
import ./figure { written }
import ./library { Preset, preset_of }
import ./listening { Ear, heard }
import ./looking { coach_says, lit }
import ./speaker { Speaker }

with test_tabs, Speaker = Ear {}

const chosen_one = ".choice[aria-pressed=true]"

fn chosen(tab: BrowserTab) -> List<Text> { tab.texts(css("{chosen_one} b")) }

fn notation_in(tab: BrowserTab) -> Text { tab.address().cut('=').1 else "" }

fn own_titles(tab: BrowserTab) -> List<Text> {
  tab.texts(css(".words b")).filter(title => title.starts_with("Your figure"))
}

// Opens each figure that's listed as yours, on a new visit.
fn own_figures() -> List<Text> {
  visitor = open_tab("/")
  var found = List<Text>()
  for title in own_titles(visitor) {
    visitor.click(title)
    found.push(notation_in(visitor))
  }

  visitor.close()
  found
}

test "trying to untie the knot doesn't cost you the figure that you made" {
  tab = open_tab("/")
  tab.click("Key 5 on pulse 6")
  tab.click("The knot")
  tab.click("Key 2 on pulse 4")
  wait(1m)
  expect own_figures() == ["1-4-2-4-3-5-3-5", "2-3-14-0-14-3-2-4"]
}

// A plain model of one of your figures, which is known by the step that made it.
data Made { step: Int, notation: Text }

// What one tab has opened, and what its Undo would put back, and where.
data Seat { opened: Made? = none, removed: (Made, Int)? = none }

const any_edits: List<Text> = ["Key 5 on pulse 1", "One pulse fewer", "One pulse more"]

// These make so few different figures that many are alike.
const small_edits: List<Text> = ["Key 5 on pulse 1", "Key 5 on pulse 2"]

fn saved_notations(tab: BrowserTab) -> List<Text> {
  saved = json.parse(tab.stored(:local, "bronze-pairs-shelf") else return [])
  saved.at("notations").decode<List<Text>>()
}

// Opening a tab is slow, so this draws a few long sessions in place of many short ones.
test "in either of two tabs, you change or remove just the figure that you meant" {
  set_time_limit(3m)
  (edits, presets) = each((any_edits, Preset.all.size), (small_edits, 1))
  var dice = random.new(each(1, 2, 3)), kept = List<Made>(), seats = [Seat {}, Seat {}]
  tabs = [open_tab("/?figure=1-4-2-4-3-5"), open_tab("/?figure=1-4-2-4-3-5")]
  for step in 0..60 {
    turn = dice.below(2)
    tab = tabs[turn]
    edit seat = seats[turn]
    place = dice.below(max(kept.size, 1))
    match dice.below(10) {
      0 | 1 => {
        tab.click(Preset.all[dice.below(presets)].title)
        seat.opened = none
      }
      2 if place < kept.size => {
        tab.click("Your figure {place + 1}")
        seat.opened = kept[place]
      }
      3 => {
        linked = if place < kept.size and step % 2 == 0 {
          kept[place].notation
        } else {
          "2-5-0-1-4"
        }

        tab.visit("/?figure={linked}")
        seat = Seat { opened: kept.first_where(made => made.notation == linked) }
      }
      4 => if seat.removed.take() is some((made, at)) {
        tab.click("Undo")
        kept.insert(min(at, kept.size), made)
      } else if place < kept.size {
        tab.click("Remove your figure {place + 1}")
        seat.removed = (kept.remove(place), place)
      }
      else => {
        button = edits[dice.below(edits.size)]
        if tab.is_disabled(button) { continue }
        tab.click(button)
        after = written(notation_in(tab))
        at = kept.find_where(made => made == seat.opened)
        made = Made {
          step: if at is some(open) { kept[open].step } else { step },
          notation: after.notation(),
        }

        is_yours = preset_of(after) is none and not after.is_silent()
        if at is some(open) { _ = kept.remove(open) }
        if is_yours { kept.insert(at else kept.size, made) }
        seat.opened = if is_yours { some(made) } else { none }
      }
    }

    expect saved_notations(tab) == kept.map(made => made.notation)
    expect own_titles(tab).size == kept.size
    for side in 0..2 {
      number = kept.find_where(made => made == seats[side].opened).map(at => at + 1)
      expect chosen(tabs[side]).filter(title => title.starts_with("Your"))
        == if number is some(n) { ["Your figure {n}"] } else { [] }
    }
  }

  expect own_figures() == kept.map(made => made.notation)
}

test "a changed figure becomes yours, and is still there on another visit" {
  tab = open_tab("/")
  tab.click("Key 5 on pulse 6")
  expect chosen(tab) == ["Your figure 1"] and heard() == ["hush", "you 5"]
  tab.visit("/")
  expect chosen(tab) == ["Stepping stones"]
  tab.click("Your figure 1")
  expect tab.address() == "/?figure=1-4-2-4-3-5-3-5"
}

test "changing it back leaves just the preset" {
  tab = open_tab("/")
  tab.click("Key 5 on pulse 6")
  tab.click("Key 5 on pulse 6")
  expect chosen(tab) == ["Stepping stones"] and own_figures() == []
}

test "a new figure starts empty, and is yours from its first note" {
  tab = open_tab("/")
  tab.click("New figure")
  expect tab.has_text(css(".coach"), "no notes yet") and tab.is_disabled("Listen")
  tab.click("Key 2 on pulse 3")
  expect tab.address() == "/?figure=0-0-2-0-0-0-0-0"
  expect chosen(tab) == ["Your figure 1"] and tab.has_text(css(".coach"), "Strike key 2")
}

test "a figure that's edited through another of yours leaves that one alone" {
  tab = open_tab("/")
  tab.click("Key 5 on pulse 6")
  tab.click("Stepping stones")
  for key in [5, 1] { tab.click("Key {key} on pulse 6") }
  expect own_figures() == ["1-4-2-4-3-5-3-5", "1-4-2-4-3-15-3-5"]
}

test "a slip on One pulse fewer doesn't cost your figure its last notes" {
  tab = open_tab("/")
  for button in ["Key 1 on pulse 8", "One pulse fewer", "One pulse more"] { tab.click(button) }
  expect own_figures() == ["1-4-2-4-3-0-3-15"]
}

test "however far a figure is cut short and changed, it grows back with its own notes" {
  cut = each(1, 2, 7, 12)
  tab = open_tab("/?figure=1-2-4-1-2-4-2-3-5-3-2-5-4-0-14-3")
  for _ in 0..cut { tab.click("One pulse fewer") }
  tab.click("Key 5 on pulse 1")
  for _ in 0..cut { tab.click("One pulse more") }
  expect notation_in(tab) == "15-2-4-1-2-4-2-3-5-3-2-5-4-0-14-3"

  // They aren't given to another figure.
  for button in ["One pulse fewer", "Braid", "One pulse more"] { tab.click(button) }
  expect notation_in(tab) == "2-3-4-2-4-3-2-4-0"
}

test "pressing the name of the figure on show keeps the pulses that were cut from it" {
  (first, ending) = each(("Start over", "4-3"), ("Braid", "0-0"))
  tab = open_tab("/")
  for button in ["Long river", "Key 5 on pulse 1"] { tab.click(button) }
  for _ in 0..2 { tab.click("One pulse fewer") }
  for button in [first, "Your figure 1"] { tab.click(button) }
  for _ in 0..2 { tab.click("One pulse more") }
  grown = "15-2-4-1-2-4-2-3-5-3-2-5-4-2-{ending}"
  expect notation_in(tab) == grown
  tab.reload()
  expect notation_in(tab) == grown and own_figures() == [grown]
}

test "pressing the name of the figure on show starts it over, and clears a loop" {
  tab = open_tab("/")
  for button in ["Long river", "One pulse fewer"] { tab.click(button) }
  tab.type("Last pulse", "12")
  tab.click("Loop")
  tab.press("h")
  expect tab.count(css(".loop-sign")) == 1 and not tab.has_text(css(".coach"), "to begin")
  tab.click("Your figure 1")
  expect tab.count(css(".loop-sign")) == 0 and tab.has_text(css(".coach"), "to begin")
}

// None of these opens another figure.
const asides: List<Text> = [
  "Start over", "Start a trial", "The high part", "The low part", "Stop my keys for me", "Loop",
  "Copy a link to this figure", "Strike key 1",
]

// Each begins a pulse longer than a preset, the empty figure or neither, and so passes through it.
test "whatever you do short of opening another figure, lengthening brings back all that was cut" {
  set_time_limit(2m)
  start = each("2-3-4-2-4-3-2-4-5", "0-0-0-0-0-0-0-0-3", "1-2-3-4-5-14-25")
  var dice = random.new(each(1, 2))
  tab = open_tab("/?figure={start}")
  tab.set_frame_rate(5)
  for _ in 0..6 {
    cut = 1 + dice.below(3)
    for _ in 0..cut {
      tab.click("One pulse fewer")
      for _ in 0..2 {
        aside = if dice.below(3) == 0 { css(chosen_one) } else { asides[dice.below(asides.size)] }
        if tab.is_visible(aside) and tab.is_enabled(aside) { tab.click(aside) }
      }
    }

    for _ in 0..cut { tab.click("One pulse more") }
    expect notation_in(tab) == start
  }
}

test "removing a figure takes just that one, and Undo brings it back beside any newer one" {
  tab = open_tab("/")
  for title in ["Stepping stones", "Braid"] {
    tab.click(title)
    tab.click("One pulse more")
  }

  tab.click("Remove your figure 1")
  expect own_figures() == ["2-3-4-2-4-3-2-4-0"]
  tab.click("Key 5 on pulse 9")
  tab.click("Undo")
  expect own_figures() == ["1-4-2-4-3-0-3-5-0", "2-3-4-2-4-3-2-4-5"]
}

test "the one figure that an earlier version saved is still yours, until you remove it" {
  tab = open_blank_tab()
  tab.store(:local, "bronze-pairs-figure", `"1-5-2-4"`)
  tab.visit("/")
  tab.click("Key 5 on pulse 6")
  expect own_figures() == ["1-5-2-4", "1-4-2-4-3-5-3-5"]
  tab.click("Remove your figure 1")
  expect own_figures() == ["1-4-2-4-3-5-3-5"]
}

test "a copied link opens the same figure for a friend" {
  tab = open_tab("/")
  tab.click("Long river")
  tab.click("Copy a link to this figure")
  (_, query) = (tab.copied() else "").cut('?')
  friend = open_tab("/?{query else ""}", browser: "friend")
  expect chosen(friend) == ["Long river"]
}

test "however you came to a figure, the link that's copied names it and nothing else" {
  (query, notation) = each(
    ("", "1-4-2-4-3-0-3-5"),
    ("?figure=", "1-4-2-4-3-0-3-5"),
    ("?figure=41-2-0-3", "14-2-0-3"),
    ("?from=mail&figure=1-5-2-4", "1-5-2-4"),
  )

  tab = open_tab("/{query}")
  tab.click("Copy a link to this figure")
  expect tab.copied() == "https://page.test/?figure={notation}"
}

test "a link to a figure that can't be split is flagged" {
  tab = open_tab("/?figure=14-2-2-2")
  expect tab.has_text(css(".coach"), "can't be split. The turns don't come out even")
  expect tab.texts(css(".at-fault small")) == ["1", "4"]
}

test "a flagged link offers nothing to play, until an edit mends it and makes it yours" {
  buttons: List<Text> = ["Listen", "Start a trial", "Loop"]
  tab = open_tab("/?figure=1-0-135-0")
  expect coach_says(tab)
    == "This figure can't be split. Pulse 3 has 3 keys at once, and there are only two mallets."
  expect tab.texts(css(".at-fault small")) == ["3"] and lit(tab) == []
  expect buttons.all(button => tab.is_disabled(button))
  expect chosen(tab) == [] and own_titles(tab) == []

  tab.click("Key 3 on pulse 3")
  expect own_titles(tab) == ["Your figure 1"] and chosen(tab) == ["Your figure 1"]
  expect buttons.all(button => tab.is_enabled(button)) and lit(tab) == ["1"]
  expect ["Key 1 on pulse 1", "Key 1 on pulse 3", "Key 5 on pulse 3"].map(
    cell => tab.attribute(cell, "aria-description") else ""
  ) == ["Yours", "Yours", "Your partner's"]
}

test "a broken link says so, and opens the first figure" {
  tab = open_tab("/?figure=1-2-9")
  expect tab.has_text(css(".toasts"), "That link has no figure")
    and chosen(tab) == ["Stepping stones"]
}

test "after a broken link, the link that's copied names the figure on show" {
  tab = open_tab("/?figure=1-2-9")
  tab.click("Copy a link to this figure")
  expect tab.copied() == "https://page.test/?figure=1-4-2-4-3-0-3-5"
}

fn tab_with(notations: [Text]) -> BrowserTab {
  tab = open_blank_tab()
  quoted = notations.map(notation => "\"{notation}\"").join(",")
  tab.store(:local, "bronze-pairs-shelf", "\{\"notations\":[{quoted}]}")
  tab.visit("/")
  tab
}

const three_figures: List<Text> = ["1-5-0-0", "2-5-0-0-0", "3-5-0-0-0-0"]

test "after Undo, all of your figures have their old numbers, even on a reload" {
  tab = tab_with(three_figures)
  tab.click("Remove your figure 2")
  tab.click("Undo")
  for _ in 0..2 {
    expect tab.texts(css("[aria-labelledby=own] small")) == ["4 pulses", "5 pulses", "6 pulses"]
    tab.reload()
  }

  expect own_figures() == three_figures
}

test "Undo restores the list, whichever figure was removed, and even if two are alike" {
  figures: List<Text> = ["1-5-0-0", "2-5-0-0", "1-5-0-0", "3-5-0-0", "4-5-0-0"]

  // What can't be read isn't listed, so a figure's number isn't always its place in storage.
  tab = tab_with(if each(false, true) { ["unreadable"] + figures } else { figures })
  tab.click("Remove your figure {each(1..6)}")
  tab.click("Undo")
  expect own_figures() == figures
}

test "whatever another tab has made of the list, Undo adds the figure at its place or the end" {
  changed: List<Text> = ["1-0-0-0", "2-0-0-0", "3-0-0-0", "4-0-0-0"]
  (size, place) = each((0, 0), (1, 1), (2, 2), (3, 2), (4, 2))
  tab = tab_with(three_figures)
  tab.click("Remove your figure 3")
  tab_with(changed[..size]).close()
  tab.click("Undo")
  expect own_figures() == changed[..place] + [three_figures[2]] + changed[place..size]
}

const twin = "1-4-2-4-3-5-3-5"
const longer_braid = "2-3-4-2-4-3-2-4-0"

// This is what `edit_twin` makes of the twin.
const edited_twin = "1-14-2-4-3-5-3-5"

fn edit_twin(tab: BrowserTab) { tab.click("Key 1 on pulse 2") }

// The first and third figures are alike, and the third is open.
fn tab_with_twins() -> BrowserTab {
  tab = open_tab("/")
  for button in ["Key 5 on pulse 6", "Braid", "One pulse more"] { tab.click(button) }
  for button in ["Stepping stones", "Key 5 on pulse 6"] { tab.click(button) }
  tab
}

test "of two figures that are alike, Remove takes the one whose button was pressed" {
  tab = tab_with_twins()
  tab.click("Remove your figure 3")
  expect own_figures() == [twin, longer_braid] and chosen(tab) == []
  if each(true, false) {
    tab.click("Undo")
    expect own_figures() == [twin, longer_braid, twin] and chosen(tab) == ["Your figure 3"]
  }

  edit_twin(tab)
  expect own_figures() == [twin, longer_braid, edited_twin]
}

test "of two figures that are alike, only the open one is chosen and changed" {
  tab = tab_with_twins()
  expect chosen(tab) == ["Your figure 3"]
  edit_twin(tab)
  expect own_figures() == [twin, longer_braid, edited_twin]
}

test "the first of two that are alike is opened by its name, a reload or a link" {
  tab = tab_with_twins()
  match each(0..3) {
    0 => tab.click("Your figure 1")
    1 => tab.reload()
    else => tab.visit("/?figure=1-4-2-4-3-5-3-5&from=mail")
  }

  expect chosen(tab) == ["Your figure 1"]
  edit_twin(tab)
  expect own_figures() == [edited_twin, longer_braid, twin]
}

test "an edit finds the open figure after the list has shifted, in this tab or another" {
  tab = tab_with_twins()
  remover = if each(true, false) { tab } else { open_tab("/") }
  remover.click("Remove your figure 2")
  edit_twin(tab)
  expect own_figures() == [twin, edited_twin] and chosen(tab) == ["Your figure 2"]
}

test "a figure that's edited back to another's notes is still its own" {
  tab = tab_with_twins()
  for key in [1, 5, 5, 1] { tab.click("Key {key} on pulse 6") }
  edit_twin(tab)
  expect own_figures() == [twin, longer_braid, edited_twin]
}

test "the pulses that were cut from a figure aren't given to another with the same notes" {
  tab = tab_with(["1-2-3-4", "1-2-3-4-5"])
  for button in ["Your figure 2", "One pulse fewer", "Your figure 1", "One pulse more"] {
    tab.click(button)
  }

  expect own_figures() == ["1-2-3-4-0", "1-2-3-4"]
}

test "Undo brings back the open figure with its saved id, and its cut pulses can still return" {
  tab = open_blank_tab()
  shelf = `{"notations":["1-2-3-4","1-2-3-4-5"],"ids":[7,2],"next_id":8}`
  tab.store(:local, "bronze-pairs-shelf", shelf)
  tab.visit("/")
  for button in ["Your figure 2", "One pulse fewer", "Remove your figure 2", "Undo"] {
    tab.click(button)
  }

  expect chosen(tab) == ["Your figure 2"]
  tab.click("One pulse more")
  expect tab.stored(:local, "bronze-pairs-shelf") == shelf
}

test "figures that an earlier version saved keep their numbers, and each is its own" {
  tab = tab_with([twin, "unreadable", longer_braid, twin])
  expect own_figures() == [twin, longer_braid, twin]
  tab.click("Your figure 3")
  other = open_tab("/")
  other.click("Remove your figure 2")
  edit_twin(tab)
  expect saved_notations(tab) == [twin, "unreadable", edited_twin]
}

test "an edit doesn't overwrite what another tab has made of the same figure" {
  tab = tab_with([twin])
  tab.click("Your figure 1")
  edit_twin(open_tab("/?figure={twin}"))
  tab.click("One pulse more")
  expect own_figures() == [edited_twin, "{twin}-0"] and chosen(tab) == ["Your figure 2"]
}

test "a list that this tab hasn't heard of costs you no other figure" {
  tab = tab_with(three_figures)
  tab.click("Your figure 1")
  tab.store(:local, "bronze-pairs-shelf", `{"notations":["2-5-0-0-0"]}`, is_heard: false)
  (button, added) = each(("One pulse more", 1), ("Remove your figure 1", 0))
  tab.click(button)
  figures: List<Text> = ["2-5-0-0-0", "1-5-0-0-0"]
  expect own_figures() == figures[..1 + added]
}

test "a figure that's edited into a preset or into silence leaves, and comes back at the end" {
  (own, button, name) = each(
    (twin, "Key 5 on pulse 6", "Stepping stones"),
    ("0-0-2-0-0-0-0-0", "Key 2 on pulse 3", "New figure"),
  )
  tab = tab_with([own, longer_braid])
  for label in ["Your figure 1", button] { tab.click(label) }
  expect own_figures() == [longer_braid] and chosen(tab) == [name]
  tab.click(button)
  expect own_figures() == [longer_braid, own] and chosen(tab) == ["Your figure 2"]
}

test "when storage is full, editing on still changes just the one figure" {
  tab = tab_with([twin, twin])
  tab.set_storage_full(true)
  for button in ["Your figure 2", "One pulse more", "One pulse more"] { tab.click(button) }
  expect tab.texts(css("[aria-labelledby=own] small")) == ["8 pulses", "10 pulses"]
}
