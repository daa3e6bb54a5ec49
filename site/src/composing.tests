import test_tabs { BrowserTab, css, open_tab, wait }
import ./figure { written }
import ./library { Preset }
import ./listening { Ear, heard }
import ./speaker { Speaker }

with test_tabs, Speaker = Ear {}

fn chosen(tab: BrowserTab) -> List<Text> { tab.texts(css(".chooser [aria-pressed=true] b")) }

fn notation_in(tab: BrowserTab) -> Text { tab.address().cut('=').1 else "" }

fn own_titles(tab: BrowserTab) -> List<Text> {
  tab.texts(css(".words b")).filter(title => title.starts_with("Your figure"))
}

// Opens each figure that's listed as yours, on a new visit.
fn own_figures() -> List<Text> {
  visitor = open_tab("/")
  var found = List<Text>()
  for title in own_titles(visitor) {
    visitor.click(title)
    found.push(notation_in(visitor))
  }

  visitor.close()
  found.filter(notation => not written(notation).is_silent())
}

test "trying to untie the knot doesn't cost you the figure that you made" {
  tab = open_tab("/")
  tab.click("Key 5 on pulse 6")
  tab.click("The knot")
  tab.click("Key 2 on pulse 4")
  wait(1m)
  expect own_figures() == ["1-4-2-4-3-5-3-5", "2-3-14-0-14-3-2-4"]
}

type Edit = toggle | shorten | lengthen

// What's opened before an edit. It may be just whatever is on show.
type Start = same | preset(Preset) | yours | link

test "in either of two tabs, an edit is kept and costs you no other figure" (
  steps: List<(Bool, Start, Edit)>,
) {
  set_time_limit(2m)
  tabs = [open_tab("/?figure=1-4-2-4-3-5"), open_tab("/?figure=1-4-2-4-3-5")]
  var kept = List<Text>()
  for (is_first, start, change) in steps[..min(steps.size, 4)] {
    tab = tabs[if is_first { 0 } else { 1 }]
    match start {
      :same => {}
      :preset(preset) => tab.click(preset.title)
      :yours => if own_titles(tab).first() is some(title) { tab.click(title) }
      :link => tab.visit("/?figure=2-5-0-1-4")
    }

    before = notation_in(tab)
    button = match change {
      :toggle => "Key 5 on pulse 1"
      :shorten => "One pulse fewer"
      :lengthen => "One pulse more"
    }

    if tab.is_disabled(button) { continue }
    tab.click(button)
    after = written(notation_in(tab))

    // The figure that was changed makes way for the new one, if there's anything new in it.
    if kept.find(before) is some(at) { _ = kept.remove(at) }
    if preset_of(after) is none and not after.is_silent() { kept.push(after.notation()) }
  }

  expect own_figures().sorted() == kept.sorted()
}

test "a changed figure becomes yours, and is still there on another visit" {
  tab = open_tab("/")
  tab.click("Key 5 on pulse 6")
  expect chosen(tab) == ["Your figure"] and heard() == ["hush", "you 5"]
  tab.visit("/")
  expect chosen(tab) == ["Stepping stones"]
  tab.click("Your figure")
  expect tab.address() == "/?figure=1-4-2-4-3-5-3-5"
}

test "changing it back leaves just the preset" {
  tab = open_tab("/")
  tab.click("Key 5 on pulse 6")
  tab.click("Key 5 on pulse 6")
  expect chosen(tab) == ["Stepping stones"] and tab.is_visible("Empty, for you to fill.")
}

test "your figure starts empty, and filling it replaces nothing" {
  tab = open_tab("/")
  tab.click("Your figure")
  expect tab.has_text(css(".coach"), "no notes yet") and tab.is_disabled("Listen")
  tab.click("Key 2 on pulse 3")
  expect tab.address() == "/?figure=0-0-2-0-0-0-0-0" and not tab.is_visible("Undo")
  expect chosen(tab) == ["Your figure"] and tab.has_text(css(".coach"), "Strike key 2")
}

test "replacing your figure can be undone" {
  tab = open_tab("/")
  tab.click("Key 5 on pulse 6")
  tab.click("One pulse more")
  expect not tab.is_visible("Undo")
  tab.click("Braid")
  tab.click("One pulse fewer")
  tab.click("One pulse fewer")
  tab.click("Undo")
  expect chosen(tab) == ["Your figure"] and tab.address() == "/?figure=1-4-2-4-3-5-3-5-0"
}

test "a copied link opens the same figure for a friend" {
  tab = open_tab("/")
  tab.click("Long river")
  tab.click("Copy a link to this figure")
  (_, query) = (tab.copied() else "").cut('?')
  friend = open_tab("/?{query else ""}", browser: "friend")
  expect chosen(friend) == ["Long river"]
}

test "a link to a figure that can't be split is flagged" {
  tab = open_tab("/?figure=14-2-2-2")
  expect tab.has_text(css(".coach"), "can't be split. The turns don't come out even")
  expect tab.texts(css(".at-fault small")) == ["1", "4"]
}

test "a broken link says so, and opens the first figure" {
  tab = open_tab("/?figure=1-2-9")
  expect tab.has_text(css(".toasts"), "That link has no figure")
    and chosen(tab) == ["Stepping stones"]
}
