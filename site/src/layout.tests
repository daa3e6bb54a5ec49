// That the page fits its window. These run in Chromium, and are the slowest of the tests.
import test_tabs { BrowserTab, css, open_blank_tab, open_tab, wait }
import ./listening { Ear, heard }
import ./looking { tally }
import ./speaker { Speaker }
import ./touches { damped, due_in, play, play_stones, trial_of }

with test_tabs, Speaker = Ear {}

const screens: List<(Int, Int)> = [
  // Phones held upright, and then sideways. A browser's own bars take some of the height.
  (360, 640), (375, 550), (320, 480),
  (844, 390), (932, 430), (740, 360), (667, 330), (568, 320), (480, 320),
  // A tablet, and windows that are either side of where the layout changes.
  (820, 1100), (410, 620), (410, 621), (760, 560), (760, 761), (1060, 559), (1060, 560),
  (1366, 500), (1366, 640),
  (1920, 1080),
]

// A row that spills out of its own place is a fault even where the page's margin hides that, since
// a scroll bar or another font could take the margin.
fn width_faults(tab: BrowserTab) -> List<Text> {
  rows: List<Text> = ["html", ".transport", ".tally", ".tally div", ".coach", "header", ".controls"]
  rows
    .filter(row => tab.count(css(row)) > 0 and tab.overflows_horizontally(css(row)))
    .map(row => "{row} is too wide")
}

// What's wrong with the layout, in a window of this height.
fn layout_faults(tab: BrowserTab, height: Int) -> List<Text> {
  var faults = width_faults(tab)
  signs: List<Str> = if tab.count(css(".looped")) > 0 { [".loop-sign"] } else { [] }
  for part in signs + [".transport", ".coach", ".instrument"] {
    frame = tab.bounding_box(css(part))
    if frame.y < 0.0 or frame.y + frame.height > F64(height) { faults.push("{part} is cut off") }
  }

  (halo, key) = (tab.bounding_box(css(".halo")), tab.bounding_box(css("#key-1")))
  if halo.x <= key.x or halo.x + halo.width >= key.x + key.width {
    faults.push("a lane isn't over its key")
  }

  if tab.bounding_box(css(".bead[cy='-92']")).y < tab.bounding_box(css(".water")).y {
    faults.push("the river has no room for the next two pulses")
  }

  if tab.bounding_box(css(".now")).y > tab.bounding_box(css(".instrument")).y {
    faults.push("the line is behind the keys")
  }

  faults
}

fn open_with_touch_and_without(address: Str) -> BrowserTab {
  tab = open_blank_tab()
  if each(true, false) { tab.add_touch_screen() }
  tab.visit(address)
  tab
}

// The longest figure, with a loop and then without.
fn open_long_river() -> BrowserTab {
  tab = open_with_touch_and_without("/?figure=1-2-4-1-2-4-2-3-5-3-2-5-4-2-4-3")
  if each(true, false) {
    tab.type("Last pulse", "12")
    tab.click("Loop")
    tab.scroll_by("Loop", 0.0, -5000.0)
    expect tab.is_visible("Loop 1 to 12")
  }

  tab
}

test "the page fits, with the keys in sight and each lane over its key" {
  set_time_limit(2m)
  tab = open_long_river()
  for (width, height) in screens {
    tab.resize(width, height)
    expect layout_faults(tab, height).map(fault => "{width} by {height}: {fault}") == []
  }
}

test "the page fits any small window, from 320 by 320 up" {
  set_time_limit(3m)
  tab = open_long_river()
  var faults = List<Text>()
  for width in [320, 380, 439, 440, 490, 539, 540] {
    for height in [320, 360, 420, 421, 480, 559] {
      tab.resize(width, height)
      faults += layout_faults(tab, height).map(fault => "{width} by {height}: {fault}")
    }
  }

  expect faults == []
}

fn is_in_sight(tab: BrowserTab, part: Str, height: Int) -> Bool {
  frame = tab.bounding_box(css(part))
  frame.y >= 0.0 and frame.y + frame.height <= F64(height)
}

test "a trial and its report come into sight by themselves, with the keys clear" {
  set_time_limit(3m)
  (width, height) = each((360, 640), (375, 550), (568, 320), (820, 1100))

  // Ten strokes is the most that a part can have.
  tab = open_tab("/?figure=14-2-3-14-2-3-25-3-4-25-3-4-14-2-3-0")
  tab.resize(width, height)
  tab.set_frame_rate(10)
  tab.type("Trial speed", "8")
  tab.click("Start a trial")
  wait(1700ms)
  for part in [".transport", ".coach", ".coach button", ".instrument"] {
    expect is_in_sight(tab, part, height)
  }

  keys = tab.bounding_box(css(".instrument"))
  for letter in ["h", "l"] { tab.press(letter) }
  tab.scroll_by(css(".coach"), 0.0, 2000.0)
  wait(5500ms)
  for part in [".report header", ".reasons", ".report table", ".facts", ".instrument"] {
    expect is_in_sight(tab, part, height)
  }

  (now, table) = (tab.bounding_box(css(".instrument")), tab.bounding_box(css(".report table")))
  expect (now.x, now.width, now.height) == (keys.x, keys.width, keys.height)
  expect not tab.bounding_box(css(".facts")).overlaps(now) and table.width <= now.width
  expect not tab.overflows_horizontally(css("html"))
  tab.tap("Strike key 3")
  expect heard().last() == "you 3" and tab.count(css(".report")) == 1

  tab.click("Another trial")
  expect is_in_sight(tab, ".coach", height) and is_in_sight(tab, ".instrument", height)
  tab.press("j")
  expect heard().last() == "you 2"
}

test "on a phone, a finger can choose a loop, see it through a trial and its report, and clear it" {
  set_time_limit(2m)
  (width, height) = each((360, 640), (568, 320))
  tab = open_tab("/")
  tab.resize(width, height)
  tab.set_frame_rate(10)
  tab.type("Last pulse", "6")
  tab.type("Trial speed", "8")
  for label in ["Loop", "Start a trial"] { tab.tap(label) }
  for (time, beside) in [(2s, ".coach"), (2s, ".report")] {
    wait(time)
    expect is_in_sight(tab, ".loop-sign", height) and is_in_sight(tab, ".instrument", height)
    expect not tab.bounding_box(css(".loop-sign")).overlaps(tab.bounding_box(css(beside)))
  }

  tab.tap("Clear the loop 1 to 6")
  expect tab.count(css(".loop-sign, .looped, .report")) == 0
}

test "a report doesn't scroll sideways, and nothing lies over its weakest pulse" {
  set_time_limit(2m)
  (width, height) = each((390, 800), (844, 390))
  tab = open_with_touch_and_without("/")
  tab.resize(width, height)
  tab.set_frame_rate(10)
  tab.click("Start a trial")
  wait(21_100ms)
  expect not tab.overflows_horizontally(css("html, .report, .findings, .counts"))
  (findings, weakest) =
    (tab.bounding_box(css(".findings")), tab.bounding_box(css(".facts div:last-child")))
  expect tab.texts(css(".facts div:last-child dt")) == ["Weakest pulse"]
  expect weakest.y + weakest.height <= findings.y + findings.height
  for other in [".counts", ".instrument"] {
    expect not weakest.overlaps(tab.bounding_box(css(other)))
  }
}

test "on a touch screen of 320 by 568, the whole tally and both buttons are in sight" {
  set_time_limit(3m)
  tab = open_blank_tab()
  tab.add_touch_screen()
  tab.resize(320, 568)
  tab.visit("/")
  tab.set_frame_rate(10)
  expected = each("– / 0 / 0 / 0", "750 / 0 / 0 / 0", "600 / 100 / 1 / 0")
  if expected.starts_with("750") {
    tab.type("Trial speed", "8")
    tab.tap("Start a trial")
  } else if expected.starts_with("600") {
    // So fast a start loses your partner's first note.
    play_stones(tab, strokes: 101, apart: 200ms)
  }

  expect tally(tab) == expected
  expect not tab.overflows_horizontally(css("html")) and is_in_sight(tab, ".transport", 568)
  for frame in tab.bounding_boxes(css(".transport :is(dt, dd, button)")) {
    expect frame.x >= 0.0 and frame.x + frame.width <= 320.0
  }
}

test "whatever the page shows, nothing is too wide for a narrow window" {
  set_time_limit(3m)
  tab = open_with_touch_and_without("/")
  tab.set_frame_rate(10)
  var faults = List<Text>()
  for scene in ["Listen", "a pass", "The knot", "your figures"] {
    match scene {
      "a pass" => {
        tab.type("Trial speed", "7")
        tab.click("Start a trial")
        play(tab, damped(due_in(trial_of(:stones, :low, 100))), end: 5100)
        expect tab.is_visible("Try 750")
      }
      "your figures" => for _ in 0..8 { tab.click("One pulse more") }
      else => tab.click(scene)
    }

    for (width, height) in [
      (320, 320), (320, 568), (340, 700), (420, 330), (440, 320), (481, 430),
    ] {
      tab.resize(width, height)
      faults += width_faults(tab).map(fault => "{scene}, {width} by {height}: {fault}")
    }
  }

  expect faults == []
}
