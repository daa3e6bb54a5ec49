// How the page takes what you play. Times are in milliseconds from your first stroke.
import test_tabs { BrowserTab, css, open_tab, wait }
import ./listening { Ear, heard }
import ./looking { coach_says, lit, open_page, tally }
import ./touches { Touch, hit, play, stop }

with test_tabs, Speaker = Ear {}

test "your partner answers your first stroke, and the next key lights up" {
  tab = open_tab("/")
  expect lit(tab) == ["1"]
  tab.press("h")
  wait(10s)
  expect heard() == ["gong", "you 1", "partner 4"]
  expect lit(tab) == ["2"]
}

test "a tab that was hidden doesn't play a burst of notes when it comes back" {
  tab = open_tab("/")
  tab.click("Listen")
  wait(200ms)
  tab.hide()
  wait(1m)
  tab.show()
  wait(50ms)
  expect heard() == ["hush", "gong", "you 1", "partner 4"]
}

// The low part is 2 . 1 . over and over, and the high part is . 4 . 4 . 5.
fn open_rain() -> BrowserTab {
  tab = open_tab("/?figure={Preset.rain.notation}")
  tab.set_frame_rate(20)
  tab
}

// The low part at a stroke a second, but for the one at 2,000.
const other_strokes: List<Touch> = [
  hit(2, 0), hit(1, 1000), hit(1, 3000), hit(2, 4000), hit(1, 5000), hit(2, 6000), hit(1, 7000),
]

const stops: List<Touch> = [
  stop(2, 1030), stop(1, 2030), stop(3, 2400), stop(2, 3030),
  stop(1, 4030), stop(2, 5030), stop(1, 6030), stop(2, 7030),
]

fn expect_only_key_3_crossed(tab: BrowserTab) {
  expect tab.count(css(".stray")) == 1
  expect tab.attribute(css(".stray"), "d")?.starts_with("M 232 -190 ") == true
}

test "a slip that's corrected costs one gap, just as one that isn't" {
  corrections: List<List<Touch>> = [[], [hit(2, 2045)], [hit(2, 2300)]]
  tab = open_rain()
  play(tab, other_strokes + stops + [hit(3, 2000)] + corrections[each(0..3)], end: 7000)
  expect tally(tab) == "120 / 5 / 1 / 0"
}

test "a correction shows as played, and the slip keeps its cross and its gap" {
  tab = open_rain()
  play(tab, other_strokes + stops + [hit(3, 2000), hit(2, each(2045, 2300))], end: 2400)
  expect_only_key_3_crossed(tab)
  expect tab.count(css(".gap[cx='150'][cy='-184']")) == 1
  expect tab.count(css(".you .struck[cx='138'][cy='-184']")) == 1
  expect tally(tab) == "120 / 0 / 1 / 0"
}

test "a correction may come after your next stroke was due, but a dropped note comes first" {
  (time, expected) =
    each((3200, "120 / 0 / 1 / 0"), (4000, "120 / 1 / 3 / 0"), (9000, "120 / 0 / 1 / 0"))
  tab = open_rain()
  play(tab, other_strokes[..2] + stops + [hit(3, 2000), hit(2, time)], end: time)
  expect tally(tab) == expected and lit(tab) == ["1"]
}

test "with help, a correction stops the slip, and a note that your partner had is no gap" {
  tab = open_page()
  tab.click("Stop my keys for me")
  play(tab, [hit(1, 0), hit(2, 1000), hit(5, 2000), hit(3, 2300)], end: 2300)
  expect tally(tab) == "120 / 0 / 0 / 0" and lit(tab) == ["3"]
  expect tab.texts(css(".ringing .numeral")) == ["3"]
  expect coach_says(tab) == "Strike the lit key. The one before it is stopped for you."
}

test "a slip has one correction at most" {
  tab = open_rain()
  play(tab, other_strokes + stops + [hit(3, 2000), hit(2, 2300), hit(2, 2600)], end: 2600)
  expect tally(tab) == "150 / 0 / 2 / 0" and lit(tab) == ["2"]
}

test "the key of your next stroke is a correction only before halfway there" {
  (time, expected, next) = each((3499, "120 / 0 / 1 / 0", "4"), (3500, "160 / 1 / 1 / 0", "5"))
  tab = open_rain()
  tab.click("The high part")
  touches = [
    hit(4, 0), hit(4, 1000), hit(5, 2000), stop(4, 2030),
    hit(3, 3000), stop(5, 3030), stop(3, 3400), hit(4, time),
  ]

  play(tab, touches, end: time)
  expect tally(tab) == expected and lit(tab) == [next]
}

const two_at_once: List<List<Touch>> = [
  [hit(3, 2000), hit(2, 2020)],
  [hit(3, 2000), hit(2, 2044)],
  [hit(2, 2000), hit(3, 2020)],
]

test "two keys at once cost no gap and no key left ringing, in either order" {
  tab = open_rain()
  play(tab, other_strokes + stops + two_at_once[each(0..3)], end: 7000)
  expect tally(tab) == "120 / 5 / 0 / 0"
}

test "of two keys at once, the right one shows as played and the wrong one is to be stopped" {
  tab = open_rain()
  play(tab, other_strokes + stops + two_at_once[each(0..3)], end: 2100)
  expect tab.count(css(".gap")) == 0 and tab.count(css(".you .struck[cx='138'][cy='-184']")) == 1
  expect_only_key_3_crossed(tab)
  expect tab.texts(css(".to-stop .numeral")) == ["3"]
  expect tally(tab) == "120 / 0 / 0 / 0"
}

test "of two keys at once, the help stops the wrong one" {
  tab = open_rain()
  tab.click("Stop my keys for me")
  play(tab, other_strokes + two_at_once[each(0..3)], end: 2100)
  expect tab.texts(css(".ringing .numeral")) == ["2"]
  expect heard().filter(sound => sound.starts_with("you stop"))
    == ["you stop 2", "you stop 1", "you stop 3"]
}

test "a sample note sounds, but doesn't show as ringing" {
  tab = open_tab("/")
  if each(true, false) { tab.click("Key 5 on pulse 6") } else { tab.type("Shimmer rate", "80") }
  wait(500ms)
  expect heard().any(sound => sound.starts_with("you"))
  expect tab.count(css(".key.ringing")) == 0 and tab.count(css(".played")) == 0
}
