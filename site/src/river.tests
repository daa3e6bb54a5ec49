import test_tabs { BrowserTab, css, open_tab, wait }
import ./listening { Ear }
import ./looking { open_trial }
import ./speaker { Speaker }
import ./touches { damped, hit, play }

with test_tabs, Speaker = Ear {}

fn number(tab: BrowserTab, selector: Str, attribute: Str) -> F64 {
  tab.attribute(css(selector), attribute)?.to_float() else panic("{selector} has no {attribute}")
}

// The key in whose lane one of these circles is, for each of the first pulses, or a dot for none.
fn lanes(tab: BrowserTab, circles: Str, pulses: Int) -> Text {
  var found = ""
  for pulse in 0..pulses {
    selector = "{circles}[cy='{-46 * pulse}']"
    is_there = tab.count(css(selector)) > 0
    found.add(if is_there { "{(number(tab, selector, "cx") / 100.0).ceil()}" } else { "." })
  }

  found
}

test "each current runs through its own part, and shared notes are ringed" {
  tab = open_tab("/")
  expect lanes(tab, ".bead.you", 10) == "1.2.3.3.1."
  expect lanes(tab, ".bead.partner", 10) == ".4.43.35.4"
  expect tab.texts(css(".river .letter"))[..5] == ["H", "J", "K", "K", "H"]
  expect lanes(tab, ".halo", 10) == "1........."
  expect tab.count(css(".shared")) == 4 and number(tab, ".shared[y='-202']", "x") == 220.0

  yours = tab.attribute(css(".current.you .glow"), "d") else ""
  expect yours.contains(" 38 0 C") and yours.contains(" 138 -92 C")
  expect tab.attribute(css(".current.partner .ties"), "d")?.contains("M 362 -138 C") == true
}

test "with the high part, the two currents change places" {
  tab = open_tab("/")
  tab.click("The high part")
  expect lanes(tab, ".bead.you", 10) == ".4.43.35.4"
  expect lanes(tab, ".bead.partner", 10) == "..2.3.3.1."
  expect tab.attribute(css(".current.you .glow"), "d")?.contains(" 362 -46 C") == true
  expect tab.attribute(css(".current.partner .glow"), "d")?.contains(" 138 -92 C") == true
  tab.press("l")
  wait(1s)
  expect number(tab, ".you .struck", "cx") == 362.0
    and number(tab, ".partner .struck", "cx") == 138.0
}

test "the river flows on to your next stroke, and waits there" {
  tab = open_tab("/")
  expect tab.attribute(css(".flowing"), "transform") == "translate(0 690.0)"
  tab.press("h")
  wait(5s)
  expect tab.attribute(css(".flowing"), "transform") == "translate(0 782.0)"
  expect lanes(tab, ".you .struck", 3) == "1.." and lanes(tab, ".partner .struck", 3) == ".4."
  expect lanes(tab, ".bead.you", 3) == "..2" and lanes(tab, ".halo", 3) == "..2"
}

test "a wrong key is crossed, and leaves a gap where the right one was" {
  tab = open_tab("/")
  tab.press("h")
  wait(1s)
  tab.press(";")
  expect lanes(tab, ".gap", 4) == "..2."
  expect tab.attribute(css(".stray"), "d")?.starts_with("M 432 -98 ") == true
}

test "a key that's left ringing trails on from the next stroke until it's stopped" {
  tab = open_tab("/")
  tab.press("h")
  wait(1s)
  tab.press("j")
  wait(600ms)
  expect tab.count(css(".overhang")) == 0
  wait(400ms)
  tab.press("a")
  tab.press("k")
  tab.press("s")
  wait(1s)
  expect ["x1", "y1", "y2"].map(name => number(tab, ".overhang", name)) == [38.0, -92.0, -184.0]
}

test "the gong is marked at the top of each round" {
  tab = open_tab("/?figure=1-4-2-4-1-5")
  expect tab.count(css("line.gong")) == 3
  for y in [0, -276, -552] { expect tab.count(css("line.gong[y1='{y}']")) == 1 }
}

test "after an early stroke, the river glides on to your next one" {
  tab = open_tab("/")
  tab.press("h")
  wait(200ms)
  tab.press("j")
  wait(1s)
  expect tab.attribute(css(".flowing"), "transform") == "translate(0 874.0)"
  expect lanes(tab, ".gap", 3) == ".4."
}

test "a trial's river begins with the clicks, and has no notes until the gong" {
  tab = open_trial()
  expect tab.attribute(css(".flowing"), "transform") == "translate(0 230.0)"
  expect tab.texts(css(".click-label")) == ["click 1", "click 2", "click 3", "click 4"]
  for y in [368, 276, 184, 92] { expect tab.count(css(".click[y1='{y}']")) == 1 }
  expect tab.count(css("line.gong")) == 1 and tab.count(css("line.gong[y1='0']")) == 1
  expect lanes(tab, ".bead.you", 6) == "1.2.3." and tab.count(css(".bead")) == 6
  expect tab.attribute(css(".current.you .glow"), "d")?.starts_with("M 38 0 ") == true
  play(tab, [hit(5, 4000)], end: 4100)
  expect tab.count(css(".outside")) == 1 and tab.count(css(".stray, .timing, .column.playing")) == 0
}

test "a trial's river ends at the closing gong" {
  tab = open_trial()
  wait(20_100ms)
  expect tab.count(css(".bead")) == 2 and tab.count(css(".bead.you[cy='-1380']")) == 1
  expect tab.count(css("line.gong")) == 1 and tab.count(css("line.gong[y1='-1472']")) == 1
  expect tab.texts(css(".column.playing small")) == ["7"]
}

test "in a trial, the river says how each note was timed, and shows it until it's played or missed" {
  tab = open_trial()
  play(tab, damped([hit(1, 4800), hit(2, 6100)]), end: 7200)
  expect tab.texts(css(".timing")) == ["early", "on time"]
  expect lanes(tab, ".bead.you", 8) == "....3.3." and lanes(tab, ".halo", 8) == "....3..."
  expect lanes(tab, ".bead.partner", 8) == "......35"
  play(tab, damped([hit(3, 0), hit(4, 500), hit(3, 600)]), end: 600)
  expect tab.texts(css(".timing")) == ["early", "on time", "late", "early"]
    and tab.count(css(".stray")) == 1
  expect lanes(tab, ".bead.you", 9) == "........1" and lanes(tab, ".you .struck", 8) == "1.2.3.3."
  wait(1500ms)
  expect lanes(tab, ".gap", 9) == "........1" and lanes(tab, ".halo", 11) == "..........2"
}
