import test_tabs { BrowserTab, css, open_tab, wait }
import ./listening { Ear }
import ./speaker { Speaker }

with test_tabs, Speaker = Ear {}

fn number(tab: BrowserTab, selector: Str, attribute: Str) -> F64 {
  tab.attribute(css(selector), attribute)?.to_float() else panic("{selector} has no {attribute}")
}

// The key in whose lane one of these circles is, for each of the first pulses, or a dot for none.
fn lanes(tab: BrowserTab, circles: Str, pulses: Int) -> Text {
  var found = ""
  for pulse in 0..pulses {
    selector = "{circles}[cy='{-46 * pulse}']"
    is_there = tab.count(css(selector)) > 0
    found.add(if is_there { "{(number(tab, selector, "cx") / 100.0).ceil()}" } else { "." })
  }

  found
}

test "each current runs through its own part, and shared notes are ringed" {
  tab = open_tab("/")
  expect lanes(tab, ".bead.you", 10) == "1.2.3.3.1."
  expect lanes(tab, ".bead.partner", 10) == ".4.43.35.4"
  expect tab.texts(css(".river .letter"))[..5] == ["H", "J", "K", "K", "H"]
  expect lanes(tab, ".halo", 10) == "1........."
  expect tab.count(css(".shared")) == 4 and number(tab, ".shared[y='-202']", "x") == 220.0

  yours = tab.attribute(css(".current.you .glow"), "d") else ""
  expect yours.contains(" 38 0 C") and yours.contains(" 138 -92 C")
  expect tab.attribute(css(".current.partner .ties"), "d")?.contains("M 362 -138 C") == true
}

test "with the high part, the two currents change places" {
  tab = open_tab("/")
  tab.click("The high part")
  expect lanes(tab, ".bead.you", 10) == ".4.43.35.4"
  expect lanes(tab, ".bead.partner", 10) == "..2.3.3.1."
  expect tab.attribute(css(".current.you .glow"), "d")?.contains(" 362 -46 C") == true
  expect tab.attribute(css(".current.partner .glow"), "d")?.contains(" 138 -92 C") == true
  tab.press("l")
  wait(1s)
  expect number(tab, ".you .struck", "cx") == 362.0
    and number(tab, ".partner .struck", "cx") == 138.0
}

test "the river flows on to your next stroke, and waits there" {
  tab = open_tab("/")
  expect tab.attribute(css(".flowing"), "transform") == "translate(0 690.0)"
  tab.press("h")
  wait(5s)
  expect tab.attribute(css(".flowing"), "transform") == "translate(0 782.0)"
  expect lanes(tab, ".you .struck", 3) == "1.." and lanes(tab, ".partner .struck", 3) == ".4."
  expect lanes(tab, ".bead.you", 3) == "..2" and lanes(tab, ".halo", 3) == "..2"
}

test "a wrong key is crossed, and leaves a gap where the right one was" {
  tab = open_tab("/")
  tab.press("h")
  wait(1s)
  tab.press(";")
  expect lanes(tab, ".gap", 4) == "..2."
  expect tab.attribute(css(".stray"), "d")?.starts_with("M 432 -98 ") == true
}

test "a key that's left ringing trails on from the next stroke until it's stopped" {
  tab = open_tab("/")
  tab.press("h")
  wait(1s)
  tab.press("j")
  wait(600ms)
  expect tab.count(css(".overhang")) == 0
  wait(400ms)
  tab.press("a")
  tab.press("k")
  tab.press("s")
  wait(1s)
  expect ["x1", "y1", "y2"].map(name => number(tab, ".overhang", name)) == [38.0, -92.0, -184.0]
}

test "the gong is marked at the top of each round" {
  tab = open_tab("/?figure=1-4-2-4-1-5")
  expect tab.count(css("line.gong")) == 3
  for y in [0, -276, -552] { expect tab.count(css("line.gong[y1='{y}']")) == 1 }
}

test "after an early stroke, the river glides on to your next one" {
  tab = open_tab("/")
  tab.press("h")
  wait(200ms)
  tab.press("j")
  wait(1s)
  expect tab.attribute(css(".flowing"), "transform") == "translate(0 874.0)"
  expect lanes(tab, ".gap", 3) == ".4."
}
