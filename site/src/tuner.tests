import test_tabs { css, open_blank_tab, open_tab, wait }
import ./listening { Ear, heard }

with test_tabs, Speaker = Ear {}

fn tuned_to() -> Int? { Speaker.tune.calls.last()?.args.shimmer }

test "the slider retunes every pair, and the rate is kept after a reload" {
  tab = open_tab("/")
  expect tuned_to() == 60
  tab.type("Shimmer rate", "35")
  expect tuned_to() == 35
  tab.reload()
  expect tuned_to() == 35 and tab.texts(css(".rate")) == ["3.5 times a second"]
  expect tab.texts(css(".bar small")).join(" ")
    == "430.3 433.8 464.3 467.8 510.3 513.8 642.3 645.8 686.3 689.8"
  tab.type("Shimmer rate", "40")
  expect tab.attribute(css(".instrument"), "style")?.contains("0.25s") == true
}

test "a rate that's chosen in another tab is heard and shown in this one" {
  tab = open_tab("/")
  tab.store(:local, "bronze-pairs-settings", `{"shimmer":85}`)
  expect tuned_to() == 85 and tab.texts(css(".rate")) == ["8.5 times a second"]
}

test "the slider reaches both ends of the range" {
  rate = each(20, 100)
  tab = open_tab("/")
  tab.type("Shimmer rate", "{rate}")
  expect tuned_to() == rate
}

test "the picture has a dip for each swell in a second" {
  tab = open_tab("/")
  tab.type("Shimmer rate", "30")
  points = (tab.attribute(css(".swells"), "points") else "").split(' ').list()
  expect points.filter(point => point.ends_with(",-1.0")) == ["50,-1.0", "150,-1.0", "250,-1.0"]
}

test "moving the slider sounds a key now and then, without starting the duet" {
  tab = open_tab("/")
  for rate in ["30", "35", "40"] { tab.type("Shimmer rate", rate) }
  expect heard() == ["you 3"] and tab.has_text(css(".coach"), "to begin")
  wait(2s)
  tab.press("h")
  tab.type("Shimmer rate", "45")
  expect heard() == ["you 3", "gong", "you 1"]
}

test "a saved rate that's out of range is ignored" {
  tab = open_blank_tab()
  tab.store(:local, "bronze-pairs-settings", `{"shimmer":9000}`)
  tab.visit("/")
  expect tuned_to() == 60
}
