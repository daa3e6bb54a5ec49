import test_tabs { BrowserTab, css, open_tab, wait }
import ./listening { Ear }
import ./looking { coach_says, open_trial, tally }
import ./speaker { Speaker }
import ./touches { hit, play }

with test_tabs, Speaker = Ear {}

test "the coach says how to begin, and which key was left ringing" {
  tab = open_tab("/")
  expect coach_says(tab) == "Strike key 1 H to begin. Your partner follows your pace."
  tab.press("h")
  wait(1s)
  tab.press("j")
  expect coach_says(tab) == "Strike the lit key, and stop the one before it."
  wait(1s)
  expect coach_says(tab) == "Stop key 1 A with your other hand. It's still ringing."
  expect tab.texts(css(".left-ringing .numeral")) == ["1"]
  expect tab.texts(css("p[aria-live]")) == ["Next is key 3."]
  tab.press("a")
  expect coach_says(tab) == "Strike the lit key, and stop the one before it."
}

test "in a trial, a key that's left ringing takes the round's place until it's stopped" {
  round = "Round 1 of 4. Keep your partner's pace."
  tab = open_trial()
  play(tab, [hit(1, 5000), hit(2, 6000)], end: 6600)
  expect tab.texts(css(".coach p")) == [round]
  expect tab.texts(css("p[aria-live]")) == ["Next is key 3."]
  wait(200ms)
  expect tab.texts(css(".coach p")) == ["Stop key 1 A with your other hand. It's still ringing."]
  expect tab.is_visible("Stop") and tally(tab) == "120 / 0 / 0 / 1"
  tab.press("a")
  expect tab.texts(css(".coach p")) == [round]
}
