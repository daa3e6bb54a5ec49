import test_tabs { BrowserTab, css, open_tab, wait }
import ./listening { Ear }
import ./looking { coach_says }
import ./speaker { Speaker }

with test_tabs, Speaker = Ear {}

test "the coach says how to begin, and which key was left ringing" {
  tab = open_tab("/")
  expect coach_says(tab) == "Strike key 1 H to begin. Your partner follows your pace."
  tab.press("h")
  wait(1s)
  tab.press("j")
  expect coach_says(tab) == "Strike the lit key, and stop the one before it."
  wait(1s)
  expect coach_says(tab) == "Stop key 1 A with your other hand. It's still ringing."
  expect tab.texts(css(".left-ringing .numeral")) == ["1"]
  expect tab.texts(css("p[aria-live]")) == ["Next is key 3."]
  tab.press("a")
  expect coach_says(tab) == "Strike the lit key, and stop the one before it."
}
