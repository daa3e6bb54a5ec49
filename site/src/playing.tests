import test_tabs { css, open_tab, wait }
import ./listening { Ear, heard }
import ./speaker { Speaker }

with test_tabs, Speaker = Ear {}

test "with help, each stroke stops the key before it, even after a reload" {
  tab = open_tab("/")
  tab.click("Stop my keys for me")
  tab.reload()
  expect tab.is_checked("Stop my keys for me")
  for letter in ["h", "j", "k", "k"] {
    tab.press(letter)
    wait(1s)
  }

  expect heard().filter(sound => sound.starts_with("you stop")) == ["you stop 1", "you stop 2"]
  expect tab.texts(css(".tally dd")) == ["120", "4", "0", "0"]
}
