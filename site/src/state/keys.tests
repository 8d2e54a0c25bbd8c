import test_tabs { css, open_tab, wait }
import ../music/speaker { Speaker }
import ../steps { SilentSpeaker }

with test_tabs, Speaker = SilentSpeaker {}

test "a key that's held to hear a record doesn't pick it when your turn comes" {
  tab = open_tab("/")
  tab.click("Cut nothing")
  wait(3s)
  tab.focus(css("#record-0"))
  tab.key_down("enter")
  wait(1s)
  tab.key_repeat("enter")
  expect tab.texts(css(".marquee h2")) == ["Sunny, pick a record"]
}
