import test_tabs { css, open_tab }
import ../music/speaker { Speaker }
import ../steps { SilentSpeaker, beat_the_house, cut }

with test_tabs, Speaker = SilentSpeaker {}

test "a shuffle that's shared by someone who plays Misty has the same moods for their friend" {
  tab = open_tab("/?shuffle=2")
  tab.click("Play as Misty")
  friend = open_tab(tab.address(), browser: "phone")
  expect friend.texts(css(".disc .mood")) == ["−5", "+4", "0", "−4", "+7", "−1", "+1"]
}

test "a reload in the middle of a rematch stays on the same night" {
  tab = open_tab("/")
  beat_the_house(tab)
  tab.click("Start over")
  cut(tab, 1, 0)
  tab.reload()
  expect tab.texts(css(".billing")) == ["Night 1 · Opening Time"]
}
