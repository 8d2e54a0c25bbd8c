import test_tabs { css, open_tab, wait }
import ../music/speaker { Speaker }
import ../steps { SilentSpeaker }

with test_tabs, Speaker = SilentSpeaker {}

test "the marquee gives your side's goal, and then says that the opponent may cut too" {
  tab = open_tab("/?night=1&side=misty")
  expect tab.texts(css(".detail"))
    == ["Press a bright arrow. You want a loop that adds up to 0 or less."]
  tab.click("Cut nothing")
  wait(1s)
  expect tab.texts(css(".detail")) == ["Sunny may cut an arrow too."]
  wait(1s)
  expect tab.texts(css(".deed")) == ["Misty cut nothing", "Sunny cut Maybe → Payday"]
  expect tab.texts(css(".detail")) == ["Now playing: Cherry Pie"]
}
