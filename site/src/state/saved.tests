import test_tabs { BrowserTab, css, open_tab }
import ../music/speaker { Speaker }
import ../steps { SilentSpeaker }

with test_tabs, Speaker = SilentSpeaker {}

fn seats_in(tab: BrowserTab) -> (Text, Text) {
  (tab.texts(css(".seat[aria-pressed=true] strong"))[0], tab.value("Opponent"))
}

test "choosing an opponent on a link to the other side leaves your side as you chose it" {
  tab = open_tab("/")
  tab.click("Play as Misty")
  tab.click("Play as Sunny")
  tab.visit("/?shuffle=12&side=misty")
  tab.type("Opponent", "Tipsy")
  expect seats_in(tab) == ("Misty", "tipsy")
  tab.visit("/?night=3")
  expect seats_in(tab) == ("Sunny", "tipsy")
}

test "a press on the side that a link gave you is remembered, and keeps the game" {
  tab = open_tab("/")
  tab.click("Play as Misty")
  tab.visit("/?night=2&side=sunny")
  tab.click("Cut Maybe → Payday")
  tab.click("Play as Sunny")
  expect tab.texts(css(".deed")) == ["Sunny cut Maybe → Payday"]
  tab.visit("/")
  expect seats_in(tab) == ("Sunny", "full")
}

test "a side that's chosen in one tab and an opponent in another are both remembered" {
  (first, second) = (open_tab("/?night=1"), open_tab("/?night=1"))
  first.click("Play as Misty")
  second.type("Opponent", "Tipsy")
  expect seats_in(second) == ("Sunny", "tipsy")
  expect seats_in(open_tab("/")) == ("Misty", "tipsy")
  first.click("Play as Sunny")
  expect seats_in(first) == ("Sunny", "full")
  expect seats_in(open_tab("/")) == ("Sunny", "tipsy")
}
