import test_tabs { css, open_tab }
import ../music/speaker { Speaker }
import ../steps { SilentSpeaker, beat_the_house, lose_by_passing }

with test_tabs, Speaker = SilentSpeaker {}

test "a hint for the first cut makes a win silver, unless you start over" {
  (starts_over, metal) = each((true, "gold"), (false, "silver"))
  advice = "To win, cut Cold Coffee → Almost or cut Almost → Cold Coffee."
  tab = open_tab("/?night=1")
  expect tab.is_disabled("Start over")
  tab.click("Hint")
  expect tab.is_visible(advice) and tab.count(css(".advised")) == 2
  if starts_over {
    tab.click("Start over")
    expect not tab.is_visible(advice) and tab.count(css(".advised")) == 0
    expect tab.is_disabled("Start over")
  }

  beat_the_house(tab)
  expect tab.is_visible("A {metal} record!")
}

test "after going back to the first turn, you can start over and win gold" {
  tab = open_tab("/?night=1")
  way_back = each("Undo", "Go back to it")
  if way_back == "Undo" { tab.click("Cut nothing") } else { lose_by_passing(tab) }
  tab.click(way_back)
  expect tab.is_visible("Sunny, cut one arrow")
  tab.click("Start over")
  beat_the_house(tab)
  expect tab.is_visible("A gold record!")
}
