import test_tabs { css, open_tab }
import ../music/speaker { Speaker }
import ../steps { SilentSpeaker, cut, go_to_night, lose_by_passing, open_with_friend }

with test_tabs, Speaker = SilentSpeaker {}

test "picking a night in the middle of a game starts afresh, and its address brings it back" {
  tab = open_tab("/?night=10")
  cut(tab, 11, 12)
  go_to_night(tab, "Two for the Road")
  expect tab.is_visible("Sunny, cut one arrow") and tab.address() == "/?night=3&side=sunny"
  tab.reload()
  expect tab.texts(css(".disc .mood")) == ["−7", "−9", "−8", "+2", "−3", "+9", "+3"]
}

test "going back from the set list by the night that's being played keeps its game" {
  tab = open_with_friend()
  cut(tab, 0, 1)
  go_to_night(tab, "Opening Time")
  expect tab.count(css("dialog")) == 0
  expect tab.texts(css(".deed")) == ["Sunny cut Cold Coffee → Almost"]
}

test "once a night is over, picking it again starts it afresh" {
  tab = open_tab("/")
  lose_by_passing(tab)
  go_to_night(tab, "Opening Time")
  expect tab.is_visible("Sunny, cut one arrow")
}

test "the set list marks just the night that's being played" {
  (address, night) = each(
    ("/", "1. Opening Time"),
    ("/?night=2&side=sunny", "2. Happy Hour"),
    ("/?night=3&side=misty", "3. Two for the Road"),
  )
  tab = open_tab(address)
  tab.click("Set list")
  expect tab.texts(css(".night[aria-pressed=true] strong")) == [night]
}
