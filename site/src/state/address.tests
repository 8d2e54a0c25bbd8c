import test_tabs { css, open_tab }
import ../music/speaker { Speaker }
import ../steps { SilentSpeaker, beat_the_house, cut, go_to_night }

with test_tabs, Speaker = SilentSpeaker {}

test "a shuffle's address gives a friend the same jukebox" {
  tab = open_tab("/")
  tab.click("Shuffle")
  other = open_tab(tab.address(), browser: "phone")
  expect other.has_text(css(".billing"), "Shuffle no.")
  expect other.texts(css(".disc")) == tab.texts(css(".disc"))
}

test "an address that has both a night and a shuffle opens the night" {
  expect open_tab("/?night=3&shuffle=12").is_visible("Night 3 · Two for the Road")
}

test "a broken address opens the first night" {
  tab = open_tab(
    each("/?night=0", "/?night=11", "/?night=two", "/?shuffle=-1", "/?shuffle=99999999999999999999")
  )
  expect tab.is_visible("Night 1 · Opening Time")
}

test "a shuffle that's shared by someone who plays Misty has the same moods for their friend" {
  tab = open_tab("/?shuffle=2")
  tab.click("Play as Misty")
  friend = open_tab(tab.address(), browser: "phone")
  expect friend.texts(css(".disc .mood")) == ["−5", "+4", "0", "−4", "+7", "−1", "+1"]
}

test "a reload in the middle of a rematch stays on the same night" {
  tab = open_tab("/")
  beat_the_house(tab)
  tab.click("Start over")
  cut(tab, 1, 0)
  tab.reload()
  expect tab.texts(css(".billing")) == ["Night 1 · Opening Time"]
}

test "however a game was begun, its address gives that jukebox in any browser" {
  (side, other_side) = each(("Sunny", "Misty"), ("Misty", "Sunny"))
  tab = open_tab("/")
  tab.click("Play as {side}")
  beat_the_house(tab, side: side)
  tab.visit("/")
  match each("move", "side", "opponent", "night", "shuffle") {
    "move" => tab.click("Cut nothing")
    "side" => tab.click("Play as {other_side}")
    "opponent" => tab.type("Opponent", "Tipsy")
    "night" => go_to_night(tab, "Slow Dance")
    else => tab.click("Shuffle")
  }

  jukebox = css(".billing, .disc, .seat[aria-pressed=true]")
  friend = open_tab("/", browser: "phone")
  for remembered in [side, other_side] {
    friend.visit("/")
    friend.click("Play as {remembered}")
    friend.visit(tab.address())
    expect friend.texts(jukebox) == tab.texts(jukebox)
  }
}

test "an address with no side, or a broken one, opens from your remembered side" {
  tab = open_tab("/")
  tab.click("Play as Misty")
  tab.visit(each("/?shuffle=2", "/?shuffle=2&side=rainy"))
  expect tab.is_visible("Shuffle no. 2") and tab.is_visible("Misty, cut one arrow")
}
