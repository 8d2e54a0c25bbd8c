import test_tabs { BrowserTab, css, open_tab }
import ../music/speaker { Speaker }
import ../steps {
  SilentSpeaker, beat_the_house, cut, lose_by_passing, play_out, sunnys_win, win_by_hints,
}

with test_tabs, Speaker = SilentSpeaker {}

fn first_night_caption(tab: BrowserTab) -> Text {
  tab.click("Set list")
  caption = tab.texts(css(".night small"))[0]
  tab.click("Close")
  caption
}

test "an unaided win at full strength earns gold, for that side only" {
  tab = open_tab("/")
  beat_the_house(tab)
  expect tab.is_visible("A gold record!")
  tab.visit("/")
  expect tab.is_visible("Night 2 · Happy Hour")
  expect first_night_caption(tab) == "5 records · won gold"
  tab.click("Play as Misty")
  expect first_night_caption(tab) == "5 records"
}

test "a hint, an undo or a weaker opponent makes it silver" {
  tab = open_tab("/")
  match each("hint", "undo", "go back", "regular", "tipsy") {
    "hint" => tab.click("Hint")
    "undo" => {
      cut(tab, 2, 3)
      tab.click("Undo")
    }
    "go back" => {
      lose_by_passing(tab)
      tab.click("Go back to it")
    }
    "regular" => tab.type("Opponent", "A regular")
    else => tab.type("Opponent", "Tipsy")
  }

  beat_the_house(tab)
  expect first_night_caption(tab) == "5 records · won silver"
}

test "silver can be bettered, and gold is never lost" {
  tab = open_tab("/")
  for takes_hint in [true, false, true] {
    if takes_hint { tab.click("Hint") }
    beat_the_house(tab)
    tab.click("Start over")
  }

  expect first_night_caption(tab) == "5 records · won gold"
}

test "a game with a friend earns nothing, but leads on to the next night" {
  tab = play_out(sunnys_win)
  expect first_night_caption(tab) == "5 records"
  tab.click("Next night")
  expect tab.is_visible("Night 2 · Happy Hour")
}

test "each win is hung under its own night beside the others, and a shuffle's isn't hung" {
  tab = open_tab("/")
  for address in ["/?night=3", "/?night=2", "/?shuffle=4"] {
    tab.visit(address)
    win_by_hints(tab)
  }

  tab.click("Set list")
  expect tab.texts(css(".night")).filter(night => night.contains("won"))
    == ["2. Happy Hour 5 records · won silver", "3. Two for the Road 7 records · won silver"]
}

test "two tabs that are open at once both keep their awards" {
  (sunny, misty) = (open_tab("/"), open_tab("/"))
  misty.click("Play as Misty")
  beat_the_house(sunny)
  beat_the_house(misty, side: "Misty")
  expect sunny.is_visible("Sunny wins") and misty.is_visible("Misty wins")
  later = open_tab("/")
  for side in ["Sunny", "Misty"] {
    later.click("Play as {side}")
    expect first_night_caption(later) == "5 records · won gold"
  }
}

test "the page opens at the first night that's still to win, or else at the last" {
  (missing, billing) = each((4, "Night 4 · Dealer’s Choice"), (0, "Night 10 · Closing Time"))
  won = List.filled_by(10, i => i + 1).filter(night => night != missing)
  tab = open_tab("/")
  tab.store(:local, "awards", json.encode(won.map(night => Award {
    night,
    side: :sunny,
    metal: :silver,
  })))

  tab.reload()
  expect tab.is_visible(billing)
}
