import test_tabs { BrowserTab, css, open_tab }
import ../music/speaker { Speaker }
import ../steps {
  SilentSpeaker, cut, finish, go_to_night, lose_by_passing, lose_the_last_night, open_with_friend,
  pick, play_out,
}

with test_tabs, Speaker = SilentSpeaker {}

fn expect_arrows(tab: BrowserTab, look: Str, arrows: [Str]) {
  expect tab.count(css(".wire.{look}")) == arrows.size
  for arrow in arrows { expect tab.count(css("#arrow-{arrow}.{look}")) == 1 }
}

test "a plan has the winner's simplest cut, whatever was cut in the game, and lists its endings" {
  tab = lose_the_last_night()
  expect_arrows(tab, "cut", ["2-0"])
  tab.click("Show me why")
  expect tab.is_visible("Misty’s plan has 4 endings")
  expect tab.is_visible("Misty cuts Lucky Dime → Cherry Pie, and then wins, whatever Sunny picks.")
  expect tab.texts(css(".journey")) == [
    "Lucky Dime, Empty Chair, Cherry Pie, Maybe, back to Empty Chair: −3",
    "Lucky Dime, Last Train, back to Lucky Dime: −4",
    "Lucky Dime, Empty Chair, Cherry Pie, back to Empty Chair: −4",
    "Lucky Dime, Empty Chair, Maybe, back to Empty Chair: −7",
  ]
  expect tab.texts(css(".ending small")) == [
    "Loop: Empty Chair, Cherry Pie, Maybe",
    "Loop: Lucky Dime, Last Train",
    "Loop: Empty Chair, Cherry Pie",
    "Loop: Empty Chair, Maybe",
  ]
}

test "the board draws the chosen ending as a what-if, until the game is brought back" {
  tab = lose_the_last_night()
  (screen, looped) = (tab.screen(), tab.texts(css(".disc.looped")))
  tab.click("Show me why")
  expect tab.is_visible("What if… ending 1 of 4") and tab.count(css(".verdict")) == 0
  tab.click(css(".ending:last-child input"))
  expect tab.is_visible("What if… ending 4 of 4") and tab.count(css(".cabinet.what-if")) == 1
  expect tab.texts(css(".disc.looped .song")) == ["Empty Chair", "Maybe"]
  expect_arrows(tab, "cut", ["0-1"])
  expect_arrows(tab, "traveled", ["0-3"])
  expect_arrows(tab, "looped", ["3-4", "4-3"])
  if each(true, false) { tab.press("escape") } else { tab.click("Back to my game") }
  expect tab.screen() == screen and tab.texts(css(".disc.looped")) == looped
  expect_arrows(tab, "cut", ["2-0"])
  tab.click("Show me why")
  expect tab.is_visible("What if… ending 1 of 4")
}

test "after a winning opening, the plan starts from the loser's actual reply" {
  tab = open_with_friend()
  cut(tab, 1, 0)
  tab.click("Cut nothing")
  pick(tab, [2, 3, 1, 2])
  tab.click("Show me why")
  expect tab.is_visible("Sunny’s plan has 2 endings")
  expect tab.is_visible("From turn 3 on, Sunny wins, whatever Misty picks.")
  expect tab.texts(css(".journey")) == [
    "Cold Coffee, Almost, No Reply, Confetti, back to Almost: +1",
    "Cold Coffee, No Reply, Confetti, Almost, back to No Reply: +1",
  ]
}

test "if the last turn decided it, the game is the only ending" {
  tab = play_out([2, 4, 2])
  tab.click("Show me why")
  expect tab.is_visible("Misty’s plan has 1 ending") and tab.is_disabled("Next ending")
  expect tab.is_visible("The last turn decided it, so this is the game that was played.")
  expect tab.texts(css(".journey")) == ["Cold Coffee, No Reply, Top Down, back to No Reply: −1"]
}

test "the game's star and advice aren't drawn on a what-if, and come back after it" {
  tab = open_tab("/")
  cut(tab, 4, 3)
  finish(tab)
  tab.click("What would have won?")
  tab.click("Show me why")
  expect tab.count(css(".star, .advised")) == 0
  tab.press("escape")
  expect tab.count(css(".star")) == 1 and tab.count(css(".advised")) == 2
}

test "anything that acts on the game closes the plan, and then acts as usual" {
  tab = open_tab("/")
  lose_by_passing(tab)
  tab.click("Show me why")
  action = each("Undo", "Start over", "Shuffle", "Play as Misty", "u", "r", "Tipsy", "Happy Hour")
  match action {
    "u" | "r" => tab.press(action)
    "Tipsy" => tab.type("Opponent", action)
    "Happy Hour" => go_to_night(tab, action)
    else => tab.click(action)
  }

  expect tab.count(css(".plan, .what-if")) == 0
    and tab.has_text(css(".marquee h2"), "cut one arrow")
}

test "Escape closes a dialog before it closes the plan" {
  tab = open_tab("/")
  lose_by_passing(tab)
  tab.click("Show me why")
  tab.click("Set list")
  tab.press("escape")
  expect tab.count(css("dialog")) == 0 and tab.count(css(".plan")) == 1
  tab.press("escape")
  expect tab.count(css(".plan")) == 0
}

test "a plan can be read from the keyboard, and then gives the focus back" {
  tab = lose_the_last_night()
  tab.press_in("Show me why", "enter")
  tab.press("tab")
  expect tab.is_focused("Previous ending")
  tab.press("enter")
  expect tab.is_visible("What if… ending 4 of 4")
    and tab.is_checked(css(".ending:last-child input"))
  tab.press_in(css(".ending:last-child input"), "up")
  expect tab.is_visible("What if… ending 3 of 4")
  if each(true, false) { tab.press("escape") } else { tab.press_in("Back to my game", "enter") }
  expect tab.is_focused("Show me why")
}
