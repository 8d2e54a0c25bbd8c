import test_tabs { BrowserTab, css, open_tab, wait }
import ../music/speaker { Speaker }
import ../steps {
  SilentSpeaker, cut, lose_by_passing, open_with_friend, pick, play_out, sunnys_win,
}

with test_tabs, Speaker = SilentSpeaker {}

// Misty makes her only losing cut on the second turn, and Sunny has two more choices to make.
fn slip_early() -> BrowserTab {
  tab = open_with_friend()
  cut(tab, 1, 2)
  cut(tab, 0, 1)
  pick(tab, [2, 4, 3, 1, 0])
  tab
}

test "the sum has only the loop's records" {
  tab = play_out(sunnys_win)
  expect tab.is_visible("A cheerful ending")
  expect tab.texts(css(".sum li")) == ["−6 No Reply", "+8 Confetti", "−1 Almost", "= +1 Total"]
  expect tab.texts(css(".average"))
    == ["The average mood is about +0.33. The record before the loop didn’t count."]
}

test "a win without a slip is put down to the cut, which gets the star" {
  tab = play_out(sunnys_win)
  expect tab.is_visible("Turn 1: Sunny cut Cold Coffee → Almost.")
  expect tab.texts(css(".reason"))
    == ["From then on, Misty had no way out unless Sunny slipped, and Sunny never did."]
  expect tab.count(css(".star")) == 1 and tab.count(css("#arrow-0-1 .star")) == 1
  expect not tab.is_visible("What would have won?")
}

test "a slip is named, and the better move is kept secret until it's asked for" {
  tab = play_out([2, 4, 2])
  expect tab.is_visible("A heartbroken ending")
  expect tab.is_visible("Turn 5: Sunny went back to No Reply.")
  expect tab.texts(css(".reason"))
    == ["Just before it, Sunny could have forced a win. After it, Misty could, and never let go."]
  expect tab.count(css("#arrow-4-2 .star")) == 1 and tab.count(css(".advised")) == 0
  tab.click("What would have won?")
  expect tab.is_visible("The way to win was to pick Confetti.")
  expect tab.name_of(css(".advised")) == "Top Down → Confetti"
}

test "of several moves that would have won, two are named and every arrow is lit" {
  tab = slip_early()
  tab.click("What would have won?")
  expect tab.texts(css(".better"))
    == ["The way to win was to cut nothing or cut Cold Coffee → No Reply."]
  expect tab.count(css(".advised")) == 5
  for arrow in ["0-2", "2-3", "2-4", "4-2", "4-3"] {
    expect tab.count(css("#arrow-{arrow}.advised")) == 1
  }
}

test "going back to the slip lets it be put right" {
  tab = play_out([2, 4, 2])
  tab.click("Go back to it")
  expect tab.is_visible("Now playing: Top Down")
  pick(tab, [3, 1, 0])
  expect tab.is_visible("A cheerful ending")
  expect tab.texts(css(".average")) == ["The average mood is +0.40."]
}

test "going back passes over later choices, and stops just before the deciding one" {
  tab = slip_early()
  expect tab.is_visible("Turn 2: Misty cut Cold Coffee → Almost.")
  tab.click("What would have won?")
  tab.click("Go back to it")
  expect tab.texts(css(".deed")) == ["Sunny cut Almost → No Reply"]
  expect tab.is_visible("Misty, cut one arrow") and tab.count(css(".advised")) == 0
}

test "a pass can be the deciding choice, and going back to it takes back the opponent's cut too" {
  tab = open_tab("/")
  lose_by_passing(tab)
  expect tab.is_visible("Turn 1: Sunny cut nothing.") and tab.count(css(".star")) == 0
  tab.click("Go back to it")
  wait(10s)
  expect tab.is_visible("Sunny, cut one arrow") and tab.count(css(".deed, .wire.cut")) == 0
}

test "the turns are listed, and who was winning shows only at the end" {
  tab = play_out([2, 4])
  expect tab.count(css(".leader")) == 0
  pick(tab, [2])
  expect tab.texts(css(".deed")) == [
    "Sunny cut Cold Coffee → Almost",
    "Misty cut nothing",
    "Misty had to pick No Reply",
    "Sunny picked Top Down",
    "Sunny went back to No Reply",
  ]
  expect tab.count(css(".leader .sunny")) == 4
  expect tab.name_of(css("li:nth-child(5).deciding .leader")) == "Misty could force a win"
}

test "an ending can be sealed some turns after it's decided" {
  tab = play_out([2, 4, 3, 1, 0])
  expect tab.texts(css(".deciding .deed")) == ["Sunny cut Cold Coffee → Almost"]
  expect tab.count(css(".sealed")) == 1 and tab.count(css("li:nth-child(5) .sealed")) == 1
}

test "a loop of exactly zero is heartbroken, and the page says why" {
  tab = open_with_friend()
  tab.visit("/?shuffle=43")
  tab.click("Cut nothing")
  tab.click("Cut nothing")
  pick(tab, [2, 0])
  expect tab.texts(css(".sum li")) == ["−2 Monday", "+2 Porch Light", "= 0 Total"]
  expect tab.is_visible("Misty wins") and tab.count(css(".weather.rain")) == 1
  expect tab.texts(css(".average")) == ["The average mood is 0. Zero is nothing to celebrate."]
}

test "a slip late in a long game is named, with the records that didn't count and both ways to win" {
  tab = open_with_friend()
  tab.visit("/?night=2")
  tab.click("Cut Maybe → Rain Again")
  tab.click("Cut nothing")
  for title in ["Maybe", "Payday", "Rain Again", "Porch Light", "Rain Again"] {
    tab.click(css(".strip", showing: title))
  }

  expect tab.texts(css(".average"))
    == ["The average mood is −0.50. The 3 records before the loop didn’t count."]
  expect tab.is_visible("Turn 6: Sunny picked Porch Light.")
  expect tab.texts(css(".deed")).last() == "Misty had to go back to Rain Again"
  tab.click("What would have won?")
  expect tab.is_visible("The way to win was to pick Monday or pick Maybe.")
}
