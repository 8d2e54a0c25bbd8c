import test_tabs { BrowserTab, css, open_tab, wait }
import ../music/speaker { Speaker }
import ../puzzles/set_list { night }
import ../steps { SilentSpeaker, cut, finish, lose_by_passing, open_with_friend, pick }

with test_tabs, Speaker = SilentSpeaker {}

test "a key that's held to hear a record doesn't pick it when your turn comes" {
  tab = open_tab("/")
  tab.click("Cut nothing")
  wait(3s)
  tab.focus(css("#record-0"))
  tab.key_down("enter")
  wait(2s)
  tab.key_repeat("enter")
  expect tab.texts(css(".marquee h2")) == ["Sunny, pick a record"]
}

fn expect_repeat_to_do_nothing(tab: BrowserTab, key: Str, held_for: Duration = 500ms) {
  tab.key_down(key)
  wait(held_for)
  (seen, heard) = (tab.screen(), Speaker.queue.calls.size)
  tab.key_repeat(key)
  expect tab.screen() == seen and Speaker.queue.calls.size == heard
}

test "every shortcut acts just once, however long it's held" {
  tab = open_with_friend()
  cut(tab, 0, 1)
  tab.click("Cut nothing")
  pick(tab, [2, 4])
  expect_repeat_to_do_nothing(tab, bindings[each(0..bindings.size)].keys)
}

// The key goes down during the opponent's turn, and repeats during yours.
test "every record and arrow acts just once, however long a key is held on it" {
  jukebox = night(1).puzzle.jukebox
  controls = List.filled_by(jukebox.records.size, id => "#record-{id}")
    + jukebox.arrows().map(arrow => "#arrow-{arrow.from}-{arrow.to}")
  tab = open_tab("/")
  cut(tab, 0, 1)
  tab.focus(css(controls[each(0..controls.size)]))
  expect_repeat_to_do_nothing(tab, each("enter", "space"), held_for: 10s)
}

test "once a game is over, H gives no advice and leaves its plan open" {
  tab = open_tab("/?night=1")
  lose_by_passing(tab)
  tab.press("h")
  expect tab.count(css(".better, .advised")) == 0
  tab.click("Show me why")
  tab.press("h")
  expect tab.is_visible("What if… ending 1 of 1")
  tab.click("Back to my game")
  tab.click("What would have won?")
  expect tab.texts(css(".better"))
    == ["The way to win was to cut Cold Coffee → Almost or cut Almost → Cold Coffee."]
  expect tab.count(css(".advised")) == 2
}

test "U leaves a note's plan open, since there's nothing to undo, and H closes it for a hint" {
  tab = open_tab("/?night=1")
  tab.click("Cut Almost → No Reply")
  finish(tab)
  tab.click("Try again")
  tab.click("Show me why")
  expect tab.is_visible("Misty cuts nothing, and then wins, whatever Sunny picks.")
  expect tab.texts(css(".journey")) == ["Cold Coffee, Almost, back to Cold Coffee: −5"]
  tab.press("u")
  expect tab.count(css(".plan")) == 1
  tab.press("h")
  expect tab.count(css(".plan")) == 0
  expect tab.is_visible("To win, cut Cold Coffee → Almost or cut Almost → Cold Coffee.")
}

// Its button is disabled then.
test "R works before any move, and so closes a note's plan and names the puzzle in the address" {
  tab = open_tab("/")
  lose_by_passing(tab)
  tab.visit("/")
  tab.click("Show me why")
  expect tab.is_disabled("Start over") and tab.address() == "/"
  tab.press("r")
  expect tab.is_visible("Sunny, cut one arrow") and tab.address() == "/?night=1&side=sunny"
}
