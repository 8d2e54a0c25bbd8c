import test_tabs { BrowserTab, css, open_tab, wait }
import ../music/speaker { Speaker }
import ../puzzles/set_list { night }
import ../steps { SilentSpeaker, cut, open_with_friend, pick }

with test_tabs, Speaker = SilentSpeaker {}

test "a key that's held to hear a record doesn't pick it when your turn comes" {
  tab = open_tab("/")
  tab.click("Cut nothing")
  wait(3s)
  tab.focus(css("#record-0"))
  tab.key_down("enter")
  wait(2s)
  tab.key_repeat("enter")
  expect tab.texts(css(".marquee h2")) == ["Sunny, pick a record"]
}

fn expect_repeat_to_do_nothing(tab: BrowserTab, key: Str, held_for: Duration = 500ms) {
  tab.key_down(key)
  wait(held_for)
  (seen, heard) = (tab.screen(), Speaker.queue.calls.size)
  tab.key_repeat(key)
  expect tab.screen() == seen and Speaker.queue.calls.size == heard
}

test "every shortcut acts just once, however long it's held" {
  tab = open_with_friend()
  cut(tab, 0, 1)
  tab.click("Cut nothing")
  pick(tab, [2, 4])
  expect_repeat_to_do_nothing(tab, commands[each(0..commands.size)].keys)
}

// The key goes down during the opponent's turn, and repeats during yours.
test "every record and arrow acts just once, however long a key is held on it" {
  jukebox = night(1).puzzle.jukebox
  controls = List.filled_by(jukebox.records.size, id => "#record-{id}")
    + jukebox.arrows().map(arrow => "#arrow-{arrow.from}-{arrow.to}")
  tab = open_tab("/")
  cut(tab, 0, 1)
  tab.focus(css(controls[each(0..controls.size)]))
  expect_repeat_to_do_nothing(tab, each("enter", "space"), held_for: 10s)
}
