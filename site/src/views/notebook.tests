import json
import test_tabs { BrowserTab, css, open_tab, wait }
import ../music/speaker { Speaker }
import ../puzzles/set_list { night }
import ../rules/jukebox { Arrow }
import ../state/tried { Attempt }
import ../steps {
  SilentSpeaker, beat_the_house, cut, desktop, finish, go_to_night, is_in_view, lose_by_passing,
  lose_the_last_night, open_with_friend, pick,
}

with test_tabs, Speaker = SilentSpeaker {}

fn notes(tab: BrowserTab) -> List<Text> { tab.texts(css(".note")) }

test "a finished game's opening is listed before the next first cut, and only then" {
  tab = lose_the_last_night()
  expect notes(tab).is_empty()
  tab.click("Try again")
  expect tab.is_visible("1 of 29 openings tried") and notes(tab) == ["Cut nothing loses"]
  cut(tab, 0, 1)
  expect notes(tab).is_empty()
}

fn replay_until(tab: BrowserTab, opening: Str, verdict: Str) {
  for _ in 0..40 {
    tab.click(opening)
    finish(tab, exit: if verdict == "Sunny wins" { "last" } else { "first" })
    is_done = tab.is_visible(verdict)
    tab.click("Start over")
    if is_done { return }
  }

  panic("the game never came out that way")
}

test "a note says what its opening was worth, whoever won, and is made just once" {
  set_time_limit(120s)
  tab = open_tab("/")
  tab.type("Opponent", "Tipsy")
  for _ in 0..2 {
    replay_until(tab, css(".tray button"), "Sunny wins")
    replay_until(tab, css("#arrow-1-0"), "Misty wins")
    expect notes(tab) == ["Cut nothing loses", "Almost → Cold Coffee can win"]
  }

  cut(tab, 4, 3)
  tab.click("Start over")
  expect tab.is_visible("2 of 9 openings tried") and tab.count("Show me why") == 1
}

test "a game that's left one pick from its end adds no note, and Undo removes none" {
  tab = open_tab("/")
  tab.click("Cut nothing")
  wait(10s)
  tab.click("Start over")
  expect notes(tab).is_empty()
  lose_by_passing(tab)
  tab.click("Undo")
  expect notes(tab) == ["Cut nothing loses"]
}

test "it's the opening that stood at the end that's noted, and not one that was undone" {
  tab = open_tab("/")
  cut(tab, 4, 3)
  tab.click("Undo")
  beat_the_house(tab)
  tab.click("Start over")
  expect notes(tab) == ["Cold Coffee → Almost can win"]
}

test "the three strengths share their notes, and games with a friend neither add nor show any" {
  tab = open_with_friend()
  cut(tab, 1, 0)
  tab.click("Cut nothing")
  pick(tab, [2, 3, 1, 2])
  tab.type("Opponent", "Tipsy")
  expect tab.count(css(".notebook")) == 0
  tab.type("Opponent", "Full strength")
  lose_by_passing(tab)
  for rival in ["Tipsy", "A regular", "Full strength"] {
    tab.type("Opponent", rival)
    expect notes(tab) == ["Cut nothing loses"]
  }

  tab.type("Opponent", "A friend, on this device")
  expect tab.count(css(".notebook")) == 0
}

test "each side of a shuffle has its own notes, which can differ on the same arrow" {
  tab = open_tab("/?shuffle=12")
  tab.click("Cut Old Letters → Lucky Dime")
  finish(tab)
  tab.click("Play as Misty")
  expect notes(tab).is_empty()
  tab.click("Cut Top Down → Rain Again")
  finish(tab)
  tab.click("Start over")
  expect notes(tab) == ["Top Down → Rain Again can win"]
  tab.click("Forget these")
  expect notes(tab).is_empty()
  tab.click("Play as Sunny")
  expect notes(tab) == ["Old Letters → Lucky Dime loses"]
}

test "each puzzle has its own notes, and forgetting them leaves the others and the awards" {
  tab = open_tab("/?night=1")
  beat_the_house(tab)
  (others, awards) = (["/?night=2", "/?shuffle=1"], tab.stored(:local, "awards"))
  for address in others {
    tab.visit(address)
    expect notes(tab).is_empty()
    tab.click("Cut nothing")
    finish(tab)
  }

  tab.visit("/?night=1")
  tab.click("Forget these")
  tab.reload()
  expect notes(tab).is_empty() and awards is not none and tab.stored(:local, "awards") == awards
  for address in others {
    tab.visit(address)
    expect notes(tab) == ["Cut nothing loses"]
  }
}

test "two tabs that play at once keep each other's notes, and don't bring back forgotten ones" {
  (one, other) = (open_tab("/?night=1"), open_tab("/?night=1"))
  one.click("Cut nothing")
  cut(other, 4, 3)
  for tab in [one, other] { finish(tab) }
  one.click("Try again")
  expect notes(one) == ["Cut nothing loses", "Top Down → Confetti loses"]
  one.click("Forget these")
  other.click("Try again")
  beat_the_house(other)
  other.reload()
  for tab in [one, other] { expect notes(tab) == ["Cold Coffee → Almost can win"] }
}

test "a note outlasts a reload, and no press on its plan's board makes a move" {
  tab = open_tab("/?night=8")
  tab.click("Cut So-So → Old Letters")
  finish(tab)
  tab.reload()
  expect notes(tab) == ["So-So → Old Letters loses"]
  expect tab.name_of(css(".wire:has(.mark)")) == "Cut So-So → Old Letters, tried: loses"
  screen = tab.screen()
  tab.click("Show me why")
  expect tab.is_visible("Misty’s plan has 11 endings") and tab.count(css(".ending")) == 11
  cut(tab, 2, 1)
  cut(tab, 9, 6)
  pick(tab, [0, 3])
  tab.press_in(css("#arrow-2-1"), "enter")
  wait(10s)
  expect tab.is_visible("What if… ending 1 of 11") and tab.count(css(".wire[role=button]")) == 0
  tab.click("Back to my game")
  expect tab.is_visible("Sunny, cut one arrow") and tab.is_disabled("Undo")
  expect tab.screen() == screen
}

test "each losing note has its own plan, in which a loop of zero is Sunny's best" {
  tab = open_tab("/?shuffle=12")
  for opening in ["Cut nothing", "Cut Old Letters → Lucky Dime"] {
    tab.click(opening)
    finish(tab)
    tab.click("Try again")
  }

  tab.click(css(".notebook li:first-child button"))
  tab.click(css(".notebook li:last-child button"))
  expect tab.is_visible("Misty cuts Porch Light → So-So, and then wins, whatever Sunny picks.")
  expect tab.texts(css(".journey")) == [
    "Porch Light, Lucky Dime, Monday, Old Letters, Cherry Pie, back to Lucky Dime: 0",
    "Porch Light, No Reply, Lucky Dime, back to Porch Light: −1",
  ]
  tab.press("escape")
  expect tab.is_focused(css(".notebook li:last-child button"))
}

fn open_first_notes_plan() -> BrowserTab {
  tab = open_tab("/")
  lose_by_passing(tab)
  tab.click("Try again")
  tab.click("Show me why")
  tab
}

test "gold can be won after reading a note and its plan, and outlasts a look at its own plan" {
  tab = open_first_notes_plan()
  expect tab.is_visible("Misty cuts Almost → No Reply, and then wins, whatever Sunny picks.")
  expect tab.texts(css(".journey")) == ["Cold Coffee, Almost, back to Cold Coffee: −5"]
  tab.click("Back to my game")
  beat_the_house(tab)
  expect tab.is_visible("A gold record!")
  (screen, awards) = (tab.screen(), tab.stored(:local, "awards"))
  tab.click("Show me why")
  tab.click("Back to my game")
  expect tab.screen() == screen and tab.stored(:local, "awards") == awards
  tab.click("Start over")
  expect notes(tab) == ["Cut nothing loses", "Cold Coffee → Almost can win"]
}

test "a hint closes a note's plan, and a second look at the plan doesn't undo its cost" {
  tab = open_first_notes_plan()
  tab.click("Hint")
  expect tab.is_visible("To win, cut Cold Coffee → Almost or cut Almost → Cold Coffee.")
  tab.click("Show me why")
  tab.click("Back to my game")
  beat_the_house(tab)
  expect tab.is_visible("A silver record!")
}

test "a note's plan falls silent when it's closed, even by picking the night or side in hand" {
  tab = open_first_notes_plan()
  (bars, hushes) = (Speaker.queue.calls.size, Speaker.hush.calls.size)
  control = each("Back to my game", "Play as Sunny", "Opening Time")
  if control == "Opening Time" { go_to_night(tab, control) } else { tab.click(control) }
  wait(10s)
  expect tab.is_visible("Sunny, cut one arrow")
  expect Speaker.queue.calls.size == bars and Speaker.hush.calls.size > hushes
}

test "noted openings carry marks that differ in shape and are read out, until the first cut" {
  tab = open_tab("/")
  lose_by_passing(tab)
  tab.click("Try again")
  cut(tab, 4, 3)
  finish(tab)
  tab.click("Try again")
  beat_the_house(tab)
  tab.reload()
  expect tab.count(css(".cabinet .mark")) == 3
  for (control, shape, name) in [
    (".tray button", "rect", "Cut nothing, tried: loses"),
    ("#arrow-4-3", "rect", "Cut Top Down → Confetti, tried: loses"),
    ("#arrow-0-1", "circle", "Cut Cold Coffee → Almost, tried: can win"),
  ] {
    expect tab.count(css("{control} .mark {shape}")) == 1 and tab.name_of(css(control)) == name
  }

  tab.click(css(".notebook li:first-child button"))
  expect tab.count(css(".cabinet .mark")) == 0
  tab.press("escape")
  tab.press_in(css(each(".tray button", "#arrow-4-3", "#arrow-0-1")), "enter")
  expect tab.count(css(".deed")) == 1 and tab.count(css(".mark")) == 0
}

test "with every opening of the last night tried, the last note's plan opens in view" {
  set_time_limit(120s)
  tab = open_tab("/?night=10")
  for opening in night(10).puzzle.starting_position(:sunny).moves() {
    saved = json.encode(Attempt { selection: :night(10), side: :sunny, opening })
    tab.store_file("tried/{saved}", saved.bytes)
  }

  tab.reload()
  expect tab.is_visible("29 of 29 openings tried")
  expect notes(tab).filter(note => not note.ends_with("loses")) == ["Maybe → Empty Chair can win"]
  tab.click(css(".notebook li:last-child button"))
  for box in tab.bounding_boxes(css(".board, .gist")) { expect is_in_view(box, desktop) }
}

test "older awards and settings are kept, and a damaged or impossible note is passed over" {
  tab = open_tab("/")
  tab.store(:local, "awards", `[{"night":1,"side":"misty","metal":"gold"}]`)
  tab.store(:local, "seats", `{"side":"misty","rival":"regular"}`)
  last_exit = Attempt {
    selection: :night(2),
    side: :misty,
    opening: :cut(Arrow { from: 4, to: 2 }),
  }

  tab.store_file("tried/impossible", json.encode(last_exit).bytes)
  tab.store_file("tried/damaged", "[1,".bytes)
  tab.reload()
  expect tab.is_visible("Night 2 · Happy Hour") and tab.is_visible("Misty, cut one arrow")
  expect tab.value("Opponent") == "regular" and notes(tab).is_empty()
  tab.click("Cut nothing")
  finish(tab)
  tab.reload()
  expect notes(tab) == ["Cut nothing loses"]
}
