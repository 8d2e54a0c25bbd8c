import test_tabs { css, open_tab, wait }
import ../music/speaker { Speaker }
import ../steps { SilentSpeaker, cut, go_to_night, open_with_friend }

with test_tabs, Speaker = SilentSpeaker {}

test "nobody can move for the opponent, which answers just once" {
  tab = open_tab("/")
  cut(tab, 0, 1)
  expect tab.is_visible("Misty is choosing…")
  expect tab.is_disabled("Cut nothing") and tab.is_disabled("Hint")
  cut(tab, 2, 3)
  expect tab.count(css(".wire.cut")) == 1
  wait(1m)
  expect tab.is_visible("Sunny, pick a record") and tab.is_visible("Now playing: No Reply")
}

test "at full strength, the opponent punishes a pass from either side" {
  (side, verdict) = each(("Sunny", "Misty wins"), ("Misty", "Sunny wins"))
  button = each(".strip:first-child", ".strip:last-child")
  tab = open_tab("/")
  tab.click("Play as {side}")
  tab.click("Cut nothing")
  wait(20s)
  while tab.is_visible("{side}, pick a record") {
    tab.click(css(button))
    wait(20s)
  }

  expect tab.is_visible(verdict) and tab.is_visible("Try again")
  expect tab.stored(:local, "awards") is none
}

test "over many games, only the full-strength opponent never lets its win slip" {
  set_time_limit(120s)
  (rival, ever_slips) = each(("Full strength", false), ("A regular", true), ("Tipsy", true))
  tab = open_tab("/?night=2")
  tab.type("Opponent", rival)
  var has_slipped = false
  for _ in 0..25 {
    tab.click(css(".tray button", showing: "Cut nothing"))
    wait(12s)
    while tab.is_visible("Sunny, pick a record") {
      tab.click(css(".strip:last-child"))
      wait(12s)
    }

    if tab.count(css(".leader .sunny")) > 0 { has_slipped = true }
    tab.click("Start over")
  }

  expect has_slipped == ever_slips
}

test "interrupting the opponent's thinking calls off its move" {
  tab = open_tab("/")
  cut(tab, 0, 1)
  wait(1s)
  tab.click(each("Undo", "Start over", "Play as Misty"))
  wait(1m)
  expect tab.count(css(".wire.cuttable")) == 8 and tab.is_disabled("Undo")
}

test "Undo takes back the opponent's replies along with your choice" {
  tab = open_tab("/")
  cut(tab, 0, 1)
  wait(1m)
  tab.click("Undo")
  expect tab.is_visible("Sunny, cut one arrow") and tab.count(css(".wire.cut")) == 0
}

test "a hint shows the winning moves for one turn, or admits that there are none" {
  tab = open_with_friend()
  tab.click("Hint")
  expect tab.is_visible("To win, cut Cold Coffee → Almost or cut Almost → Cold Coffee.")
  expect tab.count(css(".advised")) == 2
  expect tab.count(css("#arrow-0-1.advised, #arrow-1-0.advised")) == 2
  cut(tab, 0, 1)
  expect tab.count(css(".advised")) == 0
  tab.click("Hint")
  expect tab.is_visible("Nothing wins from here unless Sunny slips.")
}

test "Misty plays the B-sides, and the seats are remembered" {
  tab = open_with_friend()
  tab.click("Play as Misty")
  tab.reload()
  expect tab.texts(css(".disc .mood")) == ["+4", "+1", "+6", "−8", "−5"]
  expect tab.is_visible("Misty, cut one arrow")
  tab.click("Cut nothing")
  expect tab.is_visible("Sunny, cut one arrow")
}

test "a game survives a press on your own seat, and a change of seats in another tab" {
  tab = open_with_friend()
  cut(tab, 0, 1)
  tab.click("Play as Sunny")
  open_tab("/").type("Opponent", "Tipsy")
  wait(1m)
  expect tab.is_visible("Misty, cut one arrow")
}

test "nothing that leaves the puzzle and the seats as they are takes away a turn" {
  tab = open_with_friend()
  (address, title) =
    each(("/?night=2&side=sunny", "Happy Hour"), ("/?night=3&side=misty", "Two for the Road"))
  tab.visit(address)
  tab.click("Cut nothing")
  turns = tab.texts(css(".deed"))
  match each("night", "seat", "opponent", "set list", "help", "sound", "hint") {
    "night" => go_to_night(tab, title)
    "seat" => tab.click(css(".seat[aria-pressed=true]"))
    "opponent" => tab.type("Opponent", "A friend, on this device")
    "set list" => tab.click("Set list")
    "help" => tab.click("Help")
    "sound" => tab.click("Turn sound off")
    else => tab.click("Hint")
  }

  tab.press("escape")
  expect turns.size == 1 and tab.texts(css(".deed")) == turns
}
