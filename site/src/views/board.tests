import test_tabs { css }
import ../music/speaker { Speaker }
import ../puzzles/set_list { night, night_count }
import ../steps { SilentSpeaker, cut, open_with_friend, pick }

with test_tabs, Speaker = SilentSpeaker {}

test "each record shows its song, its mood and who picks next" {
  tab = open_with_friend()
  expect tab.texts(css(".disc .song"))
    == ["Cold Coffee", "Almost", "No Reply", "Confetti", "Top Down"]
  expect tab.texts(css(".disc .mood")) == ["−4", "−1", "−6", "+8", "+5"]
  expect List.filled_by(5, id => tab.count(css("#record-{id} .face.sunny"))) == [0, 1, 1, 0, 1]
  expect tab.texts(css("#record-0 .sticker")) == ["START"]
}

test "an arrow lies between its records and points at the second" {
  tab = open_with_friend()
  expect tab.count(css(".wire")) == 9
  expect tab.attribute(css("#record-1"), "transform") == "translate(202 84)"
  expect tab.attribute(css("#record-2"), "transform") == "translate(320 288)"
  expect tab.attribute(css("#record-4"), "transform") == "translate(556 288)"
  expect tab.attribute(css("#arrow-1-2"), "transform") == "translate(261 186) rotate(60)"
  expect tab.attribute(css("#arrow-2-4"), "transform") == "translate(438 310) rotate(0)"
  expect tab.attribute(css("#arrow-4-2"), "transform") == "translate(438 266) rotate(180)"
}

test "a record's last exit can't be cut, and the page says why" {
  tab = open_with_friend()
  cut(tab, 0, 1)
  cut(tab, 0, 2)
  expect tab.is_visible("That’s the only way out of Cold Coffee, so it has to stay.")
  expect tab.name_of(css(".wire.cut")) == "Cold Coffee → Almost, which is cut"
  expect tab.is_visible("Misty, cut one arrow")
}

test "on every night, each arrow but a record's last exit is offered for cutting" {
  tab = open_with_friend()
  for number in 1..=night_count {
    tab.visit("/?night={number}")
    records = night(number).puzzle.jukebox.records
    expect tab.count(css(".wire")) == records.sum(record => record.exits.size)
    for from, record in records {
      look = if record.exits.size > 1 { "cuttable" } else { "idle" }
      for to in record.exits { expect tab.count(css("#arrow-{from}-{to}.{look}")) == 1 }
    }
  }
}

test "play can't follow an arrow that's cut or missing" {
  tab = open_with_friend()
  cut(tab, 0, 1)
  tab.click("Cut nothing")
  pick(tab, [1, 4])
  expect tab.is_visible("Now playing: Cold Coffee")
  expect tab.texts(css(".disc.choice .song")) == ["No Reply"]
}

test "the buttons say what each pick leads to, and the board then lights only the loop" {
  tab = open_with_friend()
  tab.click("Cut nothing")
  tab.click("Cut nothing")
  expect tab.texts(css(".strip")) == ["Almost −1 Sunny picks next", "No Reply −6 Sunny picks next"]
  pick(tab, [2, 4])
  expect tab.texts(css(".strip"))
    == ["No Reply −6 Ends it: the loop is −1", "Confetti +8 Misty picks next"]
  tab.click(css(".strip", showing: "No Reply"))
  expect tab.is_visible("Misty wins")
  expect tab.is_visible("The loop adds up to −1, so the medley is heartbroken.")
  expect tab.texts(css(".disc.looped .song")) == ["No Reply", "Top Down"]
  expect tab.count(css(".wire.looped")) == 2
  expect tab.name_of(css(".wire.traveled")) == "Cold Coffee → No Reply"
  expect tab.texts(css(".sticker")) == ["START", "3", "4"]
}

test "a double click on one of the jukebox's buttons makes just one move" {
  tab = open_with_friend()
  tab.double_click("Cut nothing")
  expect tab.texts(css(".deed")) == ["Sunny cut nothing"]
}

test "the game can be played from the keyboard" {
  tab = open_with_friend()
  tab.press_in("Cut Cold Coffee → Almost", "enter")
  tab.press_in("Cut Top Down → Confetti", "space")
  tab.press_in("No Reply, mood −6, Sunny picks next", "enter")
  tab.press("h")
  expect tab.is_visible("To win, pick Confetti.")
  tab.press("u")
  expect tab.is_visible("Misty, cut one arrow")
  tab.press("r")
  expect tab.is_visible("Sunny, cut one arrow")
  tab.press("m")
  expect tab.is_visible("Turn sound on")
}
