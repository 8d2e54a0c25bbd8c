import test_tabs { BrowserTab, css, open_tab, wait }
import ../music/speaker { Speaker }
import ../steps { SilentSpeaker, beat_the_house, cut }

with test_tabs, Speaker = SilentSpeaker {}

// Every legal reply to Maybe → Payday on the second night.
const eight_replies: List<Text> = [
  "no cut",
  "Monday → Maybe",
  "Monday → Rain Again",
  "Rain Again → Monday",
  "Rain Again → Maybe",
  "Rain Again → Porch Light",
  "Payday → Rain Again",
  "Payday → Porch Light",
]

fn reply(tab: BrowserTab) -> Text {
  (_, some(arrow)) = tab.texts(css(".deed"))[1].cut_text(" cut ") else panic("a reply is a cut")
  if arrow == "nothing" { "no cut" } else { arrow }
}

// Makes the opening, which on the second night is Maybe → Payday, and waits for the reply.
fn open_with(tab: BrowserTab, opening: Str = css("#arrow-1-3")) -> Text {
  tab.click(opening)
  wait(2s)
  reply(tab)
}

fn try_opening(tab: BrowserTab, times: Int, opening: Str = css("#arrow-1-3")) -> List<Text> {
  var given = List<Text>()
  for _ in 0..times {
    given.push(open_with(tab, opening: opening))
    tab.click("Start over")
  }

  given
}

fn go_to_night(tab: BrowserTab, number: Int) {
  tab.click("Set list")
  tab.click(css(".night:nth-child({number})"))
}

test "seven tries of an opening get its seven replies, and gold can be won on the eighth" {
  tab = open_tab("/")
  expect try_opening(tab, 7, opening: "Cut Cold Coffee → Almost").sorted() == [
    "Almost → Cold Coffee",
    "Almost → No Reply",
    "No Reply → Confetti",
    "No Reply → Top Down",
    "Top Down → Confetti",
    "Top Down → No Reply",
    "no cut",
  ]
  beat_the_house(tab)
  expect tab.is_visible("A gold record!")
}

test "at every strength, a second round has every reply again, and doesn't begin with the last" {
  tab = open_tab("/?night=2")
  tab.type("Opponent", each("Full strength", "A regular", "Tipsy"))
  given = try_opening(tab, 16)
  expect given[..8].sorted() == eight_replies.sorted()
  expect given[8..].sorted() == eight_replies.sorted() and given[8] != given[7]
}

test "against a losing opening, full strength repeats its one winning reply, and Tipsy doesn't" {
  tab = open_tab("/")
  pass = css(".tray button")
  expect try_opening(tab, 3, opening: pass) == List.filled(3, "Almost → No Reply")
  tab.type("Opponent", "Tipsy")
  expect Set.of(try_opening(tab, 9, opening: pass)).size == 9
}

test "a round goes on after another strength, side, night, shuffle and opening" {
  tab = open_tab("/?night=2")
  first_four = try_opening(tab, 4)
  tab.type("Opponent", "Tipsy")
  _ = try_opening(tab, 1)
  tab.type("Opponent", "Full strength")
  tab.click("Play as Misty")
  _ = try_opening(tab, 1, opening: "Cut Almost → No Reply")
  tab.click("Play as Sunny")
  go_to_night(tab, 10)
  _ = try_opening(tab, 1, opening: "Cut Maybe → So-So")
  tab.click("Shuffle")
  _ = try_opening(tab, 1, opening: "Cut nothing")
  go_to_night(tab, 2)
  _ = try_opening(tab, 1, opening: "Cut nothing")
  expect (first_four + try_opening(tab, 4)).sorted() == eight_replies.sorted()
}

test "two tabs that play at once each get a whole round" {
  (one, other) = (open_tab("/?night=2"), open_tab("/?night=2"))
  var ones = List<Text>(), others = List<Text>()
  for _ in 0..8 {
    cut(other, 1, 3)
    ones += try_opening(one, 1)
    others.push(reply(other))
    other.click("Start over")
  }

  expect ones.sorted() == eight_replies.sorted() and others.sorted() == eight_replies.sorted()
}
