import test_tabs { BrowserTab, css, open_tab, wait }
import ../music/speaker { Speaker }
import ../steps {
  SilentSpeaker, beat_the_house, cut, finish, go_to_night, open_with_friend, win_by_hints,
}

with test_tabs, Speaker = SilentSpeaker {}

// Every legal reply to Maybe → Payday on the second night. Each of them wins.
const eight_replies: List<Text> = [
  "no cut",
  "Monday → Maybe",
  "Monday → Rain Again",
  "Rain Again → Monday",
  "Rain Again → Maybe",
  "Rain Again → Porch Light",
  "Payday → Rain Again",
  "Payday → Porch Light",
]

fn reply(tab: BrowserTab) -> Text {
  (_, some(arrow)) = tab.texts(css(".deed"))[1].cut_text(" cut ") else panic("a reply is a cut")
  if arrow == "nothing" { "no cut" } else { arrow }
}

// Only the second line may have a "Last time".
fn expect_last_time(tab: BrowserTab, earlier: Text?) {
  expected: List<Text> = if earlier is some(name) { ["Last time: {name}"] } else { [] }
  expect tab.texts(css(".story li:nth-child(2) .last-time")) == expected
  expect tab.count(css(".last-time")) == expected.size
}

// Makes the opening, which on the second night is Maybe → Payday, and waits for the reply.
fn open_with(tab: BrowserTab, opening: Str = css("#arrow-1-3")) -> Text {
  tab.click(opening)
  wait(2s)
  reply(tab)
}

// The first try has to give `after` as "Last time", and each later one the reply before it.
fn try_opening(
  tab: BrowserTab,
  times: Int,
  opening: Str = css("#arrow-1-3"),
  after: Text? = none,
) -> List<Text> {
  var given = List<Text>()
  for _ in 0..times {
    answer = open_with(tab, opening: opening)
    expect_last_time(tab, if given.is_empty() { after } else { given.last() })
    given.push(answer)
    tab.click("Start over")
  }

  given
}

test "seven tries of an opening get its seven replies, and gold can be won on the eighth" {
  tab = open_tab("/")
  expect try_opening(tab, 7, opening: "Cut Cold Coffee → Almost").sorted() == [
    "Almost → Cold Coffee",
    "Almost → No Reply",
    "No Reply → Confetti",
    "No Reply → Top Down",
    "Top Down → Confetti",
    "Top Down → No Reply",
    "no cut",
  ]
  beat_the_house(tab)
  expect tab.is_visible("A gold record!")
}

test "at every strength, a second round has every reply again, and doesn't begin with the last" {
  set_time_limit(120s)
  tab = open_tab("/?night=2")
  tab.type("Opponent", each("Full strength", "A regular", "Tipsy"))
  given = try_opening(tab, 16)
  expect given[..8].sorted() == eight_replies.sorted()
  expect given[8..].sorted() == eight_replies.sorted() and given[8] != given[7]
}

test "against a losing opening, full strength repeats its one winning reply, and Tipsy doesn't" {
  tab = open_tab("/")
  pass = css(".tray button")
  expect try_opening(tab, 3, opening: pass) == List.filled(3, "Almost → No Reply")
  tab.type("Opponent", "Tipsy")
  expect Set.of(try_opening(tab, 9, opening: pass)).size == 9
}

test "a round goes on after another strength, side, night, shuffle and opening" {
  tab = open_tab("/?night=2")
  first_four = try_opening(tab, 4)
  tab.type("Opponent", "Tipsy")
  _ = try_opening(tab, 1)
  tab.type("Opponent", "Full strength")
  tab.click("Play as Misty")
  _ = try_opening(tab, 1, opening: "Cut Almost → No Reply")
  tab.click("Play as Sunny")
  go_to_night(tab, "Closing Time")
  _ = try_opening(tab, 1, opening: "Cut Maybe → So-So")
  tab.click("Shuffle")
  _ = try_opening(tab, 1, opening: "Cut nothing")
  go_to_night(tab, "Happy Hour")
  _ = try_opening(tab, 1, opening: "Cut nothing")
  expect (first_four + try_opening(tab, 4, after: first_four[3])).sorted() == eight_replies.sorted()
}

test "two tabs that play at once each get a whole round" {
  (one, other) = (open_tab("/?night=2"), open_tab("/?night=2"))
  var ones = List<Text>(), others = List<Text>()
  for _ in 0..8 {
    cut(other, 1, 3)
    ones += try_opening(one, 1, after: ones.last())
    expect_last_time(other, others.last())
    others.push(reply(other))
    other.click("Start over")
  }

  expect ones.sorted() == eight_replies.sorted() and others.sorted() == eight_replies.sorted()
}

test "a reply that's undone counts, and one that's called off doesn't" {
  tab = open_tab("/?night=2")
  cut(tab, 1, 3)
  wait(1s)
  tab.click("Undo")
  undone = open_with(tab)
  expect_last_time(tab, none)
  tab.click("Undo")
  expect open_with(tab) != undone
  expect_last_time(tab, undone)
}

test "Last time outlasts a plan and Forget these, and stays while the reply stands" {
  tab = open_tab("/?night=2")
  first = open_with(tab)
  finish(tab)
  for control in ["Show me why", "Back to my game", "Go back to it", "Forget these"] {
    tab.click(control)
  }

  second = open_with(tab)
  expect second != first
  expect_last_time(tab, first)
  finish(tab)
  expect_last_time(tab, first)
  tab.click("Undo")
  expect reply(tab) == second and tab.is_visible("Sunny, pick a record")
  expect_last_time(tab, first)
}

test "a cut in a note's plan isn't a reply" {
  tab = open_tab("/")
  tab.type("Opponent", "Tipsy")
  pass = css(".tray button")
  var given = List<Text>()
  for _ in 0..3 {
    answer = open_with(tab, opening: pass)
    expect not given.has(answer)
    expect_last_time(tab, given.last())
    given.push(answer)
    finish(tab)
    for control in ["Start over", "Show me why", "Back to my game"] { tab.click(control) }
  }
}

test "going back to a reply that was the deciding slip gets another, which names it" {
  tab = open_tab("/")
  tab.type("Opponent", "Tipsy")
  var slip = open_with(tab, opening: "Cut nothing")
  if slip == "Almost → No Reply" {
    tab.click("Undo")
    slip = open_with(tab, opening: "Cut nothing")
  }

  win_by_hints(tab)
  tab.click("Go back to it")
  expect tab.is_visible("Misty is choosing…")
  expect_last_time(tab, none)
  wait(2s)
  expect reply(tab) != slip
  expect_last_time(tab, slip)
}

test "neither a reload nor a second tab has a Last time" {
  tab = open_tab("/?night=2")
  _ = try_opening(tab, 2)
  tab.reload()
  _ = try_opening(tab, 1)
  _ = try_opening(open_tab("/?night=2"), 1)
}

test "a friend's cuts don't count, and never have a Last time" {
  tab = open_with_friend()
  go_to_night(tab, "Happy Hour")
  var latest: Text? = none
  for _ in 0..2 {
    tab.type("Opponent", "A friend, on this device")
    for _ in 0..2 {
      tab.click("Cut Maybe → Payday")
      tab.click("Cut Monday → Maybe")
      expect_last_time(tab, none)
      tab.click("Start over")
    }

    tab.type("Opponent", "Full strength")
    latest = try_opening(tab, 1, after: latest).last()
  }
}
