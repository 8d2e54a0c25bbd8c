import random
import test_tabs { BrowserTab, css, open_tab }
import ../music/speaker { Speaker }
import ../rules/jukebox { Patron }
import ../steps { SilentSpeaker }

with test_tabs, Speaker = SilentSpeaker {}

fn seats_in(tab: BrowserTab) -> (Text, Text) {
  (tab.texts(css(".seat[aria-pressed=true] strong"))[0], tab.value("Opponent"))
}

test "choosing an opponent on a link to the other side leaves your side as you chose it" {
  tab = open_tab("/")
  tab.click("Play as Misty")
  tab.click("Play as Sunny")
  tab.visit("/?shuffle=12&side=misty")
  tab.type("Opponent", "Tipsy")
  expect seats_in(tab) == ("Misty", "tipsy")
  tab.visit("/?night=3")
  expect seats_in(tab) == ("Sunny", "tipsy")
}

test "a press on the side that a link gave you is remembered, and keeps the game" {
  tab = open_tab("/")
  tab.click("Play as Misty")
  tab.visit("/?night=2&side=sunny")
  tab.click("Cut Maybe → Payday")
  tab.click("Play as Sunny")
  expect tab.texts(css(".deed")) == ["Sunny cut Maybe → Payday"]
  tab.visit("/")
  expect seats_in(tab) == ("Sunny", "full")
}

test "a side that's chosen in one tab and an opponent in another are both remembered" {
  (first, second) = (open_tab("/?night=1"), open_tab("/?night=1"))
  first.click("Play as Misty")
  second.type("Opponent", "Tipsy")
  expect seats_in(second) == ("Sunny", "tipsy")
  expect seats_in(open_tab("/")) == ("Misty", "tipsy")
  first.click("Play as Sunny")
  expect seats_in(first) == ("Sunny", "full")
  expect seats_in(open_tab("/")) == ("Sunny", "tipsy")
}

test "after any choices and links in two tabs, a new tab has the latest side and opponent chosen" {
  set_time_limit(120s)
  var rng = random.new(each(1..=6))
  tabs = [open_tab("/"), open_tab("/")]
  var latest = Seats {}, in_tab = [Seats {}, Seats {}]
  for _ in 0..16 {
    at = rng.below(tabs.size)
    patron = Patron.all[rng.below(Patron.all.size)]
    others = Rival.all.filter(rival => rival != in_tab[at].rival)
    match rng.below(3) {
      0 => {
        tabs[at].click("Play as {patron.title}")
        in_tab[at].side = patron
        latest.side = patron
      }
      1 => {
        rival = others[rng.below(others.size)]
        tabs[at].type("Opponent", rival.label)
        in_tab[at].rival = rival
        latest.rival = rival
      }
      else => {
        tabs[at].visit("/?night=2&side={patron.name}")
        in_tab[at] = Seats { side: patron, rival: latest.rival }
      }
    }

    newcomer = open_tab("/")
    for (tab, seats) in [(tabs[0], in_tab[0]), (tabs[1], in_tab[1]), (newcomer, latest)] {
      expect seats_in(tab) == (seats.side.title, seats.rival.name)
    }

    newcomer.close()
  }
}

// A tab that's frozen doesn't hear what the others save.
test "a choice is added to what's saved now, even in a tab that has missed another's" {
  tab = open_tab("/")
  tab.store(:local, "seats", `{"side":"misty","rival":"regular"}`, is_heard: false)
  (choice, expected) = each(("Play as Sunny", ("Sunny", "regular")), ("Tipsy", ("Misty", "tipsy")))
  if choice == "Tipsy" { tab.type("Opponent", choice) } else { tab.click(choice) }
  expect seats_in(open_tab("/")) == expected
}
