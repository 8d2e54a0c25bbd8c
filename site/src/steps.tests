// Steps that the page tests share. Most of them play the first night:
//
//   0  Cold Coffee  −4  Misty picks 1 or 2
//   1  Almost       −1  Sunny picks 0 or 2
//   2  No Reply     −6  Sunny picks 3 or 4
//   3  Confetti     +8  Misty picks 1
//   4  Top Down     +5  Sunny picks 2 or 3
import test_tabs { BoundingBox, BrowserTab, css, open_blank_tab, open_tab, wait }
import ./music/score { Bar }
import ./music/speaker { Speaker }

pub data SilentSpeaker {}

pub SilentSpeaker is Speaker {
  fn queue(self, _bar: Bar) {}
  fn hush(self) {}
}

pub fn open_with_friend() -> BrowserTab {
  tab = open_tab("/")
  tab.type("Opponent", "A friend, on this device")
  tab
}

// A window's width and height.
pub type Screen = (Int, Int)

// A tab is this size unless it's resized.
pub const desktop: Screen = (1280, 800)

pub fn open_on_a_phone(address: Str, screen: Screen) -> BrowserTab {
  tab = open_blank_tab()
  tab.add_touch_screen()
  tab.resize(screen.0, screen.1)
  tab.visit(address)
  tab
}

pub fn is_in_view(box: BoundingBox, screen: Screen) -> Bool {
  0.0 <= box.x <= F64(screen.0) - box.width and 0.0 <= box.y <= F64(screen.1) - box.height
}

pub fn go_to_night(tab: BrowserTab, title: Str) {
  tab.click("Set list")
  tab.click(css(".night", showing: title))
}

pub fn cut(tab: BrowserTab, from: Int, to: Int) { tab.click(css("#arrow-{from}-{to}")) }

pub fn pick(tab: BrowserTab, records: [Int]) {
  for id in records { tab.click(css("#record-{id}")) }
}

// In a game with a friend, Sunny makes a winning cut, Misty passes, and these records are picked.
pub fn play_out(records: [Int]) -> BrowserTab {
  tab = open_with_friend()
  cut(tab, 0, 1)
  tab.click("Cut nothing")
  pick(tab, records)
  tab
}

// Picks for `play_out`. The loop is No Reply, Confetti and Almost, and five bars are heard before
// its medley.
pub const sunnys_win = [2, 3, 1, 2]

// The page's only winning cut then leaves no way out of the loop of records 0 and 1.
pub fn lose_by_passing(tab: BrowserTab) {
  tab.click("Cut nothing")
  wait(10s)
  pick(tab, [0])
}

// Wins the first night whatever the page's patron cuts.
pub fn beat_the_house(tab: BrowserTab, side: Str = "Sunny") {
  cut(tab, 0, 1)
  wait(10s)
  while tab.is_visible("{side}, pick a record") {
    best = ["2-4", "4-3", "2-3", "1-2", "1-0"].first_where(arrow => is_safe(tab, arrow))
    tab.click(css("#arrow-{best else panic("there is a way to win")}"))
    wait(10s)
  }
}

fn is_safe(tab: BrowserTab, arrow: Str) -> Bool {
  is_trap = arrow == "2-4" and tab.count(css("#arrow-4-3.cut")) == 1
  tab.count(css("#arrow-{arrow}.choice")) == 1 and not is_trap
}

// Wins as Sunny on any puzzle, from any position that she can win.
pub fn win_by_hints(tab: BrowserTab) {
  wait(30s)
  while not tab.is_visible("Sunny wins") {
    tab.click("Hint")
    tab.click(css(".wire:nth-child(1 of .advised)"))
    wait(30s)
  }
}

// Plays on against the page until the game is over, always taking the first or the last exit.
pub fn finish(tab: BrowserTab, exit: Str = "last") {
  while tab.count(css(".verdict")) == 0 {
    strip = css(".strip:{exit}-child:enabled")
    if tab.count(strip) == 1 { tab.click(strip) } else { wait(3s) }
  }
}

// The game's loop is Empty Chair and Maybe.
pub fn lose_the_last_night() -> BrowserTab {
  tab = open_tab("/?night=10")
  tab.click("Cut nothing")
  finish(tab)
  tab
}
