// Steps that the page tests share. Most of them play the first night:
//
//   0  Cold Coffee  −4  Misty picks 1 or 2
//   1  Almost       −1  Sunny picks 0 or 2
//   2  No Reply     −6  Sunny picks 3 or 4
//   3  Confetti     +8  Misty picks 1
//   4  Top Down     +5  Sunny picks 2 or 3
import test_tabs { BrowserTab, css, open_tab }
import ./music/score { Bar }
import ./music/speaker { Speaker }

pub data SilentSpeaker {}

pub SilentSpeaker is Speaker {
  fn queue(self, _bar: Bar) {}
  fn hush(self) {}
}

pub fn open_with_friend() -> BrowserTab {
  tab = open_tab("/")
  tab.type("Opponent", "A friend, on this device")
  tab
}

pub fn cut(tab: BrowserTab, from: Int, to: Int) { tab.click(css("#arrow-{from}-{to}")) }

pub fn pick(tab: BrowserTab, records: [Int]) {
  for id in records { tab.click(css("#record-{id}")) }
}
