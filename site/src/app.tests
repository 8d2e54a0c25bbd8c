// These tests use the real synthesizer, so they run in Chromium.
import test_tabs { css, open_tab, wait }
import ./steps { cut }

with test_tabs

test "the first night can be won against the full-strength opponent, with sound" {
  tab = open_tab("/")
  cut(tab, 0, 1)
  wait(6s)
  while tab.is_visible("Sunny, pick a record") {
    tab.click("Hint")
    tab.click(css(":nth-child(1 of .advised)"))
    wait(4s)
  }

  expect tab.is_visible("Sunny wins") and tab.count(css(".sounding")) == 1
}
