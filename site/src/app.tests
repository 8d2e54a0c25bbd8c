// These tests use the real synthesizer, so they run in Chromium.
import test_tabs { css, open_tab }
import ./steps { beat_the_house }

with test_tabs

test "the first night can be won against the full-strength opponent, with sound" {
  tab = open_tab("/")
  beat_the_house(tab)
  expect tab.is_visible("Sunny wins") and tab.count(css(".sounding")) == 1
}
