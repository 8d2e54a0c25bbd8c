// These tests use the real synthesizer, so they run in Chromium.
import test_tabs { css, open_tab }
import ./steps { beat_the_house }

with test_tabs

test "the first night can be won against the full-strength opponent, with sound" {
  tab = open_tab("/")
  beat_the_house(tab)
  expect tab.is_visible("Sunny wins") and tab.count(css(".sounding")) == 1
}

test "the help opens and closes" {
  tab = open_tab("/")
  tab.click("Help")
  expect tab.has_text(css("dialog"), "Every record keeps a way out.")
  tab.press("escape")
  expect tab.count(css("dialog")) == 0
}

test "the largest night stands upright on a phone, and fits" {
  tab = open_tab("/?night=10")
  tab.resize(360, 740)
  expect not tab.overflows_horizontally(css("html"))
  (first, last) =
    (tab.bounding_box(css("#record-0 .halo")), tab.bounding_box(css("#record-12 .halo")))
  expect first.x == last.x and first.width >= 44.0 and last.y + last.height <= 740.0
}

test "random use never breaks the page" {
  set_time_limit(120s)
  open_tab("/").run_random_steps(60)
}
