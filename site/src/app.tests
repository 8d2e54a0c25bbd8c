// These tests use the real synthesizer, so they run in Chromium.
import test_tabs { css, open_tab }
import ./steps { beat_the_house, finish, is_in_view, open_on_a_phone }

with test_tabs

test "the first night can be won against the full-strength opponent, with sound" {
  tab = open_tab("/")
  beat_the_house(tab)
  expect tab.is_visible("Sunny wins") and tab.count(css(".sounding")) == 1
}

test "the help opens and closes" {
  tab = open_tab("/")
  tab.click("Help")
  expect tab.has_text(css("dialog"), "Every record keeps a way out.")
  expect tab.has_text(css("dialog"), "Show me why")
    and tab.has_text(css("dialog"), "Cuts I’ve tried")
  expect tab.has_text(css("dialog"), "the house varies its reply where it can")
  tab.press("escape")
  expect tab.count(css("dialog")) == 0
}

test "on a phone, the help opens at its top" {
  tab = open_tab("/")
  tab.resize(390, 664)
  tab.click("Help")
  expect is_in_view(tab.bounding_box(css("dialog h2")), (390, 664))
}

test "the largest night stands upright on a phone, and fits" {
  tab = open_tab("/?night=10")
  tab.resize(360, 740)
  expect not tab.overflows_horizontally(css("html"))
  (first, last) =
    (tab.bounding_box(css("#record-0 .halo")), tab.bounding_box(css("#record-12 .halo")))
  expect first.x == last.x and first.width >= 44.0 and last.y + last.height <= 740.0
}

test "on a phone, the endings can be stepped through with the board in view" {
  set_time_limit(120s)
  screen = each((390, 664), (390, 844))
  tab = open_on_a_phone("/?night=10", screen)
  tab.click("Turn sound off")
  tab.click("Cut nothing")
  finish(tab)
  tab.click("Show me why")
  parts: List<Text> = [css(".marquee"), css(".board"), "Previous ending", "Back to my game"]
  next = tab.bounding_box("Next ending")
  for number in [1, 2, 3, 4, 1] {
    expect tab.is_visible("What if… ending {number} of 4")
      and tab.bounding_box("Next ending") == next
    for part in parts { expect is_in_view(tab.bounding_box(part), screen) }
    tab.tap("Next ending")
  }

  tab.tap(css(".ending:last-child .journey"))
  expect tab.is_visible("What if… ending 4 of 4") and not tab.overflows_horizontally(css("html"))
  for part in parts { expect is_in_view(tab.bounding_box(part), screen) }
}

// "Maybe" would be 31 pixels wide in the type that wider screens get.
test "on a phone, the song titles of the largest nights are enlarged" {
  tab = open_tab("/?night={each(9, 10)}")
  tab.resize(390, 800)
  expect tab.bounding_box(css(".song", text: "Maybe")).width >= 40.0
}

test "random use never breaks the page" {
  set_time_limit(120s)
  open_tab("/").run_random_steps(60)
}
