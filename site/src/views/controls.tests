import random
import test_tabs { BoundingBox, css, open_tab, wait }
import ../music/speaker { Speaker }
import ../steps { SilentSpeaker, beat_the_house, is_in_view, lose_by_passing, open_on_a_phone }

with test_tabs, Speaker = SilentSpeaker {}

test "a hint for the first cut makes a win silver, unless you start over" {
  (starts_over, metal) = each((true, "gold"), (false, "silver"))
  advice = "To win, cut Cold Coffee → Almost or cut Almost → Cold Coffee."
  tab = open_tab("/?night=1")
  expect tab.is_disabled("Start over")
  tab.click("Hint")
  expect tab.is_visible(advice) and tab.count(css(".advised")) == 2
  if starts_over {
    tab.click("Start over")
    expect not tab.is_visible(advice) and tab.count(css(".advised")) == 0
    expect tab.is_disabled("Start over")
  }

  beat_the_house(tab)
  expect tab.is_visible("A {metal} record!")
}

test "after going back to the first turn, you can start over and win gold" {
  tab = open_tab("/?night=1")
  way_back = each("Undo", "Go back to it")
  if way_back == "Undo" { tab.click("Cut nothing") } else { lose_by_passing(tab) }
  tab.click(way_back)
  expect tab.is_visible("Sunny, cut one arrow")
  tab.click("Start over")
  beat_the_house(tab)
  expect tab.is_visible("A gold record!")
}

table Control | selector: Str              | words: Str {
  tray        | ".tray > :last-child"      | ""
  hint        | ".controls button"         | "Hint"
  undo        | ".controls button"         | "Undo"
  start_over  | ".controls button"         | "Start over"
  go_back     | ".verdict button"          | "Go back to it"
  ask         | ".verdict button"          | "What would have won?"
  why         | "button"                   | "Show me why"
  own_seat    | ".seat[aria-pressed=true]" | ""
}

fn Control.target(self) -> Text { css("{@selector}:enabled", showing: @words) }

// The tray's last button makes a move while there's one to make, and then begins another game.
test "whatever was pressed, Start over works after any move or help, and gold can then be won" {
  var rng = random.new(each(1..=8))
  tab = open_tab("/?night=1")
  var has_begun = false
  for _ in 0..30 {
    offered = Control.all.filter(control => tab.count(control.target()) == 1)
    control = offered[rng.below(offered.size)]
    was_over = tab.count(css(".verdict")) == 1
    tab.click(control.target())
    match control {
      :start_over => has_begun = false
      :tray => has_begun = not was_over
      :hint | :undo | :go_back | :ask => has_begun = true
      :why | :own_seat => {}
    }

    if rng.below(4) > 0 { wait(5s) }
    expect tab.is_enabled("Start over") == has_begun
  }

  if has_begun { tab.click("Start over") } else { tab.press("escape") }
  beat_the_house(tab)
  expect tab.is_visible("A gold record!")
}

test "on a phone, a hint's words are on the screen after scrolling down to its button" {
  set_time_limit(120s)
  screen = each((390, 844), (390, 664), (320, 568), (844, 390))
  (night, advice) = each(
    (10, "To win, cut Maybe → Empty Chair."),
    (1, "Nothing wins from here unless Misty slips."),
  )
  tab = open_on_a_phone("/?night={night}", screen)
  if night == 1 {
    tab.tap("Cut nothing")
    wait(10s)
  }

  tab.scroll_by(css("html"), 0.0, 2000.0)
  tab.tap("Hint")
  expect is_in_view(tab.bounding_box(css(".detail", text: advice)), screen)
}

// How many pixels of a box's height are inside the window.
fn height_in_view(box: BoundingBox, height: Int) -> F64 {
  min(box.y + box.height, F64(height)) - max(box.y, 0.0)
}

test "from anywhere on the page, a hint shows its words and the board, and scrolls only if it must" {
  set_time_limit(120s)
  screen = each((390, 844), (390, 664), (320, 568), (844, 390), (820, 1180), (1280, 800))
  tab = open_on_a_phone("/?night={each(1, 10)}", screen)
  for distance in [0.0, 60.0, 130.0, 250.0, 400.0, 2000.0] {
    tab.press("r")
    tab.scroll_by(css("html"), 0.0, -2000.0)
    tab.scroll_by(css("html"), 0.0, distance)
    top = tab.bounding_box(css("h1")).y
    was_in_view = tab.bounding_boxes(css(".detail, .board")).all(box => is_in_view(box, screen))
    if is_in_view(tab.bounding_box("Hint"), screen) { tab.tap("Hint") } else { tab.press("h") }

    (words, board) = (tab.bounding_box(css(".detail")), tab.bounding_box(css(".board")))
    expect tab.has_text(css(".detail"), "To win, cut") and is_in_view(words, screen)

    // A page scrolls by whole pixels.
    room = F64(screen.1) - (board.y - words.y)
    expect height_in_view(board, screen.1) >= min(board.height, room) - 2.0
    if was_in_view { expect tab.bounding_box(css("h1")).y == top }
  }
}
