import test_tabs { BrowserTab, becomes_true, css, open_tab, wait }
import ../music/score { Bar, medley_bar, phrase, snip }
import ../music/speaker { Speaker }
import ../puzzles/set_list { night_count }
import ../rules/jukebox { Mood }
import ../steps {
  SilentSpeaker, cut, finish, lose_the_last_night, open_with_friend, pick, play_out, sunnys_win,
}

with test_tabs, Speaker = SilentSpeaker {}

fn heard() -> List<Bar> { Speaker.queue.calls.map(call => call.args.bar) }

test "each record is heard as it comes up" {
  _ = play_out(sunnys_win)
  expect heard()[..5] == [snip(), phrase(-4), phrase(-6), phrase(8), phrase(-1)]
}

test "pressing a record that can't be picked plays its phrase" {
  pick(open_with_friend(), [4])
  expect heard() == [phrase(5)]
}

test "the medley goes round only the loop, and lights the record that it's playing" {
  tab = play_out(sunnys_win)
  wait(100ms)
  for number, song in ["No Reply", "Confetti", "Almost", "No Reply"] {
    expect tab.texts(css(".sounding .song")) == [song]
    expect heard()[5 + number..] == [medley_bar([-6, 8, -1], :sunny, number)]
    wait(1600ms)
  }
}

test "the medley stops at once when it's asked to, or when its game is left" {
  tab = play_out(sunnys_win)
  hushes = Speaker.hush.calls.size
  tab.click(each("Pause medley", "Turn sound off", "Undo", "Start over", "Play as Misty"))
  expect Speaker.hush.calls.size > hushes
  wait(1m)
  expect heard().size == 6
}

test "a new ending gets its own medley, from the top, even after a pause" {
  tab = play_out(sunnys_win)
  wait(2s)
  tab.click("Pause medley")
  tab.click("Undo")
  pick(tab, [0])
  expect heard().last() == medley_bar([-4, -6, 8, -1], :misty, 0)
}

test "the sound stays off after a reload, until it's turned on" {
  tab = open_with_friend()
  tab.click("Turn sound off")
  tab.reload()
  pick(tab, [4])
  tab.click("Turn sound on")
  pick(tab, [3])
  expect heard() == [phrase(8)]
}

test "turning the sound off in another tab stops this one's medley" {
  _ = play_out(sunnys_win)
  other = open_tab("/")
  hushes = Speaker.hush.calls.size
  other.click("Turn sound off")
  wait(1m)
  expect Speaker.hush.calls.size == hushes + 2 and heard().size == 6
}

test "a record's phrase can't break into the medley, but can be heard while that's paused" {
  tab = play_out(sunnys_win)
  pick(tab, [4])
  expect heard().size == 6
  tab.click("Pause medley")
  pick(tab, [4])
  expect heard()[6..] == [phrase(5)]
}

// The seventh night opens with You Left, whose last note begins after 1.7 seconds.
test "the opponent doesn't cut off the last note of the slowest phrase" {
  tab = open_tab("/?night=7")
  tab.click("Cut nothing")
  expect becomes_true(5s, () => heard() == [phrase(-9)])
  wait(2s)
  expect heard().size == 1
}

test "on every night and from either side, the opponent hears each record out before it picks" {
  tab = open_tab("/?night={each(1..=night_count)}&side={each("sunny", "misty")}")
  tab.click("Cut nothing")
  expect becomes_true(5s, () => heard().size == 1)
  while tab.count(css(".verdict")) == 0 {
    if not tab.has_text(css(".marquee h2"), "is choosing") {
      tab.click(css(".strip:last-child"))
      continue
    }

    (bars, hushes) = (heard(), Speaker.hush.calls.size)
    wait(bars[bars.size - 1].length)
    expect Speaker.hush.calls.size == hushes
    expect becomes_true(1s, () => heard().size > bars.size)
  }
}

// Expects a press to stop what's playing, and to start just these bars in the next four seconds.
fn expect_cue(tab: BrowserTab, target: Str, bars: [Bar]) {
  (count, hushes) = (heard().size, Speaker.hush.calls.size)
  tab.click(target)
  wait(4s)
  expect Speaker.hush.calls.size > hushes and heard()[count..] == bars
}

fn sad_bars(moods: [Mood]) -> List<Bar> { [0, 1].map(bar => medley_bar(moods, :misty, bar)) }

test "each ending's medley plays from the top in place of any other, and then the game's does" {
  tab = lose_the_last_night()
  expect_cue(tab, "Show me why", sad_bars([-8, 4, 1]))
  expect tab.texts(css(".sounding .song")) == ["Cherry Pie"]
  expect_cue(tab, css(".ending:last-child input"), sad_bars([-8, 1]))
  expect_cue(tab, "Previous ending", sad_bars([-8, 4]))
  expect_cue(tab, "Back to my game", sad_bars([-8, 1]))
}

test "the medley goes on when a plan's only ending is the game itself" {
  tab = play_out([2, 4, 2])
  expect_cue(tab, "Show me why", sad_bars([-6, 5]))
  expect_cue(tab, "Back to my game", sad_bars([-6, 5]))
}

test "a plan's pause holds from one ending to the next, and ends with the plan" {
  tab = lose_the_last_night()
  tab.click("Show me why")
  expect_cue(tab, "Pause medley", [])
  tab.click("Next ending")
  expect_cue(tab, "Play medley", sad_bars([3, -7]))
  tab.click("Pause medley")
  expect_cue(tab, "Back to my game", sad_bars([-8, 1]))
  expect_cue(tab, "Show me why", sad_bars([-8, 4, 1]))
}

test "a game that was paused is still paused after its plan has played" {
  tab = lose_the_last_night()
  tab.click("Pause medley")
  expect_cue(tab, "Show me why", sad_bars([-8, 4, 1]))
  expect_cue(tab, "Back to my game", [])
}

test "a plan's medley stops when the sound is turned off, or when its game is left" {
  tab = play_out(sunnys_win)
  tab.click("Show me why")
  expect_cue(tab, each("Turn sound off", "Undo", "Start over", "Shuffle"), [])
}

// Night 10 before its first cut, with two losing notes. The first one's plan is open.
fn open_first_of_two_plans() -> BrowserTab {
  tab = lose_the_last_night()
  tab.click("Try again")
  cut(tab, 0, 1)
  finish(tab)
  tab.click("Try again")
  tab.click(css(".notebook li:first-child button"))
  tab
}

test "asking again for the plan that's open keeps its pause, and another plan opens playing" {
  tab = open_first_of_two_plans()
  tab.click("Next ending")
  tab.click("Pause medley")
  tab.click(css(".notebook li:first-child button"))
  expect tab.is_visible("What if… ending 1 of 4") and tab.is_visible("Play medley")
  tab.click(css(".notebook li:last-child button"))
  expect tab.is_visible("Pause medley")
}

test "asking again for the ending that's playing doesn't break into its medley" {
  tab = open_first_of_two_plans()
  wait(4s)
  (count, hushes) = (heard().size, Speaker.hush.calls.size)
  tab.click(css(".notebook li:first-child button"))
  wait(3s)
  expect Speaker.hush.calls.size == hushes
  expect heard()[count..] == [medley_bar([-8, 4, 1], :misty, 2)]
}

test "a game's pause ends with that game, even if it's left from its plan" {
  tab = play_out(sunnys_win)
  tab.click("Pause medley")
  tab.click("Show me why")
  tab.click("Undo")
  pick(tab, sunnys_win[1..])
  expect tab.is_visible("Pause medley") and heard().last() == medley_bar([-6, 8, -1], :sunny, 0)
}
