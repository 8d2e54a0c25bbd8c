// Nothing proves that dealing ends, so this deals every shuffle. It takes a few minutes:
//
//   stet build slow/every_shuffle.stet && tmp/every_shuffle
import ../site/src/puzzles/shuffle { shuffle_count, skip_easy_numbers }

// The page is frozen while it deals.
const longest_wait = 500ms

fn main() -> u8 {
  var skipped = 0, slowest = 0ms
  for number in 1..=shuffle_count {
    start = Clock.monotonic()
    if skip_easy_numbers(number) != number { skipped += 1 }
    time = Clock.monotonic() - start
    if time > longest_wait {
      Log.line("shuffle {number} took {time} to deal")
      return 1
    }

    slowest = max(slowest, time)
  }

  Console.print("Dealt all {shuffle_count}, each within {slowest}. Shuffle passes over {skipped}.")
  0
}
