// The ten nights, which grow from five records to thirteen.
import ../rules/jukebox { Jukebox, Mood, Record }
import ./puzzle { Puzzle }
import ./rack { Rack }

pub data Night { title: Text, puzzle: Puzzle }

pub const night_count = 10
pub type NightNumber = Int where 1 <= it <= night_count

pub fn night(number: NightNumber) -> Night { nights[number - 1] }

const nights: List<Night> = [
  racked(
    "Opening Time",
    [2, 3],
    [misty(-4, [1, 2]), sunny(-1, [0, 2]), sunny(-6, [3, 4]), misty(8, [1]), sunny(5, [2, 3])],
  ),
  racked(
    "Happy Hour",
    [2, 3],
    [sunny(-2, [1, 2]), sunny(1, [2, 3]), sunny(-3, [0, 1, 4]), misty(6, [2, 4]), misty(2, [2])],
  ),
  racked(
    "Two for the Road",
    [2, 3, 2],
    [
      misty(-7, [1, 3]),
      sunny(-9, [3, 4]),
      misty(-8, [0, 3]),
      sunny(2, [2, 5, 6]),
      sunny(-3, [1, 3]),
      misty(9, [2, 6]),
      sunny(3, [4]),
    ],
  ),
  racked(
    "Dealer’s Choice",
    [2, 3, 2],
    [
      sunny(1, [1, 2, 3]),
      sunny(3, [3, 4]),
      sunny(4, [3, 5]),
      misty(-9, [0, 5]),
      misty(7, [3, 6]),
      sunny(-2, [3, 6]),
      misty(9, [3, 5]),
    ],
  ),
  racked(
    "Slow Dance",
    [3, 2, 3],
    [
      misty(-5, [2, 3]),
      sunny(-3, [2, 4]),
      misty(4, [3, 5]),
      sunny(-9, [2, 6]),
      misty(-8, [1, 2]),
      sunny(2, [3, 4, 7]),
      sunny(8, [3, 5]),
      misty(9, [4]),
    ],
  ),
  racked(
    "Full House",
    [3, 4, 3],
    [
      misty(-3, [2, 3]),
      sunny(-9, [0, 3, 4]),
      misty(-2, [3]),
      misty(-5, [4, 6]),
      sunny(3, [1, 6, 7]),
      misty(5, [2, 3, 6]),
      sunny(6, [7, 8, 9]),
      sunny(-8, [6, 9]),
      misty(0, [5, 9]),
      sunny(7, [7]),
    ],
  ),
  racked(
    "Round Midnight",
    [3, 4, 3],
    [
      misty(-9, [2, 3]),
      misty(0, [0, 3]),
      misty(-5, [3, 5]),
      sunny(-6, [0, 5]),
      sunny(6, [1, 3, 6]),
      sunny(4, [3, 6, 8]),
      sunny(-1, [3, 4, 9]),
      misty(1, [4, 6]),
      sunny(-2, [6, 9]),
      misty(2, [7]),
    ],
  ),
  racked(
    "One More Nickel",
    [4, 3, 4],
    [
      misty(0, [2, 3]),
      sunny(2, [2, 4]),
      misty(-5, [1, 3]),
      sunny(-9, [0, 5, 6]),
      misty(-2, [2, 5, 7]),
      sunny(-3, [2, 6, 8]),
      sunny(6, [3, 8]),
      misty(4, [4, 5]),
      sunny(3, [7, 9, 10]),
      misty(7, [6]),
      sunny(5, [7]),
    ],
  ),
  racked(
    "Last Call",
    [4, 5, 4],
    [
      sunny(-3, [1, 2, 3]),
      misty(-1, [0, 3, 4]),
      misty(-9, [3, 5]),
      misty(-2, [5, 6]),
      misty(0, [3, 6, 7]),
      sunny(-7, [6, 8]),
      sunny(-6, [3, 7]),
      sunny(2, [6, 9]),
      sunny(4, [6, 9]),
      sunny(3, [6, 10, 12]),
      sunny(1, [12]),
      misty(-4, [8, 9]),
      misty(9, [11]),
    ],
  ),
  racked(
    "Closing Time",
    [4, 5, 4],
    [
      sunny(3, [1, 2, 3]),
      sunny(4, [3, 4]),
      misty(-7, [0, 3]),
      sunny(-8, [1, 4]),
      misty(1, [3, 6]),
      sunny(-9, [2, 3, 8]),
      sunny(0, [3, 5, 7]),
      misty(6, [4, 9, 10]),
      sunny(-5, [6, 11]),
      misty(7, [8, 11]),
      misty(-4, [9, 12]),
      misty(2, [9, 12]),
      sunny(9, [9]),
    ],
  ),
]

fn racked(title: Str, rows: [Int], records: [Record]) -> Night {
  jukebox = Jukebox.of(records) else panic("a night's records don't make a jukebox")
  Night { title, puzzle: Puzzle { rack: Rack { rows }, jukebox } }
}

fn sunny(mood: Mood, exits: [Int]) -> Record { Record { mood, picker: :sunny, exits } }
fn misty(mood: Mood, exits: [Int]) -> Record { Record { mood, picker: :misty, exits } }
