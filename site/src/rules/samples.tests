import random
import ./game { Game, Move }
import ./history { History }
import ./jukebox { Arrow, Jukebox, Mood, Patron, Record }

// Its loops are 0 1 (-2), 1 3 (+1), 2 3 (+4) and 0 2 3 1 (+2).
pub fn diamond() -> Jukebox {
  Jukebox.of([
    Record { mood: 5, picker: :sunny, exits: [1, 2] },
    Record { mood: -7, picker: :misty, exits: [0, 3] },
    Record { mood: -4, picker: :misty, exits: [3] },
    Record { mood: 8, picker: :sunny, exits: [1, 2] },
  ]) else panic("the diamond is a jukebox")
}

pub fn cut(from: Int, to: Int) -> Move { :cut(Arrow { from, to }) }
pub fn follow(from: Int, to: Int) -> Move { :follow(Arrow { from, to }) }

// The diamond after these moves, with Sunny as the opener.
pub fn diamond_after(moves: [Move]) -> Game {
  var game = Game(diamond(), :sunny)
  for move in moves { game = game.after(move) }
  game
}

// Up to five records, with any arrows at all. Small moods make totals of zero common.
pub fn tangle(seed: Int) -> Jukebox {
  var rng = random.new(seed)
  ids = List.filled_by(rng.between(1, 5), id => id)
  records = ids.map(_ => {
    picker: Patron = if rng.chance(0.5) { :sunny } else { :misty }
    exit_count = rng.between(1, 3)
    Record { mood: rng.between(-3, 3), picker, exits: rng.sample(ids, exit_count) }
  })

  Jukebox.of(records) else panic("every record was given an exit")
}

// Sunny picks one of these moods from the first record, and it can then only repeat itself.
pub fn fan(moods: [Mood]) -> Jukebox {
  hub = Record { mood: 0, picker: :sunny, exits: List.filled_by(moods.size, i => i + 1) }
  ends = List.filled_by(moods.size, i => Record { mood: moods[i], picker: :misty, exits: [i + 1] })
  Jukebox.of([hub] + ends) else panic("a fan has from 1 to 18 moods")
}

pub fn diamond_history(moves: [Move]) -> History { history_of(diamond(), moves) }

pub fn history_of(jukebox: Jukebox, moves: [Move]) -> History {
  var history = History(Game(jukebox, :sunny))
  for move in moves { expect history.play(move) }
  history
}
