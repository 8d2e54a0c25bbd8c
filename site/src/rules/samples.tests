import ./game { Game, Move }
import ./jukebox { Arrow, Jukebox, Record }

// Its loops are 0 1 (-2), 1 3 (+1), 2 3 (+4) and 0 2 3 1 (+2).
pub fn diamond() -> Jukebox {
  Jukebox.of([
    Record { mood: 5, picker: :sunny, exits: [1, 2] },
    Record { mood: -7, picker: :misty, exits: [0, 3] },
    Record { mood: -4, picker: :misty, exits: [3] },
    Record { mood: 8, picker: :sunny, exits: [1, 2] },
  ]) else panic("the diamond is a jukebox")
}

pub fn cut(from: Int, to: Int) -> Move { :cut(Arrow { from, to }) }
pub fn follow(from: Int, to: Int) -> Move { :follow(Arrow { from, to }) }

// The diamond after these moves, with Sunny as the opener.
pub fn diamond_after(moves: [Move]) -> Game {
  var game = Game(diamond(), :sunny)
  for move in moves { game = game.after(move) }
  game
}
