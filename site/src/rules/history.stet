// A game together with every position that led to it.
import ./game { Game, Move }
import ./jukebox { Patron }

// Turn number i is `moves[i]`, which was made in `positions[i]`.
pub type History { pub readonly positions: List<Game>, pub readonly moves: List<Move> }
  claim @positions.size == @moves.size + 1
  claim every turn, move in @moves {
    @positions[turn].allows(move) and identical(@positions[turn + 1], @positions[turn].after(move))
  }

pub fn History.new(take start: Game) -> History {
  claim identical(result.positions, [old start])

  History { positions: [start], moves: [] }
}

pub fn History.game(self) -> Game { @positions[@moves.size] }

// A move that the rules don't allow changes nothing.
pub fn History.play(edit self, move: Move) -> Bool {
  claim result == (old @game()).allows(move)
  claim if result { @moves == old @moves + [move] } else { identical(self, old self) }
  claim identical(@positions[0], old @positions[0])

  game = @game()
  if not game.allows(move) { return false }
  @positions.push(game.after(move))
  @moves.push(move)
  true
}

// Goes back to just before a turn was taken.
pub fn History.rewind(edit self, turn: Int) {
  require 0 <= turn <= @moves.size
  claim @moves == old @moves[..turn]
  claim identical(@positions[..], old @positions[..turn + 1])

  @moves.truncate(turn)
  @positions.truncate(turn + 1)
}

// The latest turn on which one of these patrons had more than one move to choose from.
pub fn History.last_choice_by(self, patrons: [Patron]) -> Int? {
  claim if result is some(turn) {
    0 <= turn < @moves.size and has_a_choice(@positions[turn], patrons)
  }

  claim every turn in 0..@moves.size {
    if has_a_choice(@positions[turn], patrons) { result is some(latest) and turn <= latest }
  }

  @positions[..@moves.size].find_last_where(
    game => patrons.has(game.mover()) and game.moves().size > 1
  )
}

spec fn has_a_choice(game: Game, patrons: [Patron]) -> Bool {
  patrons.has(game.mover()) and any one: Move {
    any other: Move { one != other and game.allows(one) and game.allows(other) }
  }
}
