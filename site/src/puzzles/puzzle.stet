import ../rules/forecast { can_force_win, favorite }
import ../rules/game { Game, first_record }
import ../rules/jukebox { Jukebox, Patron }
import ./rack { Rack }

// A jukebox with a place for each record, set up for Sunny to cut first.
pub data Puzzle { rack: Rack, jukebox: Jukebox }

pub fn Puzzle.starting_position(self, opener: Patron) -> Game {
  Game(if opener == :sunny { @jukebox } else { @jukebox.flipped() }, opener)
}

// In a fair puzzle, whoever cuts first can win, but not by passing. So the ending always comes from
// somebody's choice, and never from the deal.
pub fn Puzzle.is_fair(self) -> Bool {
  claim if result { is_won_only_by_cutting(self) }

  reaches_every_record(@jukebox) and @needs_a_cut(:sunny) and @needs_a_cut(:misty)
}

pub spec fn is_won_only_by_cutting(puzzle: Puzzle) -> Bool {
  every opener: Patron {
    can_force_win(puzzle.starting_position(opener), opener)
      and not can_force_win(puzzle.starting_position(opener).after(:pass), opener)
  }
}

fn Puzzle.needs_a_cut(self, opener: Patron) -> Bool {
  game = @starting_position(opener)
  favorite(game.after(:pass)) != opener and favorite(game) == opener
}

fn reaches_every_record(jukebox: Jukebox) -> Bool {
  var reached = Set<Int>(), waiting: List<Int> = [first_record]
  while waiting.pop() is some(id) {
    if reached.add(id) { waiting.extend(jukebox.records[id].exits) }
  }

  reached.size == jukebox.records.size
}
