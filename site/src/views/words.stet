// How the page puts a game into words.
import ../music/songs { song }
import ../rules/game { Game, Move }
import ../rules/jukebox { Arrow }

pub fn signed(number: Int) -> Text {
  if number > 0 { "+{number}" } else if number < 0 { "−{-number}" } else { "0" }
}

pub fn title(game: Game, id: Int) -> Text { song(game.jukebox.records[id].mood).title }

pub fn route(game: Game, arrow: Arrow) -> Text {
  "{title(game, arrow.from)} → {title(game, arrow.to)}"
}

pub fn titles(game: Game, ids: [Int]) -> Text { ids.map(id => title(game, id)).join(", ") }

// The records of a finished game, as in "Payday, Monday, back to Payday".
pub fn journey(ending: Game) -> Text {
  "{titles(ending, ending.played)}, back to {title(ending, ending.final_loop()[0])}"
}

// Tells of a move that was made in this position.
pub fn deed(game: Game, move: Move) -> Text {
  mover = game.mover().title
  match move {
    :pass => "{mover} cut nothing"
    :cut(arrow) => "{mover} cut {route(game, arrow)}"
    :follow(arrow) => {
      verb = picking(game.moves().size == 1, game.played.has(arrow.to))
      "{mover} {verb} {title(game, arrow.to)}"
    }
  }
}

table picking(is_forced: Bool, is_repeat: Bool) -> Str {
  false | false => "picked"
  false | true  => "went back to"
  true  | false => "had to pick"
  true  | true  => "had to go back to"
}

// This is only for show. The winner comes from the exact total.
pub fn average(total: Int, count: Int) -> Text {
  if total % count == 0 { return signed(total / count) }
  about = if total * 100 % count == 0 { "" } else { "about " }
  sign = if total > 0 { "+" } else { "−" }
  "{about}{sign}{(F64(total.abs()) / F64(count)).to_fixed(2)}"
}

expect average(-6, 3) == "−2" and average(0, 4) == "0"
expect average(-1, 2) == "−0.50" and average(2, 3) == "about +0.67"

// Names up to two of the moves, as in "pick Payday or pick Monday".
pub fn advice(game: Game, moves: [Move]) -> Text {
  moves[..min(2, moves.size)].map(move => instruction(game, move)).join(" or ")
}

fn instruction(game: Game, move: Move) -> Text {
  match move {
    :pass => "cut nothing"
    :cut(arrow) => "cut {route(game, arrow)}"
    :follow(arrow) => "pick {title(game, arrow.to)}"
  }
}

// The class that colors a mood or a total for the patron whom it favors.
pub fn tone(number: Int) -> Literal {
  if number > 0 { "sunny" } else { "misty" }
}
