// How the page puts a game into words.
import ../music/songs { song }
import ../rules/game { Game, Move }
import ../rules/jukebox { Arrow }

pub fn signed(number: Int) -> Text {
  if number > 0 { "+{number}" } else if number < 0 { "−{-number}" } else { "0" }
}

pub fn title(game: Game, id: Int) -> Text { song(game.jukebox.records[id].mood).title }

pub fn route(game: Game, arrow: Arrow) -> Text {
  "{title(game, arrow.from)} → {title(game, arrow.to)}"
}

// Names up to two of the moves, as in "pick Payday or pick Monday".
pub fn advice(game: Game, moves: [Move]) -> Text {
  moves[..min(2, moves.size)].map(move => instruction(game, move)).join(" or ")
}

fn instruction(game: Game, move: Move) -> Text {
  match move {
    :pass => "cut nothing"
    :cut(arrow) => "cut {route(game, arrow)}"
    :follow(arrow) => "pick {title(game, arrow.to)}"
  }
}

// The class that colors a mood or a total for the patron whom it favors.
pub fn tone(number: Int) -> Literal {
  if number > 0 { "sunny" } else { "misty" }
}
