// Each patron may cut one arrow. Then they steer from record to record until one comes up again.
import json { Json }
import ./jukebox { Arrow, Jukebox, Patron }

pub const first_record = 0
pub const cut_turns = 2

pub type Move = cut(Arrow) | pass | follow(Arrow)

pub Move is Json

pub fn Move.arrow(self) -> Arrow? {
  match self {
    :cut(arrow) | :follow(arrow) => arrow
    :pass => none
  }
}

pub type Game {
  // This has only the arrows that haven't been cut.
  pub readonly jukebox: Frozen<Jukebox>,
  // The opener has the first turn to cut.
  pub readonly opener: Patron,
  // There's an entry for each turn to cut that's been taken, which is none for a pass.
  pub readonly cuts: List<Arrow?>,
  pub readonly played: List<Int>,
  // Once a record has come up again, this is where it first stands in `played`.
  pub readonly loop_start: Int?,
}
  claim @cuts.size <= cut_turns
  claim 1 <= @played.size <= @jukebox.records.size and @played[0] == first_record
  claim every id in @played { 0 <= id < @jukebox.records.size }
  // Nothing plays until both patrons have had their turn to cut.
  claim if @cuts.size < cut_turns { @played.size == 1 and @loop_start is none }
  // An arrow that was cut stays cut.
  claim every cut in @cuts {
    if cut is some(arrow) { not @jukebox.has(arrow) }
  }
  // Play follows the arrows, and stops at the first record that comes up again.
  claim every i in 1..@played.size { @jukebox.has(Arrow { from: @played[i - 1], to: @played[i] }) }
  claim @played.all_distinct(id => id)
  claim if @loop_start is some(start) {
    0 <= start < @played.size
      and @jukebox.has(Arrow { from: @played[@played.size - 1], to: @played[start] })
  }

pub fn Game.new(take jukebox: Jukebox, opener: Patron) -> Game {
  claim result.jukebox.records == old jukebox.records

  Game { jukebox: Frozen.of(jukebox), opener, cuts: [], played: [first_record], loop_start: none }
}

pub fn Game.is_cutting(self) -> Bool { @cuts.size < cut_turns }
pub fn Game.is_over(self) -> Bool { @loop_start is not none }
pub fn Game.current(self) -> Int { @played[@played.size - 1] }

// How many turns have been taken. Nobody picks the first record, and the last pick is a repeat.
pub fn Game.turns(self) -> Int {
  @cuts.size + @played.size - if @is_over() { 0 } else { 1 }
}

pub fn Game.mover(self) -> Patron {
  match @cuts.size {
    0 => @opener
    1 => @opener.rival()
    else => @jukebox.records[@current()].picker
  }
}

pub fn Game.allows(self, move: Move) -> Bool {
  match move {
    :pass => @is_cutting()
    :cut(arrow) => @is_cutting() and @jukebox.can_cut(arrow)
    :follow(arrow) =>
      not @is_cutting() and not @is_over() and arrow.from == @current() and @jukebox.has(arrow)
  }
}

pub fn Game.moves(self) -> List<Move> {
  claim every move: Move { result.has(move) == @allows(move) }

  // Counting these tells how many different moves there are.
  claim result.all_distinct(move => move)

  // Nobody is ever stuck.
  claim result.is_empty() == @is_over()

  if @is_over() { return [] }
  if not @is_cutting() {
    return @jukebox.arrows_from(@current()).map(arrow => Move.follow(arrow))
  }

  cuttable = @jukebox.arrows().filter(arrow => @jukebox.can_cut(arrow))
  [Move.pass] + cuttable.map(arrow => Move.cut(arrow))
}

pub fn Game.after(self, move: Move) -> Game {
  require @allows(move)

  // Every game ends.
  claim 0 <= most_moves_left(result) < most_moves_left(self)
  claim result.turns() == @turns() + 1

  match move {
    :pass => Game { ..self, cuts: @cuts + [none] }
    :cut(arrow) => Game {
      ..self,
      jukebox: Frozen.of(@jukebox.without(arrow)),
      cuts: @cuts + [some(arrow)],
    }
    :follow(arrow) => match @played.find(arrow.to) {
      some(start) => Game { ..self, loop_start: start }
      none => {
        played = @played + [arrow.to]
        proof pigeonhole_in_range(played, id => id, 0, @jukebox.records.size)
        Game { ..self, played }
      }
    }
  }
}

pub spec fn most_moves_left(game: Game) -> Int {
  if game.is_over() { return 0 }
  (cut_turns - game.cuts.size) + (game.jukebox.records.size - game.played.size) + 1
}

// The records of the final loop, in order. It's empty until the game is over.
pub fn Game.final_loop(self) -> List<Int> {
  start = @loop_start else return []
  @played[start..]
}

pub fn Game.total(self) -> Int { @final_loop().sum(id => Int(@jukebox.records[id].mood)) }

// A total of exactly zero is nothing to celebrate, so it goes to Misty.
pub fn Game.winner(self) -> Patron? {
  claim (result is none) == (@loop_start is none)

  // Only the records inside the final loop count, and their exact total decides.
  claim if @loop_start is some(start) {
    (result == Patron.sunny) == (@played[start..].sum(id => Int(@jukebox.records[id].mood)) > 0)
  }

  if not @is_over() { return none }
  if @total() > 0 { :sunny } else { :misty }
}

// The loop begins at the record that came up again, and a new record never ends the game.
pub proof fn a_repeat_ends_the_game(game: Game, arrow: Arrow) {
  require game.allows(:follow(arrow))

  spec next = game.after(:follow(arrow))
  claim next.is_over() == game.played.has(arrow.to)
  claim if next.is_over() {
    next.played == game.played and next.final_loop().first() == arrow.to
  } else {
    next.played == game.played + [arrow.to]
  }
}

// Whatever played before the repeated record has no part in the loop, its total or the winner.
pub proof fn only_the_loop_counts(game: Game, arrow: Arrow, start: Int) {
  require game.allows(:follow(arrow)), game.played.get(start) == arrow.to

  spec ended = game.after(:follow(arrow))
  spec total = game.played[start..].sum(id => Int(game.jukebox.records[id].mood))
  claim ended.final_loop() == game.played[start..] and ended.total() == total
  claim ended.winner() == if total > 0 { Patron.sunny } else { Patron.misty }
}

pub proof fn each_patron_has_one_turn_to_cut(
  jukebox: Jukebox,
  opener: Patron,
  first: Move,
  second: Move,
) {
  spec start = Game(jukebox, opener)

  require start.allows(first), start.after(first).allows(second)

  claim start.is_cutting() and start.mover() == opener
  claim start.after(first).is_cutting() and start.after(first).mover() != opener
  claim not start.after(first).after(second).is_cutting()
}

// This and the next claim read the records themselves, so they don't take `can_cut` on trust.
pub proof fn any_arrow_but_a_last_exit_may_be_cut(game: Game, arrow: Arrow) {
  require game.is_cutting()

  spec has_another_exit = any to: Int { to != arrow.to and leads_to(game, arrow.from, to) }
  claim game.allows(:cut(arrow)) == (leads_to(game, arrow.from, arrow.to) and has_another_exit)
  claim game.allows(:pass)
}

pub proof fn any_exit_of_the_latest_record_may_be_picked(game: Game, arrow: Arrow) {
  require not game.is_cutting(), not game.is_over()
  claim game.allows(:follow(arrow))
    == (game.played.last() == arrow.from and leads_to(game, arrow.from, arrow.to))
}

spec fn leads_to(game: Game, from: Int, to: Int) -> Bool {
  game.jukebox.records.get(from) is some(record) and record.exits.has(to)
}

pub proof fn the_labels_decide_who_picks(game: Game, move: Move) {
  require not game.is_cutting(), game.allows(move)
  claim move is :follow(arrow) and game.mover() == game.jukebox.records[arrow.from].picker
  claim not game.after(move).is_cutting()
}

pub proof fn only_the_arrow_that_is_cut_goes(game: Game, move: Move, arrow: Arrow) {
  require game.allows(move)
  claim game.after(move).jukebox.has(arrow) == (game.jukebox.has(arrow) and move != Move.cut(arrow))
}

pub proof fn no_move_changes_a_mood_or_a_label(game: Game, move: Move) {
  require game.allows(move)

  spec records = game.after(move).jukebox.records
  claim records.size == game.jukebox.records.size
  claim every id, record in game.jukebox.records {
    records[id].mood == record.mood and records[id].picker == record.picker
  }
}
