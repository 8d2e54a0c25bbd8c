// All that a person can do to the game in hand, apart from making a move.
import ../puzzles/selection { Selection }
import ../puzzles/shuffle { is_subtle_for_both, shuffle_count, skip_easy_numbers }
import ../rules/jukebox { Patron }
import ./hints
import ./play
import ./seats { Rival, Seats }
import ./stage

pub type Command =
  | hint
  | what_would_have_won
  | undo
  | go_back_to(turn: Int)
  | start_over
  | choose_side(Patron)
  | choose_rival(Rival)
  | select(Selection)
  | shuffle

pub fn can_run(command: Command) -> Bool {
  match command {
    :hint => play.is_persons_turn
    :what_would_have_won => play.game.is_over()
    :undo => play.turn_to_undo is not none
    else => true
  }
}

// A command that can't run does nothing at all. Any other closes an open plan before it acts.
pub fn run(command: Command) {
  if not can_run(command) { return }
  stage.close_plan()
  match command {
    :hint | :what_would_have_won => hints.show()
    :undo => rewind(play.turn_to_undo else panic("Undo runs only if there's a turn to undo"))
    :go_back_to(turn) => rewind(turn)
    :start_over => start_over()
    :choose_side(side) => choose_side(side)
    :choose_rival(rival) => choose_rival(rival)
    :select(chosen) => select(chosen)
    :shuffle => select_at_random()
  }
}

fn choose_side(side: Patron) {
  seats.remember_side(side)
  change_seats(Seats { ..seats.current, side })
}

fn choose_rival(rival: Rival) {
  seats.remember_rival(rival)
  change_seats(Seats { ..seats.current, rival })
}

fn change_seats(chosen: Seats) {
  if chosen == seats.current { return }
  seats.change(chosen)
  start_over()
}

// Picking the puzzle that's being played keeps its game, unless that's over.
fn select(chosen: Selection) {
  if chosen == play.selection and not play.game.is_over() { return }
  play.start(chosen)
  leave_position()
}

fn select_at_random() {
  claim before select(chosen) { chosen is :shuffle(number) and is_subtle_for_both(number) }

  select(:shuffle(skip_easy_numbers(1 + Random.below(shuffle_count))))
}

fn rewind(turn: Int) {
  play.rewind(turn)
  leave_position()
}

fn start_over() {
  play.start_over()
  leave_position()
}

fn leave_position() {
  hints.hide()
  stage.reset_sound()
}
