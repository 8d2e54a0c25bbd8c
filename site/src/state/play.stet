// The game that's on the jukebox.
import random
import ../music/score
import ../puzzles/set_list { night }
import ../rules/forecast { winning_moves }
import ../rules/game { Move }
import ../rules/history { History }
import ../rules/jukebox { Patron }
import ../rules/opponent
import ../rules/review { Review }
import ./saved { Seats }
import ./sound

// This is about as long as a phrase, so that each record is heard.
const thinking_time = 1800ms

// A game keeps its own copy of the seats, so that a change in another tab can't disturb it.
pub var seats = saved.seats
pub var puzzle = night(1).puzzle
pub var history = History(@puzzle.opening(@seats.side))
var is_hinting = false

pub live game = @history.game()

// The patrons whom a person plays.
live people: List<Patron> = if @seats.rival == :friend { Patron.all } else { [@seats.side] }
pub live is_persons_turn = not @game.is_over() and @people.has(@game.mover())
pub live can_undo = @history.last_choice_by(@people) is not none

pub live review = Review.of(@history)

// It's none until it's asked for, and empty if no move wins.
pub live hint: List<Move>? = if @is_hinting { advised_moves() } else { none }

// Once the game is over, the advice is about the turn that decided it.
fn advised_moves() -> List<Move> {
  if @review is some(review) { review.better_moves } else { winning_moves(@game) }
}

pub fn can_make(move: Move) -> Bool { @is_persons_turn and @game.allows(move) }

pub fn make(move: Move) {
  if @is_persons_turn { advance(move) }
}

fn advance(move: Move) {
  if not @history.play(move) { return }
  @is_hinting = false
  if not @game.is_cutting() and not @game.is_over() {
    listen_to(@game.current())
  } else if move is :cut(_) {
    sound.play_now(score.snip())
  }
}

pub fn listen_to(id: Int) { sound.play_now(score.phrase(@game.jukebox.records[id].mood)) }

task answer {
  run while not @is_persons_turn and not @game.is_over()
  restart on @history

  await sleep(thinking_time)
  strength = @seats.rival.strength else return
  var rng = random.new(Random.below(Int.max_value()))
  advance(opponent.choose(@game, strength, edit rng))
}

pub fn show_hint() {
  if @is_persons_turn or @game.is_over() { @is_hinting = true }
}

pub fn undo() {
  if @history.last_choice_by(@people) is some(turn) { rewind(turn) }
}

pub fn rewind(turn: Int) {
  @history.rewind(turn)
  @is_hinting = false
  sound.hush()
}

pub fn start_over() {
  @history = History(@puzzle.opening(@seats.side))
  @is_hinting = false
  sound.hush()
}

pub fn change_seats(chosen: Seats) {
  if chosen == @seats { return }
  @seats = chosen
  saved.keep_seats(chosen)
  start_over()
}
