// The game that's on the jukebox.
import ../puzzles/selection { Selection }
import ../puzzles/shuffle { is_subtle_for_both, shuffle_count, skip_easy_numbers }
import ../rules/forecast { winning_moves }
import ../rules/game { Move }
import ../rules/history { History }
import ../rules/jukebox { Patron }
import ../rules/review { Review }
import ./address
import ./awards
import ./seats { Rival, Seats }
import ./sound
import ./what_if

pub var selection = first_selection()
pub var puzzle = @selection.puzzle()
pub var history = History(@puzzle.starting_position(seats.side))
var is_hinting = false
pub var had_help = false

pub live game = @history.game()

// While a plan is open, the jukebox shows its chosen ending in place of the game.
pub live shown_game = what_if.ending else @game

pub live is_persons_turn = not @game.is_over() and seats.people.has(@game.mover())
pub live can_undo = @history.last_choice_by(seats.people) is not none

// A board with no move on it isn't a new game if help counts against it.
pub live can_start_over = not @history.moves.is_empty() or @had_help

pub live review = Review.of(@history)

// It's none until it's asked for, and empty if no move wins.
pub live hint: List<Move>? = if @is_hinting { advised_moves() } else { none }

// Once the game is over, the advice is about the turn that decided it.
fn advised_moves() -> List<Move> {
  if @review is some(review) { review.better_moves } else { winning_moves(@game) }
}

fn first_selection() -> Selection {
  address.linked_selection() else :night(awards.first_night_to_win(seats.side))
}

pub fn can_make(move: Move) -> Bool {
  @is_persons_turn and not what_if.is_open and @game.allows(move)
}

// Only turns.advance may call this. It returns false if the rules don't allow the move.
internal fn add(move: Move) -> Bool {
  if not @history.play(move) { return false }
  @is_hinting = false

  // A bare address is left alone until the game begins, so that it can be bookmarked.
  if @history.moves.size == 1 { address.show(@selection, seats.side) }
  true
}

pub fn show_hint() {
  if not @is_persons_turn and not @game.is_over() { return }
  what_if.close()
  @is_hinting = true
  @had_help = true

  // A finished game's advice is in its verdict. Any other is over the board, and comes before it
  // where both can't be seen at once.
  if @game.is_over() { return }
  Window.scroll_into_view("board")
  Window.scroll_into_view("detail")
}

pub fn undo() {
  if @history.last_choice_by(seats.people) is some(turn) { rewind(turn) }
}

pub fn rewind(turn: Int) {
  what_if.close()
  @history.rewind(turn)
  @had_help = true
  @is_hinting = false
  sound.hush()
}

pub fn start_over() {
  what_if.close()
  @history = History(@puzzle.starting_position(seats.side))
  @had_help = false
  @is_hinting = false
  address.show(@selection, seats.side)
  sound.hush()
}

pub fn choose_side(side: Patron) {
  seats.remember_side(side)
  change_seats(Seats { ..seats.current, side })
}

pub fn choose_rival(rival: Rival) {
  seats.remember_rival(rival)
  change_seats(Seats { ..seats.current, rival })
}

fn change_seats(chosen: Seats) {
  what_if.close()
  if chosen == seats.current { return }
  seats.change(chosen)
  start_over()
}

pub fn select(chosen: Selection) {
  what_if.close()
  if chosen == @selection and not @game.is_over() { return }
  @selection = chosen
  @puzzle = chosen.puzzle()
  start_over()
}

pub fn select_at_random() {
  claim before select(chosen) { chosen is :shuffle(number) and is_subtle_for_both(number) }

  select(:shuffle(skip_easy_numbers(1 + Random.below(shuffle_count))))
}
