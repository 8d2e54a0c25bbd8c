// The game that's on the jukebox.
import random
import ../music/score { Bar }
import ../puzzles/selection { Selection }
import ../puzzles/shuffle { is_subtle_for_both, shuffle_count, skip_easy_numbers }
import ../rules/forecast { winning_moves }
import ../rules/game { Game, Move }
import ../rules/history { History }
import ../rules/jukebox { Patron }
import ../rules/notes { OpeningNote, notes_on }
import ../rules/opponent { keeps_any_win, repeats_needlessly }
import ../rules/replies { Replies }
import ../rules/review { Review }
import ./address
import ./awards { Award, Metal }
import ./memory { Occasion }
import ./seats { Rival, Seats }
import ./sound
import ./tried
import ./what_if

const least_thinking_time = 1800ms
const pause_after_phrase = 100ms

pub var selection = first_selection()
pub var puzzle = @selection.puzzle()
pub var history = History(@puzzle.starting_position(seats.side))
var is_hinting = false
var had_help = false

pub live game = @history.game()

// While a plan is open, the jukebox shows its chosen ending in place of the game.
pub live shown_game = what_if.ending else @game

pub live is_persons_turn = not @game.is_over() and seats.people.has(@game.mover())
pub live can_undo = @history.last_choice_by(seats.people) is not none

// A board with no move on it isn't a new game if help counts against it.
pub live can_start_over = not @history.moves.is_empty() or @had_help

pub live review = Review.of(@history)

// It's none until it's asked for, and empty if no move wins.
pub live hint: List<Move>? = if @is_hinting { advised_moves() } else { none }

// Once the game is over, the advice is about the turn that decided it.
fn advised_moves() -> List<Move> {
  if @review is some(review) { review.better_moves } else { winning_moves(@game) }
}

// Notes show only before the first cut of a game against the page.
pub live notes: List<OpeningNote> = if @history.moves.is_empty() and seats.is_against_page {
  notes_on(@game, tried.openings(@selection, seats.side))
} else {
  []
}

pub fn note_on(opening: Move) -> OpeningNote? {
  @notes.first_where(note => note.opening == opening)
}

pub fn forget_notes() { tried.forget(@selection, seats.side) }

// What this game's reply is remembered under. It's none before the opening, and against a friend.
fn occasion() -> Occasion? {
  Occasion {
    selection: @selection,
    side: seats.side,
    strength: try seats.strength,
    opening: try @history.moves.first(),
  }
}

// The replies that the opponent's next move should differ from. For a pick, there are none.
fn earlier_replies() -> Replies {
  if @game.is_cutting() and occasion() is some(now) { memory.replies(now) } else { Replies() }
}

// While this game's reply stands, it's the latest to its opening, and this is the one before it.
pub live last_time: Move? = if @game.is_cutting() {
  none
} else {
  occasion().map(now => memory.replies(now))?.previous
}

// Beating the page earns silver, or gold if it was at full strength and there was no hint or undo.
pub fn award() -> Award? {
  :night(night) = @selection else return none
  if not seats.is_against_page or @game.winner() != seats.side { return none }
  metal: Metal = if seats.strength == :full and not @had_help { :gold } else { :silver }
  Award { night, side: seats.side, metal }
}

fn first_selection() -> Selection {
  address.linked_selection() else :night(awards.first_night_to_win(seats.side))
}

pub fn can_make(move: Move) -> Bool {
  @is_persons_turn and not what_if.is_open and @game.allows(move)
}

pub fn make(move: Move) {
  if can_make(move) { advance(move) }
}

fn advance(move: Move) {
  // However a move is made for the full-strength opponent, it keeps a win if there is one.
  proved require if seats.strength == :full and @game.mover() != seats.side {
    keeps_any_win(@game, move)
  }

  // However a reply is made for the opponent, it's no needless repeat of those that are remembered.
  proved require if @game.is_cutting() and @game.mover() != seats.side and occasion() is some(now) {
    not repeats_needlessly(@game, now.strength, memory.replies(now), move)
  }

  if not @history.play(move) { return }
  @is_hinting = false

  // A bare address is left alone until the game begins, so that it can be bookmarked.
  if @history.moves.size == 1 { address.show(@selection, seats.side) }
  if @history.moves is [_, reply] and occasion() is some(now) { memory.add(now, reply) }
  if award() is some(won) { awards.hang(won) }
  if @game.is_over() and seats.is_against_page {
    tried.add(tried.Attempt { selection: @selection, side: seats.side, opening: @history.moves[0] })
  }

  if not @game.is_cutting() and not @game.is_over() {
    listen_to(@game.current())
  } else if move is :cut(_) {
    sound.play_now(score.snip())
  }
}

fn phrase_of(id: Int) -> Bar { score.phrase(@game.jukebox.records[id].mood) }

pub fn listen_to(id: Int) { sound.play_now(phrase_of(id)) }

task answer {
  run while not @is_persons_turn and not @game.is_over()
  restart on @history

  await sleep(thinking_time())
  strength = seats.strength else panic("the page never moves for a friend")
  var rng = random.new(Random.below(Int.max_value()))
  advance(opponent.choose(@game, strength, edit rng, earlier: earlier_replies()))
}

// The opponent hears a record out before it picks the next one.
fn thinking_time() -> Duration {
  if @game.is_cutting() { return least_thinking_time }
  max(least_thinking_time, phrase_of(@game.current()).length + pause_after_phrase)
}

pub fn show_hint() {
  if not @is_persons_turn and not @game.is_over() { return }
  what_if.close()
  @is_hinting = true
  @had_help = true

  // A finished game's advice is in its verdict. Any other is over the board, and comes before it
  // where both can't be seen at once.
  if @game.is_over() { return }
  Window.scroll_into_view("board")
  Window.scroll_into_view("detail")
}

pub fn undo() {
  if @history.last_choice_by(seats.people) is some(turn) { rewind(turn) }
}

pub fn rewind(turn: Int) {
  what_if.close()
  @history.rewind(turn)
  @had_help = true
  @is_hinting = false
  sound.hush()
}

pub fn start_over() {
  what_if.close()
  @history = History(@puzzle.starting_position(seats.side))
  @had_help = false
  @is_hinting = false
  address.show(@selection, seats.side)
  sound.hush()
}

pub fn choose_side(side: Patron) {
  seats.remember_side(side)
  change_seats(Seats { ..seats.current, side })
}

pub fn choose_rival(rival: Rival) {
  seats.remember_rival(rival)
  change_seats(Seats { ..seats.current, rival })
}

fn change_seats(chosen: Seats) {
  what_if.close()
  if chosen == seats.current { return }
  seats.change(chosen)
  start_over()
}

pub fn select(chosen: Selection) {
  what_if.close()
  if chosen == @selection and not @game.is_over() { return }
  @selection = chosen
  @puzzle = chosen.puzzle()
  start_over()
}

pub fn select_at_random() {
  claim before select(chosen) { chosen is :shuffle(number) and is_subtle_for_both(number) }

  select(:shuffle(skip_easy_numbers(1 + Random.below(shuffle_count))))
}
