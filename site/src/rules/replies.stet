// What the opponent has answered to one opening. A reply is its cut or pass.
import ./game { Move }

pub type Replies {
  // These have been given since the round began, and the latest is last.
  pub readonly round: List<Move>,
  // This came just before the latest, in this round or the one before.
  pub readonly previous: Move?,
}
  claim @round.all_distinct(reply => reply)

pub fn Replies.new() -> Replies {
  claim result.latest() is none and result.previous is none

  Replies { round: [], previous: none }
}

pub fn Replies.latest(self) -> Move? { @round.last() }

// A reply that comes up again begins another round.
pub fn Replies.add(edit self, reply: Move) {
  claim @round.last() == reply and @previous == old @round.last()
  claim if old @round.has(reply) { @round == [reply] } else { @round == old @round + [reply] }

  @previous = @latest()
  if @round.has(reply) { @round.clear() }
  @round.push(reply)
}

// Which of these options may be given next.
pub fn Replies.due(self, options: [Move]) -> List<Move> {
  fresh = options.filter(option => not @round.has(option))
  if not fresh.is_empty() { return fresh }
  others = options.filter(option => @latest() != option)
  if others.is_empty() { options } else { others }
}
