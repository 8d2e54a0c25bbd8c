// The award that the game in hand has earned.
import ./awards { Award, Metal }
import ./play
import ./seats

// Beating the page earns silver, or gold if it was at full strength and there was no hint or undo.
pub fn earned() -> Award? {
  :night(night) = play.selection else return none
  if not seats.is_against_page or play.game.winner() != seats.side { return none }
  metal: Metal = if seats.strength == :full and not play.had_help { :gold } else { :silver }
  Award { night, side: seats.side, metal }
}

pub fn hang_any_earned() {
  if earned() is some(award) { awards.hang(award) }
}
