// The silver and gold records that have been won.
import json { Json }
import storage
import ../puzzles/set_list { NightNumber, night_count }
import ../rules/jukebox { Patron }

pub type Metal = silver | gold
pub data Award { night: Int, side: Patron, metal: Metal }

pub Metal is Json
pub Award is Json

live wall = storage.slot("awards", List<Award>())

pub fn hang(award: Award) {
  @wall.change(awards => {
    if not awards.has(award) { awards.push(award) }
  })
}

pub fn best(night: Int, side: Patron) -> Metal? {
  [Metal.gold, Metal.silver].first_where(metal => @wall.value.has(Award { night, side, metal }))
}

pub fn first_night_to_win(side: Patron) -> NightNumber {
  for night in 1..=night_count {
    if best(night, side) is none { return night }
  }

  night_count
}
