// Which puzzle to play.
import json { Json }
import ./puzzle { Puzzle }
import ./set_list { NightNumber, night }
import ./shuffle { ShuffleNumber, deal }

pub type Selection = night(NightNumber) | shuffle(ShuffleNumber)

pub Selection is Json

// Reads the parameters of an address such as "?night=3" or "?shuffle=4512".
pub fn Selection.parse(night_number: Str, shuffle_number: Str) -> Selection? {
  if night_number.to_int() is some(number) { return Selection.night(try NightNumber.of(number)) }
  Selection.shuffle(try ShuffleNumber.of(try shuffle_number.to_int()))
}

pub fn Selection.title(self) -> Text {
  match self {
    :night(number) => "Night {number} · {night(number).title}"
    :shuffle(number) => "Shuffle no. {number}"
  }
}

pub fn Selection.puzzle(self) -> Puzzle {
  match self {
    :night(number) => night(number).puzzle
    :shuffle(number) => deal(number)
  }
}

pub fn Selection.next_night(self) -> Selection? {
  :night(number) = self else return none
  Selection.night(try NightNumber.of(number + 1))
}

pub proof fn every_number_reads_back(night_number: NightNumber, shuffle_number: ShuffleNumber) {
  claim Selection.parse("{night_number}", "") == Selection.night(night_number)
  claim Selection.parse("", "{shuffle_number}") == Selection.shuffle(shuffle_number)
}
