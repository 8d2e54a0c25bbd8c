// The page's address names a puzzle and a side, since Misty's jukebox is Sunny's turned over.
import router
import ../puzzles/selection { Selection }
import ../rules/jukebox { Patron }

pub fn linked_selection() -> Selection? {
  Selection.parse(router.query("night") else "", router.query("shuffle") else "")
}

pub fn linked_side() -> Patron? { Patron.from_name(try router.query("side")) }

pub fn show(chosen: Selection, side: Patron) {
  match chosen {
    :night(number) => router.replace("?night={number}&side={side.name}")
    :shuffle(number) => router.replace("?shuffle={number}&side={side.name}")
  }
}
