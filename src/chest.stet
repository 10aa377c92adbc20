// A buried chest and its note. The only way to make one is `bury`, and nothing can edit one.
import ./island { Island }
import ./phrase { Phrase, describes, picked_out }
import ./square { Square }

pub type Chest {
  pub readonly square: Square,
  pub readonly note: List<Phrase>,
  pub readonly torn_line: Phrase,  // the line that rivals get
}
  claim @note.has(@torn_line)

pub type BadNote = blank | fits_nowhere | fits_several(List<Square>) | leads_elsewhere(Square)

pub spec fn fits(note: [Phrase], island: Island, square: Square) -> Bool {
  every line in note { describes(line, island, square) }
}

// Of all the squares on the map, the note fits `target` and no other.
pub spec fn singles_out(note: [Phrase], island: Island, target: Square) -> Bool {
  note.size > 0 and fits(note, island, target) and every square: Square {
    if fits(note, island, square) { square == target }
  }
}

// `roll` is a random number, which chooses the line that's torn off.
pub fn bury(island: Island, square: Square, note: [Phrase], roll: Size) -> Chest {
  claim succeeds == singles_out(note, island, square)
  claim if succeeds { result.square == square and result.note == note }
  claim if succeeds { result.torn_line == note[roll % note.size] }

  // No chest is buried at sea.
  claim if succeeds { island.land.has(result.square) }

  if note.is_empty() { fail BadNote.blank }
  squares = picked_out(note, island).keys()
  if squares.is_empty() { fail BadNote.fits_nowhere }
  if squares.size > 1 { fail BadNote.fits_several(squares) }
  if squares[0] != square { fail BadNote.leads_elsewhere(squares[0]) }
  Chest { square, note, torn_line: note[roll % note.size] }
}
