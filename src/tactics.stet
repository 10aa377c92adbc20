// Where a hired hand buries and digs. It's given only a map and some lines, and never a round.
import random { Rng }
import ./chest
import ./ideas
import ./island { Island }
import ./phrase { Phrase, picked_out }
import ./round { max_note_lines }
import ./square { Square }

const vague = 5  // A line that covers fewer squares than this is too good a gift for the rivals.

pub data Burial { square: Square, note: List<Phrase> }

// Prefers vague lines, and a square that the sea can't take.
pub fn choose_burial(map: Island, edit rng: Rng) -> Burial {
  claim chest.singles_out(result.note, map, result.square)
  claim result.note.size == max_note_lines
  claim every line in result.note { result.note.count(other => other == line) == 1 }

  squares = shuffled_land(map, edit rng).sorted_by(square => map.is_shore(square))
  for min_reach in [vague, 1] {
    for square in squares {
      if compose(map, square, min_reach, edit rng) is some(note) { return Burial { square, note } }
    }
  }

  // One line singles out that square, and `compose` starts with the sharpest line that it may use.
  panic("a new island has just one tower, with land beside it")
}

// Picks lines that each cover at least `min_reach` squares. Returns none if they leave any doubt.
fn compose(map: Island, square: Square, min_reach: Int, edit rng: Rng) -> List<Phrase>? {
  var lines = ideas.for_square(map, square).filter(line => reach(line, map) >= min_reach)
  rng.shuffle(edit lines)

  var note = List<Phrase>()
  for _ in 0..max_note_lines {
    unused = lines.filter(line => not note.has(line))
    note.push(try unused.min_by(line => confusion((copy note) + [line], map)))
  }

  if picked_out(note, map).keys() == [square] { note } else { none }
}

// Each line that a square fits doubles its weight. So a note that scores low has few near misses,
// and can still be followed after the century has spoiled a line.
fn confusion(note: [Phrase], map: Island) -> Int {
  map.land.keys().sum(square => 1 << lines_fitted(note, map, square))
}

// All the land, starting with the squares that fit the most lines.
pub fn follow_note(note: [Phrase], map: Island, edit rng: Rng) -> List<Square> {
  claim every square in map.land { result.has(square) }
  claim if result.first() is some(best) {
    every square in map.land {
      lines_fitted(note, map, square) <= lines_fitted(note, map, best)
    }
  }

  ranked = shuffled_land(map, edit rng).sorted_by(square => -lines_fitted(note, map, square))
  prove every index in 0..ranked.size {
    lines_fitted(note, map, ranked[index]) <= lines_fitted(note, map, ranked[0])
  }

  ranked
}

// All the land, starting with the squares of the line that covers the fewest.
pub fn follow_torn_lines(lines: [Phrase], map: Island, edit rng: Rng) -> List<Square> {
  areas = lines.map(line => picked_out([line], map))
  shuffled_land(map, edit rng).sorted_by(square => {
    areas.filter(area => area.has(square)).map(area => area.size).min() else Int.max_value()
  })
}

fn lines_fitted(note: [Phrase], map: Island, square: Square) -> Int {
  claim result == note.count(line => phrase.describes(line, map, square))

  note.count(line => line.covers(map, square))
}

fn reach(line: Phrase, map: Island) -> Int { picked_out([line], map).size }

// Sorts are stable, so starting from this leaves ties to chance.
fn shuffled_land(map: Island, edit rng: Rng) -> List<Square> {
  var squares = map.land.keys()
  rng.shuffle(edit squares)
  squares
}
