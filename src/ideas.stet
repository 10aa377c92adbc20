// Suggests lines for a burier's note.
import ./island { Island, Kind }
import ./phrase { Direction, Phrase }
import ./square { Square, width }

const nearby = 4  // Farther landmarks are only suggested when they line up with the square.

// Phrases that are true of `square`.
pub fn for_square(island: Island, square: Square) -> List<Phrase> {
  var candidates: List<Phrase> = [:shore, :inland]
  for index, kind in Kind.all {
    for direction in Direction.all {
      candidates.push(:bearing(direction, kind))
      for paces in 1..width { candidates.push(:paced(paces, direction, kind)) }
    }

    for other in Kind.all[index..] { candidates.push(:halfway(kind, other)) }
    for paces in 1..=nearby { candidates.push(:ring(paces, kind)) }
    if tightest_circle(island, square, kind) is some(circle) { candidates.push(circle) }
  }

  candidates.filter(line => line.covers(island, square))
}

fn tightest_circle(island: Island, square: Square, kind: Kind) -> Phrase? {
  List
    .filled_by(nearby, index => Phrase.within(index + 1, kind))
    .first_where(line => line.covers(island, square))
}
