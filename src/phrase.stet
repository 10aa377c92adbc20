// The phrases that directions are made of, and the squares that each covers on a map. A phrase
// names a kind of landmark and never a particular one, so the same rule reads it on both maps.
import ./island { Island, Kind }
import ./square { Square, width }

type Step = Int where -1 <= it <= 1

pub table Direction | right: Step | down: Step {
  north             | 0           | -1
  northeast         | 1           | -1
  east              | 1           | 0
  southeast         | 1           | 1
  south             | 0           | 1
  southwest         | -1          | 1
  west              | -1          | 0
  northwest         | -1          | -1
}

pub type Paces = Int where 1 <= it < width

pub type Phrase =
  | bearing(Direction, Kind)       // north of the arch
  | paced(Paces, Direction, Kind)  // 3 paces north of the arch
  | ring(Paces, Kind)              // 3 paces from the arch
  | within(Paces, Kind)            // within 3 paces of the arch
  | halfway(Kind, Kind)            // halfway between two palms
  | shore
  | inland

// The one rule that says what a phrase means.
pub fn Phrase.covers(self, island: Island, square: Square) -> Bool {
  claim result == describes(self, island, square)

  if not island.land.has(square) { return false }
  match self {
    :bearing(direction, kind) => any_fits(island, kind, spot => is_due(square, direction, spot))
    :paced(paces, direction, kind) => any_fits(island, kind, spot => {
      is_due(square, direction, spot) and spot.paces_to(square) == paces
    })
    :ring(paces, kind) => any_fits(island, kind, spot => spot.paces_to(square) == paces)
    :within(paces, kind) => any_fits(island, kind, spot => spot.paces_to(square) <= paces)
    :halfway(kind, other_kind) => any_fits(island, kind, spot => {
      any_fits(island, other_kind, other_spot => is_halfway(square, spot, other_spot))
    })
    :shore => island.is_shore(square)
    :inland => not island.is_shore(square)
  }
}

// The squares that every line covers.
pub fn picked_out(lines: [Phrase], island: Island) -> Set<Square> {
  claim every square: Square {
    result.has(square)
      == (island.land.has(square) and every line in lines { describes(line, island, square) })
  }

  island.land.filter(square => lines.all(line => line.covers(island, square)))
}

fn any_fits(island: Island, kind: Kind, fits: fn(Square) -> Bool) -> Bool {
  island.landmarks.any((spot, found) => found == kind and fits(spot))
}

fn is_due(square: Square, direction: Direction, spot: Square) -> Bool {
  paces = spot.paces_to(square)
  paces > 0
    and square.column == spot.column + paces * direction.right
    and square.row == spot.row + paces * direction.down
}

fn is_halfway(square: Square, one: Square, other: Square) -> Bool {
  one != other
    and one.column + other.column == 2 * square.column
    and one.row + other.row == 2 * square.row
}

// What each phrase means, as the rules tell it to players. Any landmark of the right kind will do.
pub spec fn describes(phrase: Phrase, island: Island, square: Square) -> Bool {
  island.land.has(square) and match phrase {
    :bearing(direction, kind) => any spot, found in island.landmarks {
      found == kind and points(direction, square.column - spot.column, square.row - spot.row)
    }
    :paced(paces, direction, kind) => any spot, found in island.landmarks {
      found == kind
        and points(direction, square.column - spot.column, square.row - spot.row)
        and reaches(paces, spot, square)
        and not reaches(paces - 1, spot, square)
    }
    :ring(paces, kind) => any spot, found in island.landmarks {
      found == kind and reaches(paces, spot, square) and not reaches(paces - 1, spot, square)
    }
    :within(paces, kind) => any spot, found in island.landmarks {
      found == kind and reaches(paces, spot, square)
    }
    :halfway(kind, other_kind) => any spot, found in island.landmarks {
      found == kind and any other, other_found in island.landmarks {
        other_found == other_kind
          and other != spot
          and square.column - spot.column == other.column - square.column
          and square.row - spot.row == other.row - square.row
      }
    }
    :shore => island.touches_sea(square)
    :inland => not island.touches_sea(square)
  }
}

// Says whether a walk of so many columns to the right and rows down goes straight in `direction`.
spec fn points(direction: Direction, right: Int, down: Int) -> Bool {
  match direction {
    :north => right == 0 and down < 0
    :south => right == 0 and down > 0
    :east => down == 0 and right > 0
    :west => down == 0 and right < 0
    :northeast => right > 0 and down == -right
    :southeast => right > 0 and down == right
    :southwest => right < 0 and down == -right
    :northwest => right < 0 and down == right
  }
}

spec fn reaches(paces: Int, from: Square, to: Square) -> Bool {
  -paces <= to.column - from.column <= paces and -paces <= to.row - from.row <= paces
}

// No landmark crowds out another. Whatever a phrase covers, it still covers among more landmarks.
pub proof fn no_landmark_is_favored(
  phrase: Phrase,
  sparse: Island,
  crowded: Island,
  square: Square,
) {
  require identical(sparse.land, crowded.land)
  require every spot, kind in sparse.landmarks { crowded.landmarks.get(spot) == kind }

  claim if phrase.covers(sparse, square) { phrase.covers(crowded, square) }
}
