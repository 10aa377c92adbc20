// What the sea does: it raises the island, and changes it over a century. It knows nothing of
// chests or notes, so it can't take sides.
import random { Rng }
import ./island { Island, Kind }
import ./square { Square, all_squares, height, width }

const headlands = 6
const topplings = 2
const look_alikes = 6
const wear_percent = 20  // the chance that a century takes a square of shore

// Some landmarks are common, so phrases about them are vague. Others are one of a kind.
table how_many(kind: Kind) -> Size {
  :palm                    => 4
  :boulder                 => 3
  :cairn or :statue        => 2
  :tower or :arch or :ruin => 1
}

fn is_within(square: Square, center: Square, radius: Int) -> Bool {
  (square.column - center.column).pow(2) + (square.row - center.row).pow(2) <= radius * (radius + 1)
}

// Makes a round island with headlands around it, and scatters landmarks over it.
pub fn raise_island(edit rng: Rng) -> Island {
  middle = Square { column: width / 2, row: height / 2 }
  var land = Set.of(all_squares.filter(square => is_within(square, middle, 3)))
  for _ in 0..headlands {
    center = Square { column: rng.between(3, width - 4), row: rng.between(3, height - 4) }
    land.extend(all_squares.filter(square => is_within(square, center, 2)))
  }

  var island = Island { land, landmarks: Map() }
  scatter(edit island, Kind.all.flat_map(kind => List.filled(how_many(kind), kind)), edit rng)
  island
}

// Returns the island as it comes back, with its coast worn, some landmarks toppled into ruins, and
// look-alikes of the landmarks that it had.
pub fn a_century_later(island: Island, edit rng: Rng) -> Island {
  // The sea takes only shore, and gives no land back.
  claim every square in result.land { island.land.has(square) }
  claim every square in island.land { result.land.has(square) or island.touches_sea(square) }

  // A landmark on land that's left is still there, as itself or as a ruin.
  claim every square, kind in island.landmarks {
    if result.land.has(square) {
      result.landmarks.get(square) == kind or result.landmarks.get(square) == :ruin
    }
  }

  var later = island
  for square in island.land {
    if island.is_shore(square) and rng.below(100) < wear_percent {
      later.land.swap_remove(square)
      _ = later.landmarks.swap_remove(square)
    }
  }

  standing = later.landmarks.filter((_, kind) => kind != :ruin).keys()
  for square in rng.sample(standing, topplings) { later.landmarks[square] = :ruin }

  scatter(edit later, rng.sample(island.landmarks.values(), look_alikes), edit rng)
  later
}

fn scatter(edit island: Island, kinds: [Kind], edit rng: Rng) {
  for index, square in rng.sample(island.open_ground(), kinds.size) {
    island.landmarks[square] = kinds[index]
  }
}
