// The island as it stands on one day. A landmark is only a kind on a square. It has no name and no
// age, so nothing can tell an old landmark from a look-alike.
import ./square { Column, Row, Square, height, width }

pub table Kind | symbol: Str {
  palm         | "P"
  boulder      | "B"
  cairn        | "C"
  statue       | "S"
  tower        | "T"
  arch         | "A"
  ruin         | "R"
}

pub data Island { land: Set<Square>, landmarks: Map<Square, Kind> }

// Says whether the sea touches this land, even at a corner. Beyond the map, all is sea.
pub fn Island.is_shore(self, square: Square) -> Bool {
  claim result == (@land.has(square) and @touches_sea(square))

  Square { column, row } = square
  @land.has(square) and not [-1, 0, 1].all(down => {
    [-1, 0, 1].all(right => @is_land_at(column + right, row + down))
  })
}

fn Island.is_land_at(self, column: Int, row: Int) -> Bool {
  Column.of(column) is some(x)
    and Row.of(row) is some(y)
    and @land.has(Square { column: x, row: y })
}

// The square is on the edge of the map, or there's sea within a pace of it.
pub spec fn Island.touches_sea(self, square: Square) -> Bool {
  square.column == 0
    or square.column == width - 1
    or square.row == 0
    or square.row == height - 1
    or any sea: Square {
      not @land.has(sea)
        and -1 <= sea.column - square.column <= 1
        and -1 <= sea.row - square.row <= 1
    }
}

// The land that has no landmark on it.
pub fn Island.open_ground(self) -> List<Square> {
  @land.keys().filter(square => not @landmarks.has(square))
}
