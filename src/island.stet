// The island as it stands on one day. A landmark is only a kind on a square. It has no name and no
// age, so nothing can tell an old landmark from a look-alike.
import ./square { Square }

pub table Kind | symbol: Str {
  palm         | "P"
  boulder      | "B"
  cairn        | "C"
  statue       | "S"
  tower        | "T"
  arch         | "A"
  ruin         | "R"
}

pub data Island { land: Set<Square>, landmarks: Map<Square, Kind> }

// Says whether the sea touches this land, even at a corner. Beyond the map, all is sea.
pub fn Island.is_shore(self, square: Square) -> Bool {
  @land.has(square) and square.neighbors().count(other => @land.has(other)) < 8
}

// The land that has no landmark on it.
pub fn Island.open_ground(self) -> List<Square> {
  @land.keys().filter(square => not @landmarks.has(square))
}
