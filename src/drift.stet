// How a phrase's meaning moved between the two maps, and what the sea did to move it.
import ./island { Island, Kind }
import ./phrase { Phrase, picked_out }
import ./square { Square, all_squares }

pub type Change =
  | toppled(Kind, Square)
  | drowned(Kind, Square)
  | appeared(Kind, Square)
  | worn_coast

pub data Drift { before: Set<Square>, after: Set<Square>, changes: List<Change> }

pub fn measure(line: Phrase, old_map: Island, later_map: Island) -> Drift {
  before = picked_out([line], old_map)
  after = picked_out([line], later_map)
  if before == after { return Drift { before, after, changes: [] } }

  var changes = all_squares
    .filter(square => is_named(line, old_map, square) or is_named(line, later_map, square))
    .filter_map(square => change_on(square, old_map, later_map))
  if line is :shore | :inland or not later_map.land.has_all(before) { changes.push(:worn_coast) }
  Drift { before, after, changes }
}

// Says whether the square has a landmark of a kind that the line names.
fn is_named(line: Phrase, island: Island, square: Square) -> Bool {
  found = island.landmarks.get(square) else return false
  match line {
    :bearing(_, kind) | :paced(_, _, kind) | :ring(_, kind) | :within(_, kind) => found == kind
    :halfway(kind, other) => found == kind or found == other
    :shore | :inland => false
  }
}

fn change_on(square: Square, old_map: Island, later_map: Island) -> Change? {
  match (old_map.landmarks.get(square), later_map.landmarks.get(square)) {
    (some(was), some(now)) => if was == now { none } else { :toppled(was, square) }
    (some(was), none) => :drowned(was, square)
    (none, some(now)) => :appeared(now, square)
    (none, none) => none
  }
}
