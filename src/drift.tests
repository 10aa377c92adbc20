import random
import ./helpers { at, cove, later_cove, sketch }
import ./sea

fn changes(line: Phrase) -> List<Change> { measure(line, cove(), later_cove()).changes }

expect changes(:bearing(:north, :arch)) == [:toppled(:arch, at("D5"))]
expect changes(:bearing(:north, :ruin)) == [:toppled(:arch, at("D5"))]
expect changes(:halfway(:tower, :palm)) == [:appeared(:palm, at("B4"))]
expect changes(each(:shore, :inland, :ring(3, :tower))) == [:worn_coast]
expect changes(:bearing(:west, :tower)).is_empty()

test "a landmark can go with the coast" {
  drift = measure(:ring(1, :cairn), sketch("C.."), sketch("~.."))
  expect drift.changes == [:drowned(:cairn, at("A1"))]
}

test "every drift has an explanation" (seed: Int, line: Phrase) {
  var rng = random.new(seed)
  old_map = sea.raise_island(edit rng)
  drift = measure(line, old_map, sea.a_century_later(old_map, edit rng))
  expect drift.changes.is_empty() == (drift.before == drift.after)
}
