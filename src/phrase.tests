import ./helpers { at, cove, sketch, squares }

fn covered(phrase: Phrase, island: Island = cove()) -> List<Square> {
  picked_out([phrase], island).keys()
}

expect covered(:bearing(:north, :arch)) == squares("D2 D3 D4")
expect covered(:bearing(:southeast, :palm)) == squares("C3 D4 E5")
expect covered(:paced(2, :south, :palm)) == squares("B4 F4")
expect covered(:ring(1, :tower)) == squares("E3 F3 E4 E5 F5")
expect covered(:ring(3, :arch)) == squares("B2 C2 D2 E2 F2")
expect covered(:within(1, :tower)) == squares("E3 F3 E4 F4 E5 F5")
expect covered(:halfway(:palm, :palm)) == squares("D2")
expect covered(:halfway(:tower, :palm)) == squares("D3 F3")
expect covered(:inland) == squares("C3 D3 E3 C4 D4 E4")
expect covered(:shore).size == 14

test "halfway needs two landmarks, and a square exactly between them" {
  expect covered(:halfway(:arch, :arch)).is_empty()
  expect covered(:halfway(:arch, :tower)).is_empty()
}

test "a bearing crosses water, but covers only land" {
  expect covered(:bearing(:east, :arch), sketch("A.~.")) == squares("B1 D1")
}

test "a look-alike counts as much as the original" {
  var later = cove()
  later.landmarks[at("B4")] = :palm
  later.landmarks[at("E3")] = :arch
  expect covered(:halfway(:palm, :palm), later) == squares("D2 B3 D3")
  expect covered(:bearing(:north, :arch), later) == squares("D2 E2 D3 D4")
}

test "a toppled arch is only a ruin" {
  var later = cove()
  later.landmarks[at("D5")] = :ruin
  expect covered(:bearing(:north, :arch), later).is_empty()
  expect covered(:bearing(:north, :ruin), later) == squares("D2 D3 D4")
}

test "lines together pick out what they all cover" {
  expect picked_out([:bearing(:north, :arch), :bearing(:west, :tower)], cove()).keys()
    == squares("D4")
}
