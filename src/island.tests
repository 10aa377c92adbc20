import ./helpers { cove, sketch, squares }

fn inland(island: Island) -> List<Square> {
  island.land.keys().filter(square => not island.is_shore(square))
}

expect inland(cove()) == squares("C3 D3 E3 C4 D4 E4")

test "the edge of the map is shore, and so is land that the sea touches at a corner" {
  expect inland(sketch("....\n....\n...~")) == squares("B2")
}

expect sketch("P.~\n.A.").open_ground() == squares("B1 A2 C2")
