import ./helpers { expect_a_century }

test "a new island has all of its landmarks, on land, and sea all round" (seed: Int) {
  var rng = random.new(seed)
  island = raise_island(edit rng)
  expect island.landmarks.size == 14
  expect island.landmarks.all((square, _) => island.land.has(square))
  expect island.land.all(square => 0 < square.column < width - 1 and 0 < square.row < height - 1)
}

test "a century takes only shore, topples two landmarks and adds six look-alikes" (seed: Int) {
  var rng = random.new(seed)
  before = raise_island(edit rng)
  expect_a_century(before, a_century_later(before, edit rng))
}

test "the coast does wear" {
  var rng = random.new(each(0..20))
  before = raise_island(edit rng)
  expect a_century_later(before, edit rng).land.size < before.land.size
}
