test "a new island has all of its landmarks, on land, and sea all round" (seed: Int) {
  var rng = random.new(seed)
  island = raise_island(edit rng)
  expect island.landmarks.size == 14
  expect island.landmarks.all((square, _) => island.land.has(square))
  expect island.land.all(square => 0 < square.column < width - 1 and 0 < square.row < height - 1)
}

test "a century takes only shore, topples two landmarks and adds six look-alikes" (seed: Int) {
  var rng = random.new(seed)
  before = raise_island(edit rng)
  later = a_century_later(before, edit rng)

  expect before.land.has_all(later.land)
  expect before.land.difference(later.land).all(square => before.is_shore(square))
  expect later.landmarks.all((square, _) => later.land.has(square))

  changed = before.landmarks.filter((square, kind) => {
    later.land.has(square) and later.landmarks.get(square) != kind
  })

  expect changed.map((square, _) => later.landmarks.get(square) == :ruin) == [true, true]
  expect later.landmarks.count((square, _) => not before.landmarks.has(square)) == 6
}

test "the coast does wear" {
  var rng = random.new(each(0..20))
  before = raise_island(edit rng)
  expect a_century_later(before, edit rng).land.size < before.land.size
}
