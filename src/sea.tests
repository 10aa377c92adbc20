import ./helpers { expect_a_century }

test "a new island has all of its landmarks, on land, and sea all round" (seed: Int) {
  var rng = random.new(seed)
  island = raise_island(edit rng)
  expect island.landmarks.size == 14
  expect island.landmarks.all((square, _) => island.land.has(square))
  expect island.land.all(square => 0 < square.column < width - 1 and 0 < square.row < height - 1)
}

test "a century takes only shore, topples two landmarks and adds six look-alikes" (seed: Int) {
  var rng = random.new(seed)
  before = raise_island(edit rng)
  expect_a_century(before, a_century_later(before, edit rng))
}

test "the coast does wear" {
  var rng = random.new(each(0..20))
  before = raise_island(edit rng)
  expect a_century_later(before, edit rng).land.size < before.land.size
}

test "over many centuries, a fifth of the shore goes, and every kind of landmark gets look-alikes" {
  var rng = random.new(1), shore = 0, lost = 0, copied = Set<Kind>()
  for _ in 0..100 {
    before = raise_island(edit rng)
    later = a_century_later(before, edit rng)
    shore += before.land.count(square => before.is_shore(square))
    lost += before.land.size - later.land.size
    copied.extend(later.landmarks.filter((square, _) => not before.landmarks.has(square)).values())
  }

  expect 17 <= 100 * lost / shore <= 22
  expect copied == Set.of(Kind.all)
}
