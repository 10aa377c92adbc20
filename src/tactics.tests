import ./helpers { cove, later_cove, sketch, squares }
import ./sea
import ./wording

fn expect_a_full_note(burial: Burial, map: Island) {
  expect chest.bury(map, burial.square, burial.note, 0).note.size == 4
  expect Set.of(burial.note.map(line => wording.say(line))).size == 4
}

test "on any new island, a hand buries inland with four different, vague lines" (seed: Int) {
  var rng = random.new(seed)
  map = sea.raise_island(edit rng)
  burial = choose_burial(map, edit rng)
  expect_a_full_note(burial, map)
  expect not map.is_shore(burial.square)
  expect burial.note.all(line => picked_out([line], map).size >= 5)
}

test "where no vague note will do, a hand still buries" {
  var rng = random.new(each(0..5))
  map = each(sketch("T."), sketch("T..\n..."), cove())
  expect_a_full_note(choose_burial(map, edit rng), map)
}

test "a hand's squares and notes vary, even on the same island" {
  var rng = random.new(1)
  map = sea.raise_island(edit rng)
  burials = List.filled_by(100, _ => choose_burial(map, edit rng))
  spots = Set.of(burials.map(burial => burial.square))
  expect spots.size >= 20
  expect Set.of(burials.map(burial => burial.note)).size > spots.size
}

// Every square that comes first in one of many rankings.
fn first_choices(rank: fn(edit Rng) -> List<Square>) -> Set<Square> {
  var rng = random.new(1)
  Set.of(List.filled_by(300, _ => rank(edit rng)[0]))
}

test "a note leads to any of the squares that fit it best" {
  (note, best) = each(
    ([Phrase.bearing(:west, :tower), :ring(1, :tower)], "E4"),
    ([Phrase.bearing(:west, :tower), :bearing(:north, :arch)], "B4 C4 D4 E4"),  // The arch is gone.
  )
  expect first_choices(rng => follow_note(note, later_cove(), edit rng)) == Set.of(squares(best))
}

test "torn lines lead to any square of the sharpest, leaving out those that cover none" {
  lines: List<Phrase> = [
    :shore,
    :bearing(:north, :arch),
    :bearing(:west, :tower),
    :halfway(:palm, :palm),
  ]
  expect first_choices(rng => follow_torn_lines(lines, later_cove(), edit rng))
    == Set.of(squares("D2 B3 D3"))
}

test "either of two torn lines that are as sharp may be followed" {
  lines: List<Phrase> = [:paced(1, :west, :tower), :paced(1, :north, :ruin)]
  expect first_choices(rng => follow_torn_lines(lines, later_cove(), edit rng))
    == Set.of(squares("E4 D4"))
}

test "with no useful line, any land will do" {
  lines: List<Phrase> = [:bearing(:north, :arch)]
  expect first_choices(rng => follow_torn_lines(lines, later_cove(), edit rng)) == later_cove().land
  expect first_choices(rng => follow_note(lines, later_cove(), edit rng)) == later_cove().land
}

// In how many of every 100 rounds a hand's chest is found by a hand who has the note, and by a
// rival who digs on two random squares of the torn line.
fn measure(rounds: Size) -> (F64, F64) {
  var rng = random.new(1), by_partner = 0, by_rival = 0
  for _ in 0..rounds {
    old_map = sea.raise_island(edit rng)
    later_map = sea.a_century_later(old_map, edit rng)
    Burial { square, note } = choose_burial(old_map, edit rng)
    torn = picked_out([note[rng.below(note.size)]], later_map)
    if follow_note(note, later_map, edit rng)[..2].has(square) { by_partner += 1 }
    if rng.sample(torn.keys(), 2).has(square) { by_rival += 1 }
  }

  (F64(100 * by_partner) / F64(rounds), F64(100 * by_rival) / F64(rounds))
}

test "a hand's chest is found by its teammate 6 times in 10, and by a rival at most 1 in 4" {
  (by_partner, by_rival) = measure(500)
  expect by_partner >= 60.0 and by_rival <= 25.0
}
