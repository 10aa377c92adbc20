import ./helpers { cove, sketch }
import ./sea
import ./wording

fn expect_a_full_note(burial: Burial, map: Island) {
  expect chest.bury(map, burial.square, burial.note, 0).note.size == 4
  expect Set.of(burial.note.map(line => wording.say(line))).size == 4
}

test "on any new island, a hand buries inland with four different, vague lines" (seed: Int) {
  var rng = random.new(seed)
  map = sea.raise_island(edit rng)
  burial = choose_burial(map, edit rng)
  expect_a_full_note(burial, map)
  expect not map.is_shore(burial.square)
  expect burial.note.all(line => picked_out([line], map).size >= 5)
}

test "where no vague note will do, a hand still buries" {
  var rng = random.new(each(0..5))
  map = each(sketch("T."), sketch("T..\n..."), cove())
  expect_a_full_note(choose_burial(map, edit rng), map)
}

test "a hand's squares and notes vary, even on the same island" {
  var rng = random.new(1)
  map = sea.raise_island(edit rng)
  burials = List.filled_by(100, _ => choose_burial(map, edit rng))
  squares = Set.of(burials.map(burial => burial.square))
  expect squares.size >= 20
  expect Set.of(burials.map(burial => burial.note)).size > squares.size
}
