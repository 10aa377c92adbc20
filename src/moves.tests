import ./helpers { at, buried_round, burier, cove, later_cove, partner }
import ./phrase { Phrase }

fn Round.say(edit self, seat: Seat, line: Str) -> Text {
  :play(move) = command.parse(line) else panic("not a move")
  answer(edit self, seat, move)
}

test "a burier narrows a note down, and is told what's wrong until then" {
  var current = buried_round()
  gold = burier("gold")
  expect current.say(gold, "bury d4") == "Not buried: your note is blank. `write` a line first."

  expect current.say(gold, "write north of the arch").ends_with("Your note picks out D2 D3 D4.")
  expect current.say(gold, "bury d4")
    == "Not buried: your note fits D2 D3 D4, and must fit just one."

  _ = current.say(gold, "write beside the tower")
  expect current.say(gold, "bury d4") == "Not buried: no square fits all of your lines."

  _ = current.say(gold, "erase 2")
  reply = current.say(gold, "write beside arch")
  expect reply.contains(" 4 ~ . . .*. T ~")
  expect reply.ends_with("""
      1. north of the arch (3 squares)
      2. beside the arch (5 squares)
    Your note picks out D4. To seal it, type `bury D4`.
    """)
  expect current.say(gold, "bury d3") == "Not buried: your note leads to D4 instead."
  expect current.say(gold, "bury d4") == "Your chest lies on D4, and your note is sealed."
  expect current.say(gold, "bury d4") == "You have no chest to bury now."
}

test "each line of a note is torn off about as often" {
  note: List<Phrase> = [:paced(1, :north, :arch), :inland, :ring(2, :tower), :ring(2, :palm)]
  size = each(2..=4)
  var times = List.filled(size, 0)
  for _ in 0..100 * size {
    var current = Round(["red"], cove(), later_cove())
    for line in note[..size] { current.write(burier("red"), line) }
    _ = current.say(burier("red"), "bury d4")
    current.sink()
    [torn] = (current.clue(partner("blue"), "red") else []) else panic("not one line")
    times[note.find(torn) else panic("not the note's")] += 1
  }

  expect times.all(count => 60 <= count <= 140)
}

test "ideas come sharpest first" {
  var current = buried_round()
  expect current.say(burier("gold"), "ideas d2").starts_with("""
    D2 is:
      2 paces east of the palm (1 square)
      2 paces west of the palm (1 square)
      halfway between two palms (1 square)
    """)
  expect current.say(burier("gold"), "ideas a1") == "A1 is in the sea."
}

test "every idea is true of its square" {
  for spot in cove().land {
    expect ideas.for_square(cove(), spot).all(line => picked_out([line], cove()).has(spot))
  }
}

test "a partner can't learn the old map from any move" {
  var current = buried_round()
  gold = partner("gold")
  expect current.say(gold, each("ideas d2", "ideas a1", "try inland", "read red")) == no_map
  expect current.say(gold, each("write inland", "erase 1", "bury d2"))
    == "You have no chest to bury now."
}

fn sunk_round() -> Round {
  var current = buried_round()
  current.sink()
  current
}

test "a partner reads the whole note on the later map, with its near misses" {
  var current = sunk_round()
  reading = current.say(partner("red"), "read red")
  expect reading.contains(" 4 ~ P?.?.?.?T ~")
  expect reading.ends_with("""
      1. north of the arch (0 squares)
      2. west of the tower (4 squares)
    * fits every line: no square
    ? fits all but one: B4 C4 D4 E4
    """)
  expect briefing.describe(current, partner("red")).contains(reading)
}

test "a dig gets the same reply whether or not it finds a chest" {
  var current = sunk_round()
  expect current.say(partner("red"), "dig d4") == "You dig on D4, and have 1 dig left."
  expect current.say(partner("gold"), "dig a1") == "You dig on A1, and have 1 dig left."
}

test "a digger is reminded of their holes, and can stop just once" {
  var current = sunk_round()
  red = partner("red")
  _ = current.say(red, "dig c3")
  expect current.say(red, "dig c3") == "You've dug there already."
  expect briefing.describe(current, red).contains("You've dug on C3.\nYou have 1 dig.")

  expect current.say(red, "done") == "You put down your spade."
  expect current.say(red, "done") == "You have no digs now."
  expect current.say(red, "dig d4") == "You have no digs now."
}

test "only a burier can pass, and only a digger can be done" {
  var current = buried_round()
  expect current.say(partner("gold"), "pass") == "You have no chest to bury now."
  expect current.say(burier("gold"), "done") == "You have no digs now."
  current.sink()
  expect current.say(burier("gold"), "pass") == "You have no chest to bury now."
}

test "rivals can't tell apart two chests whose notes have the same torn line" (move: Move) {
  rival = each(burier("blue"), partner("blue"))
  has_sunk = each(false, true)
  secrets = [("north of the arch", "d4"), ("beside the tower", "e4")]
  seen = secrets.map(((hidden_line, square)) => {
    var current = Round(["red", "blue"], cove(), later_cove())
    _ = current.say(burier("red"), "write west of the tower")
    _ = current.say(burier("red"), "write {hidden_line}")
    current.bury(burier("red"), at(square), 0)
    if has_sunk { current.sink() }
    briefing.describe(current, rival)
      + current.say(rival, "read red")
      + answer(edit current, rival, move)
  })

  expect seen[0] == seen[1]
}
