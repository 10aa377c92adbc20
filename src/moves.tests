import ./helpers { buried_round, burier, partner }

fn Round.say(edit self, seat: Seat, line: Str) -> Text {
  :play(move) = command.parse(line) else panic("not a move")
  answer(edit self, seat, move)
}

test "a burier narrows a note down, and is told what's wrong until then" {
  var current = buried_round()
  gold = burier("gold")
  expect current.say(gold, "bury d4") == "Not buried: your note is blank. `write` a line first."

  expect current.say(gold, "write north of the arch").ends_with("Your note picks out D2 D3 D4.")
  expect current.say(gold, "bury d4")
    == "Not buried: your note fits D2 D3 D4, and must fit just one."

  _ = current.say(gold, "write beside the tower")
  expect current.say(gold, "bury d4") == "Not buried: no square fits all of your lines."

  _ = current.say(gold, "erase 2")
  reply = current.say(gold, "write beside arch")
  expect reply.contains(" 4 ~ . . .*. T ~")
  expect reply.ends_with("""
      1. north of the arch (3 squares)
      2. beside the arch (5 squares)
    Your note picks out D4. To seal it, type `bury D4`.
    """)
  expect current.say(gold, "bury d3") == "Not buried: your note leads to D4 instead."
  expect current.say(gold, "bury d4") == "Your chest lies on D4, and your note is sealed."
  expect current.say(gold, "bury d4") == "You have no chest to bury now."
}

test "ideas come sharpest first" {
  var current = buried_round()
  expect current.say(burier("gold"), "ideas d2").starts_with("""
    D2 is:
      2 paces east of the palm (1 square)
      2 paces west of the palm (1 square)
      halfway between two palms (1 square)
    """)
  expect current.say(burier("gold"), "ideas a1") == "A1 is in the sea."
}

test "a partner can't learn the old map from any move" {
  var current = buried_round()
  gold = partner("gold")
  expect current.say(gold, each("ideas d2", "ideas a1")) == no_map
  expect current.say(gold, each("write inland", "erase 1", "bury d2"))
    == "You have no chest to bury now."
}
