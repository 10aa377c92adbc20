// Who wins a voyage, and whose scores are listed.
import /src/helpers { one_line_burial }
import ./setups { ann_burying, blue_has_passed, blue_short_handed, players, red_pair_seated }

test "teams that finish level tie" {
  var harbor = ann_burying()
  harbor.join_each(["cy", "di"], "blue")
  for _ in 0..2 {
    harbor.send_each(players, "ready")
    harbor.wait(5m)
  }

  expect harbor.receive("ann").contains("The voyage is over. It's a tie: red, blue.")
}

test "a team that joins during the only round doesn't share a win at 0" {
  var harbor = red_pair_seated(rounds: 1)
  harbor.send_each(["ann", "bob"], "ready")
  harbor.send("eve", "join eve blue")
  harbor.send("ann", one_line_burial)
  harbor.send("bob", "dig A1\ndig A2")
  expect harbor.receive("ann").contains("""
    The voyage is over. Team red wins!
      red: 0 doubloons (ann and bob)
      blue: 0 doubloons (eve, who needs a partner)
    """)
}

test "a team that played one round can tie in that voyage, and not in the next" {
  var harbor = blue_short_handed()
  expect harbor.pass_round(["ann", "bob"]).contains("The voyage is over. It's a tie: red, blue.\n")
  _ = harbor.pass_round(["ann", "bob"])
  expect harbor.pass_round(["ann", "bob"]).contains("The voyage is over. Team red wins!\n")
}

test "a newcomer can't tie by taking the name of a team that played and left" {
  var harbor = blue_short_handed()
  harbor.send("cy", "quit")
  harbor.send("eve", "join eve blue")
  expect harbor.pass_round(["ann", "bob"]).contains("The voyage is over. Team red wins!\n")
}

test "a stranger doesn't inherit the doubloons of a team that has left" {
  var harbor = red_pair_seated()
  harbor.send_each(["ann", "bob"], "ready")
  harbor.send("eve", "join eve blue")
  harbor.send("ann", one_line_burial)
  expect harbor.ask("bob", "dig J9\ndone").contains("  red: 60 doubloons (ann and bob)\n")

  harbor.send_each(["ann", "bob"], "quit")
  _ = harbor.receive("eve")
  expect harbor.ask("eve", "who") == "  blue: 0 doubloons (eve, who needs a partner)\n"
  expect harbor.ask("fay", "join fay red\nwho")
    .ends_with("  red: 0 doubloons (fay, who needs a partner)\n")
}

test "the scores after a reckoning leave out a teammate who has gone, and say how to hire" {
  var harbor = red_pair_seated()
  harbor.send_each(["ann", "bob"], "ready")
  harbor.send("ann", "{one_line_burial}{each("quit", "look")}")
  harbor.hang_up("ann")
  harbor.wait(1m)
  expect harbor.ask("bob", "dig J9\ndone").ends_with("""
    ann (red): none
    bob (red): J9

    The scores so far:
      red: 60 doubloons (bob, who needs a partner)
    Type `hire NAME red` for a partner.
    Type `ready` for round 2 of 4.
    Waiting for bob.

    """)
  expect harbor.ask("bob", "ready") == "You're ready.\n"
}

test "a team whose last seat goes with the last round can win, and is listed once more" {
  var harbor = red_pair_seated(rounds: 1)
  harbor.join_each(["cy", "di"], "blue")
  harbor.send_each(players, "ready")
  harbor.send("cy", "pass")
  harbor.send("ann", one_line_burial)
  harbor.send("bob", "dig J9")
  harbor.send_each(["bob", "ann"], "quit")
  harbor.send_each(["cy", "di"], "done")

  blue = "  blue: 0 doubloons (cy and di)\n"
  for name in ["cy", "di"] {
    expect harbor.receive(name)
      .contains("\nThe voyage is over. Team red wins!\n  red: 60 doubloons (gone)\n{blue}Type ")
    expect harbor.ask(name, "who") == blue
    expect harbor.ask(name, "look").starts_with("{blue}Type ")
  }
}

test "a team that has gone keeps its place in a tie, and isn't in the next round's scores" {
  var harbor = blue_has_passed()
  harbor.send("eve", "join eve green")
  harbor.send_each(["cy", "di"], "quit")
  harbor.send("ann", one_line_burial)
  expect harbor.ask("bob", "dig J9\ndone").contains("""
    The scores so far:
      red: 60 doubloons (ann and bob)
      blue: 0 doubloons (gone)
      green: 0 doubloons (eve, who needs a partner)
    """)

  news = harbor.pass_round(["ann", "bob"])
  expect news.contains("The scores so far:") and not news.contains("blue")
}
