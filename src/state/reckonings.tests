// What a reckoning lists, and asking for it again.
import /src/helpers { one_line_burial }
import ./replies { no_reckoning, no_seat, offer, reckoning_in }
import ./setups { ann_burying, blue_short_handed, red_pair_seated }

const second_island_burial = "write 1 pace south of the arch\nbury G8"

test "there's no reckoning to repeat until a round has ended, and none without a seat" {
  var harbor = red_pair_seated()
  _ = harbor.receive("ann")
  expect harbor.ask("ann", "reckoning") == no_reckoning
  expect not harbor.ask("ann", "look").contains("reckoning")
  expect harbor.ask("ann", "help").contains("\n  reckoning ")

  harbor.send_each(["ann", "bob"], "ready")
  _ = harbor.receive("ann")
  expect harbor.ask("ann", "reckoning") == no_reckoning
  expect harbor.ask("stranger", "reckoning").ends_with("commands.\n{no_seat}")
}

test "a reckoning is kept until the next one, or until every seat is freed" {
  var harbor = red_pair_seated()
  harbor.send_each(["ann", "bob"], "ready")
  harbor.send("ann", one_line_burial)
  harbor.send("bob", "dig J9\ndone")
  first = reckoning_in(harbor.receive("ann")) else panic("round 1 didn't end")
  expect first.ends_with(
    "\nFound by red (+60).\n\n--- The digs ---\nann (red): none\nbob (red): J9\n"
  )

  for (name, lines) in [("ann", "ready"), ("bob", "ready"), ("bob", second_island_burial)] {
    harbor.send(name, lines)
    _ = harbor.receive("ann")
    expect harbor.ask("ann", "reckoning") == first
  }

  second = reckoning_in(harbor.ask("ann", "done")) else panic("round 2 didn't end")
  expect second.contains("chest lies on G8") and harbor.ask("ann", "reckoning") == second

  harbor.send_each(["ann", "bob"], "quit")
  expect not harbor.ask("cy", "join cy blue").contains("reckoning")
  expect harbor.ask("cy", "reckoning") == no_reckoning
}

test "a newcomer is told the same winners, though they've left, while any seat is held" {
  var harbor = blue_short_handed()
  told = reckoning_in(harbor.pass_round(["ann", "bob"])) else panic("the round didn't end")
  expect told.ends_with("""
    --- Team red buried nothing ---

    --- The digs ---
    bob (red): none
    ann (red): none

    The voyage is over. It's a tie: red, blue.

    """)

  harbor.send_each(["ann", "bob"], "quit")
  harbor.hang_up("cy")
  harbor.wait(59s)
  expect harbor.ask("eve", "join eve green").contains(offer)
  harbor.wait(1s)
  expect harbor.ask("eve", "reckoning") == told
}

test "a chest that the sea covered is found, and its report says what the sea took" {
  var harbor = ann_burying()
  harbor.send("ann", "write 2 paces east of the arch\nwrite within 1 pace of the cairn\nbury K2")
  report = harbor.ask("bob", "dig K2\ndone").replace(" (torn off)", "")
  expect report.contains("""
    "within 1 pace of the cairn": NO LONGER TRUE
        covered 14 squares then, and 9 now
        the sea took the cairn on K2
        the coast wore back
        lost J2 K2 J3 K3 L3
    Read today,
    """)
  expect report.contains("\nThe sea now covers the chest.\nFound by red (+60).\n\n--- The digs")
}

test "the digs follow the last report, and come before the scores" {
  var harbor = red_pair_seated()
  harbor.send_each(["ann", "bob"], "ready")
  harbor.send("ann", one_line_burial)
  expect harbor.ask("bob", "dig K9\ndig J9").contains("""
    Found by red (+60).

    --- The digs ---
    ann (red): none
    bob (red): K9 J9

    The scores so far:
    """)
}

test "the digs list just the round's players, by the report's order, even one who has quit" {
  var harbor = red_pair_seated()
  harbor.join_each(["cy", "di"], "blue")
  harbor.send("ann", "quit")
  harbor.send("eve", "join eve red")  // Red's burier now joined after blue's, and after bob.
  harbor.send_each(["bob", "cy", "di", "eve"], "ready")
  harbor.join_each(["fay", "gus"], "gold")
  harbor.send("eve", one_line_burial)
  harbor.send("cy", "pass\ndig P12\nquit")
  harbor.send("di", "dig B1\ndig A1")
  expect harbor.ask("bob", "dig J9\ndone").contains("""
    Found by red (+60).

    --- The digs ---
    cy (blue): P12
    di (blue): B1 A1
    eve (red): none
    bob (red): J9

    The scores so far:
    """)
}
