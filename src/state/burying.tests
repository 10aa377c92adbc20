// Writing a note, and what each player is shown meanwhile.
import /src/chart
import /src/helpers { one_line_burial }
import ./setups { ann_burying, players, red_pair_seated }

test "a note has room for four lines, and can be erased until it's blank" {
  var harbor = ann_burying()
  for _ in 0..4 {
    expect not harbor.ask("ann", "write inland").contains("has room")
  }

  expect harbor.ask("ann", "write inland") == "A note has room for 4 lines. `erase` one first.\n"
  expect harbor.ask("ann", "erase 5") == "Your note has no such line.\n"

  for _ in 0..3 {
    expect harbor.ask("ann", "erase 1").contains("\n  1. inland (")
  }

  expect harbor.ask("ann", "erase 1").ends_with("\nYour note is blank.\n")
}

test "a burier whose note is sealed sees just the map, and has no digs if no rival buries" {
  var harbor = red_pair_seated()
  harbor.join_each(["cy", "di"], "blue")
  harbor.send_each(players, "ready")
  harbor.clear_output()
  expect harbor.ask("bob", "look") == """
    Your teammate is ashore with the chest. You'll get the note in a hundred years.
    5:00 left. Waiting for ann, cy.

    """

  old_map = harbor.ask("ann", "look").lines()[1..14].join("\n")
  expect old_map.contains("\n 9 ~ ~ ~ ~ ~ ~ . . . . . . . P . ~\n")
  _ = harbor.ask("ann", one_line_burial)
  expect harbor.ask("ann", "look") == "{old_map}\n{chart.legend}\n5:00 left. Waiting for cy.\n"

  harbor.send("cy", "pass")
  harbor.clear_output()
  expect harbor.ask("ann", "look").ends_with("""
    ~
    Only your partner can dig up your chest for you.
    Team blue buried nothing.
    3:00 left. Waiting for bob, cy, di.

    """)
}
