import ./helpers { at, buried_round, burier, partner, sketch }

fn played() -> Outcome {
  var round = buried_round()
  round.sink()
  round.dig(partner("blue"), at("D2"))
  round.dig(burier("gold"), at("D2"))
  round.finish()
}

test "the report says where each line drifted, and why" {
  expect report(played()).contains("""
    "north of the arch": NO LONGER TRUE
        covered 3 squares then, and 0 now
        the arch on D5 toppled into a ruin
        lost D2 D3 D4
    "west of the tower" (torn off): still true
        covered 4 squares then, and 4 now
    Read today, the whole note picks out no square.
    Nobody found it.
    """)
  expect report(played()).ends_with("""
    "halfway between two palms" (torn off): still true
        covered 1 square then, and 3 now
        a look-alike palm appeared on B4
        gained B3 D3
    Read today, the whole note picks out D2 B3 D3.
    Found by blue (+30), gold (+30).

    --- Team gold buried nothing ---
    """)
}

test "the chest is marked on both maps, and false leads on the later one" {
  expect report_team(played(), "blue").lines()[4..6].join("\n") == """
     2 ~ P . .X. P ~ ~ ~ ~ ~ ~ ~ ~ ~ ~       2 ~ P . .X. P ~ ~ ~ ~ ~ ~ ~ ~ ~ ~
     3 ~ . . . . . ~ ~ ~ ~ ~ ~ ~ ~ ~ ~       3 ~ .*. .*. . ~ ~ ~ ~ ~ ~ ~ ~ ~ ~
    """
}

test "the old map is on the left, and the later one on the right" {
  expect report_team(played(), "red").lines()[6..8].join("\n") == """
     4 ~ . . .X. T ~ ~ ~ ~ ~ ~ ~ ~ ~ ~       4 ~ P . .X. T ~ ~ ~ ~ ~ ~ ~ ~ ~ ~
     5 ~ . . A . . ~ ~ ~ ~ ~ ~ ~ ~ ~ ~       5 ~ . ~ R . . ~ ~ ~ ~ ~ ~ ~ ~ ~ ~
    """
}

test "a chest that the sea has covered can still be found" {
  var outcome = played()
  outcome.later_map.land.swap_remove(at("D2"))
  expect report_team(outcome, "blue")
    .ends_with("The sea now covers the chest.\nFound by blue (+30), gold (+30).")
}

test "a line that drifted a long way is reported to its last square" {
  var outcome = played()
  outcome.later_map = sketch("...............T\n...............T")
  expect report_team(outcome, "red").contains(" N2 O2\nRead today")
}
