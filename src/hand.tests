import ./helpers { at, buried_round, burier, cove, later_cove, partner, squares }
import ./square { Square }

test "a hand buries as a burier, and as a partner has nothing to do until the island is back" {
  var current = buried_round()
  take_turn(edit current, partner("gold"))
  expect current.is_waiting_for(burier("gold"))

  take_turn(edit current, burier("gold"))
  expect not current.is_waiting_for(burier("gold"))
  current.sink()
  expect current.clue(partner("gold"), "gold")?.size == 4
}

// Where a hand in `seat` digs first, over many tries.
fn first_digs(seat: Seat) -> Set<Square> {
  Set.of(List.filled_by(100, _ => {
    var current = buried_round()
    current.sink()
    take_turn(edit current, seat)
    [first, _] = current.dug_by(seat) else panic("not two digs")
    first
  }))
}

// Red's torn line, "west of the tower", now covers these, and they fit its note best too.
const reds_line = "B4 C4 D4 E4"
const blues_line = "D2 B3 D3"

test "a partner follows the note, though a rival's line is sharper" {
  expect first_digs(partner("red")) == Set.of(squares(reds_line))
}

test "a burier, or a partner with no note, follows the sharpest rival's line" {
  seat = each(burier("red"), burier("gold"), partner("gold"))
  expect first_digs(seat) == Set.of(squares(blues_line))
}

test "a burier doesn't follow their own note" {
  expect first_digs(burier("blue")) == Set.of(squares(reds_line))
}

test "a hand with no chest to look for doesn't dig, and one with a useless clue still does" {
  var current = Round(["red"], cove(), later_cove())
  current.write(burier("red"), :paced(1, :north, :arch))
  current.bury(burier("red"), at("D4"), 0)
  current.sink()
  for seat in [burier("red"), partner("red")] { take_turn(edit current, seat) }
  expect current.dug_by(burier("red")).is_empty() and current.dug_by(partner("red")).size == 2
}

test "a hand digs the same wherever a rival's chest lies, if the torn line is the same" {
  seed = each(0..10)
  holes = [(Phrase.bearing(:north, :arch), "D4"), (Phrase.ring(1, :tower), "E4")].map(
    ((hidden_line, spot)) => {
      var current = Round(["red", "blue"], cove(), later_cove())
      for line in [Phrase.bearing(:west, :tower), hidden_line] {
        current.write(burier("red"), line)
      }

      current.bury(burier("red"), at(spot), 0)
      current.sink()
      current.dig(partner("red"), at(spot))
      Random.below.answer_next(seed)
      take_turn(edit current, partner("blue"))
      current.dug_by(partner("blue"))
    }
  )

  expect holes[0] == holes[1]
}
