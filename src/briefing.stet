// What one player is shown of a round. All of it comes from what the Round tells their seat.
import ./chart
import ./round { Round, Seat }

pub fn describe(current: Round, seat: Seat) -> Text {
  map = current.visible_map(seat)
    else return "Your teammate is ashore with the chest. You'll get their note in a hundred years."
  "{chart.draw(map)}\n{chart.legend}"
}
