// Makes a player's move in a round, and words the reply.
import ./command { Move }
import ./round { Round, Seat }

pub fn answer(edit current: Round, seat: Seat, move: Move) -> Text {
  match move {
    :pass => {
      if not current.is_waiting_for(seat) { return "Nobody is waiting for you." }
      current.pass(seat)
      "You put down your spade."
    }
  }
}
