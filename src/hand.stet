// A hired hand's turn. It looks at the round as a person in its seat would, and then makes the
// moves that a person could type.
import random
import ./command { Move }
import ./island { Island }
import ./moves
import ./outcome
import ./phrase { Phrase }
import ./round { Round, Seat }
import ./tactics { Burial }

// All that a hand has to go on. secrecy.stet proves that it holds only what the seat may know.
pub type Task =
  | rest
  | bury(Island)
  | follow_note(List<Phrase>, Island, digs: Int)
  | follow_torn_lines(List<Phrase>, Island, digs: Int)

// Makes all of the seat's moves for a stage that has just opened.
pub fn take_turn(edit current: Round, seat: Seat) {
  // A hand makes just the moves that follow from its task and from chance, and only for its seat.
  claim before plan(given, seed) {
    identical(given, task_for(old current, seat))
      and last Random.below(_) returned drawn
      and seed == drawn
  }

  claim before moves.attempt(_, mover, move) {
    mover == seat and last plan returned planned and planned.has(move)
  }

  // It has no way to bury or dig but the one that people have.
  claim never uses Round.bury except [moves.attempt]
  claim never uses Round.dig except [moves.attempt]
  claim current.continues(old current) and current.stage == old current.stage

  task = task_for(current, seat)

  // The seed is fresh each time, so that no hand's choices give away another's, or the sea's.
  for move in plan(task, Random.below(Int.max_value())) {
    invariant current.continues(old current)

    if moves.attempt(edit current, seat, move) is not none { panic("a hand's moves are legal") }
  }
}

pub fn task_for(current: Round, seat: Seat) -> Task {
  if not current.is_waiting_for(seat) { return :rest }
  map = current.visible_map(seat) else panic("a player who is awaited has a map")
  if current.stage is :burying { return :bury(map) }

  digs = current.digs_left(seat)
  if outcome.may_find(seat, seat.team) and current.clue(seat, seat.team) is some(note) {
    return :follow_note(note, map, digs)
  }

  rivals = current.teams.filter(team => team != seat.team)
  :follow_torn_lines(rivals.flat_map(team => current.clue(seat, team) else []), map, digs)
}

fn plan(task: Task, seed: Int) -> List<Move> uses nothing {
  var rng = random.new(seed)
  match task {
    :rest => []
    :bury(map) => {
      Burial { square, note } = tactics.choose_burial(map, edit rng)
      note.map(line => Move.write(line)) + [Move.bury(square)]
    }
    :follow_note(note, map, digs) =>
      tactics.follow_note(note, map, edit rng)[..digs].map(square => Move.dig(square))
    :follow_torn_lines(lines, map, digs) =>
      tactics.follow_torn_lines(lines, map, edit rng)[..digs].map(square => Move.dig(square))
  }
}
