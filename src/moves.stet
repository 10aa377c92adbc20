// Makes a player's move in a round, and words the reply.
import ./briefing
import ./chest { BadNote }
import ./command { Move }
import ./ideas
import ./island { Island }
import ./phrase { picked_out }
import ./round { Refusal, Round, Seat, Stage, max_note_lines }
import ./square { Square, list_squares }

const no_map = "Only buriers see the island before it sinks."

pub type Setback = refused(Refusal) | not_buried(BadNote)

// secrecy.stet has a proof for each of the two halves.
pub fn answer(edit current: Round, seat: Seat, move: Move) -> Text {
  claim last attempt returned setback and result == reply(current, seat, move, setback)

  trouble = attempt(edit current, seat, move)
  reply(current, seat, move, trouble)
}

// Returns none if the move was made.
pub fn attempt(edit current: Round, seat: Seat, move: Move) -> Setback? {
  // A move changes nothing that anyone else may know.
  claim every other: Seat { other == seat or current.is_same_to(other, old current) }

  // A move that arrives early or late does nothing in the stage that it wasn't meant for.
  claim is_for(move, old current.stage) or identical(current, old current)

  make(edit current, seat, move) catch e {
    return match e {
      Refusal(refusal) => :refused(refusal)
      BadNote(fault) => :not_buried(fault)
    }
  }

  none
}

spec fn is_for(move: Move, stage: Stage) -> Bool {
  match move {
    :write(_) | :erase(_) | :bury(_) | :pass => stage is :burying
    :dig(_) | :done => stage is :digging
    :ideas(_) | :read(_) | :try_phrase(_) => false
  }
}

fn make(edit current: Round, seat: Seat, move: Move) {
  // Chance alone chooses the torn line, from so many rolls that each line is as likely.
  claim before Round.bury(_, _, _, roll) {
    last Random.below(rolls) returned drawn and roll == drawn and rolls >= 1 << 48
  }

  // A player buries and digs only where they asked to, and gives up only what they asked to.
  claim before Round.bury(_, _, square, _) { move == :bury(square) }
  claim before Round.dig(_, _, square) { move == :dig(square) }
  claim before Round.pass(_, _) { move is :pass }
  claim before Round.stop_digging(_, _) { move is :done }

  match move {
    :write(line) => current.write(seat, line)
    :erase(number) => current.erase(seat, number)
    :bury(square) => current.bury(seat, square, Random.below(1 << 48))
    :dig(square) => current.dig(seat, square)
    :pass => current.pass(seat)
    :done => current.stop_digging(seat)
    :ideas(_) | :read(_) | :try_phrase(_) => {}
  }
}

// What to say once a move has been attempted.
pub fn reply(current: Round, seat: Seat, move: Move, setback: Setback?) -> Text {
  match setback {
    some(:refused(refusal)) => return explain_refusal(refusal)
    some(:not_buried(fault)) => return "Not buried: {explain_bad_note(fault)}"
    none => {}
  }

  match move {
    :ideas(square) => suggest(current.visible_map(seat) else return no_map, square)
    :write(_) | :erase(_) => {
      lines = current.draft(seat) catch _ { panic("a burier who has just written has a draft") }
      map = current.visible_map(seat) else panic("a burier always has a map")
      briefing.show_draft(lines, map)
    }
    :bury(square) => "Your chest lies on {square}, and your note is sealed."
    :read(team) => {
      map = current.visible_map(seat) else return no_map
      lines = current.clue(seat, team) else return "You hold no note from team {team}."
      briefing.show_clue(lines, map)
    }
    :try_phrase(line) => briefing.show_clue([line], current.visible_map(seat) else return no_map)
    :dig(square) => "You dig on {square}, and have {current.digs_left(seat).with_noun("dig")} left."
    :pass | :done => "You put down your spade."
  }
}

fn suggest(map: Island, square: Square) -> Text {
  if not map.land.has(square) { return "{square} is in the sea." }
  lines = ideas.for_square(map, square).sorted_by(line => picked_out([line], map).size)
  "{square} is:\n" + lines.map(line => "  {briefing.with_reach(line, map)}").join("\n")
}

fn explain_refusal(refusal: Refusal) -> Text {
  match refusal {
    :not_burying => "You have no chest to bury now."
    :note_full => "A note has room for {max_note_lines} lines. `erase` one first."
    :no_such_line => "Your note has no such line."
    :not_digging => "You have no digs now."
    :already_dug => "You've dug there already."
  }
}

fn explain_bad_note(fault: BadNote) -> Text {
  match fault {
    :blank => "your note is blank. `write` a line first."
    :fits_nowhere => "no square fits all of your lines."
    :fits_several(squares) =>
      "your note fits {list_squares(Set.of(squares))}, and must fit just one."
    :leads_elsewhere(square) => "your note leads to {square} instead."
  }
}
