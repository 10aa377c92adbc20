// Makes a player's move in a round, and words the reply.
import ./briefing
import ./chest { BadNote }
import ./command { Move }
import ./ideas
import ./phrase { picked_out }
import ./round { Refusal, Round, Seat, max_note_lines }
import ./square { Square, list_squares }

const no_map = "Only buriers see the island before it sinks."

pub fn answer(edit current: Round, seat: Seat, move: Move) -> Text {
  make(edit current, seat, move) catch e {
    match e {
      Refusal(refusal) => explain_refusal(refusal)
      BadNote(fault) => "Not buried: {explain_bad_note(fault)}"
    }
  }
}

fn make(edit current: Round, seat: Seat, move: Move) -> Text {
  // Chance alone chooses the torn line, from so many rolls that each line is as likely.
  claim before Round.bury(_, _, _, roll) {
    last Random.below(rolls) returned drawn and roll == drawn and rolls >= 1 << 48
  }

  match move {
    :ideas(square) => suggest(current, seat, square)
    :write(line) => {
      current.write(seat, line)
      show_draft(current, seat)
    }
    :erase(number) => {
      current.erase(seat, number)
      show_draft(current, seat)
    }
    :bury(square) => {
      current.bury(seat, square, Random.below(1 << 48))
      "Your chest lies on {square}, and your note is sealed."
    }
    :read(team) => {
      map = current.visible_map(seat) else return no_map
      lines = current.clue(seat, team) else return "You hold no note from team {team}."
      briefing.show_clue(lines, map)
    }
    :try_phrase(line) => briefing.show_clue([line], current.visible_map(seat) else return no_map)
    :dig(square) => {
      current.dig(seat, square)
      "You dig on {square}, and have {current.digs_left(seat).with_noun("dig")} left."
    }
    :pass => {
      if not current.is_waiting_for(seat) { return "Nobody is waiting for you." }
      current.pass(seat)
      "You put down your spade."
    }
  }
}

fn show_draft(current: Round, seat: Seat) -> Text {
  lines = current.draft(seat)
  briefing.show_draft(lines, current.visible_map(seat) else panic("a burier always has a map"))
}

fn suggest(current: Round, seat: Seat, square: Square) -> Text {
  map = current.visible_map(seat) else return no_map
  if not map.land.has(square) { return "{square} is in the sea." }
  lines = ideas.for_square(map, square).sorted_by(line => picked_out([line], map).size)
  "{square} is:\n" + lines.map(line => "  {briefing.with_reach(line, map)}").join("\n")
}

fn explain_refusal(refusal: Refusal) -> Text {
  match refusal {
    :not_burying => "You have no chest to bury now."
    :note_full => "A note has room for {max_note_lines} lines. `erase` one first."
    :no_such_line => "Your note has no such line."
    :not_digging => "You have no digs now."
    :already_dug => "You've dug there already."
  }
}

fn explain_bad_note(fault: BadNote) -> Text {
  match fault {
    :blank => "your note is blank. `write` a line first."
    :fits_nowhere => "no square fits all of your lines."
    :fits_several(squares) =>
      "your note fits {list_squares(Set.of(squares))}, and must fit just one."
    :leads_elsewhere(square) => "your note leads to {square} instead."
  }
}
