// The report that everyone gets after the digging: each note read on both maps, and who found what.
import ./chart { Marks }
import ./chest { Chest }
import ./drift { Change }
import ./outcome { Outcome }
import ./phrase { Phrase, picked_out }
import ./round { Role, Seat }
import ./square { list_in_full, list_squares }
import ./wording

pub fn report(outcome: Outcome) -> Text {
  outcome.teams.map(team => report_team(outcome, team)).join("\n\n")
}

fn report_team(outcome: Outcome, team: Str) -> Text {
  buried = outcome.chests.get(team) else return "--- Team {team} buried nothing ---"
  read_now = picked_out(buried.note, outcome.later_map)
  cross: Marks = Map.of_pairs([(buried.square, "X")])
  var marks: Marks = Map.of(read_now.keys(), square => (square, "*"))
  marks[buried.square] = "X"

  var lines: List<Text> = [
    "--- Team {team}'s chest lies on {buried.square} ---",
    chart.side_by_side("   THEN  X chest", "   NOW  X chest  * false lead"),
    chart.side_by_side(chart.draw(outcome.old_map, cross), chart.draw(outcome.later_map, marks)),
  ]
  for line in buried.note { lines.append(report_line(outcome, buried, line)) }
  lines.push("Read today, the whole note picks out {list_squares(read_now)}.")
  if not outcome.later_map.land.has(buried.square) { lines.push("The sea now covers the chest.") }

  shares = outcome.finders(team).map(finder => "{finder} (+{outcome.share(team, finder)})")
  lines.push(if shares.is_empty() { "Nobody found it." } else { "Found by {shares.join(", ")}." })
  lines.join("\n")
}

fn report_line(outcome: Outcome, buried: Chest, line: Phrase) -> List<Text> {
  moved = drift.measure(line, outcome.old_map, outcome.later_map)
  torn = if line == buried.torn_line { " (torn off)" } else { "" }
  verdict = if moved.after.has(buried.square) { "still true" } else { "NO LONGER TRUE" }
  var lines: List<Text> = [
    "\"{wording.say(line)}\"{torn}: {verdict}",
    "    covered {moved.before.size.with_noun("square")} then, and {moved.after.size} now",
  ]
  for change in moved.changes { lines.push("    {describe(change)}") }

  lost = moved.before.difference(moved.after)
  gained = moved.after.difference(moved.before)
  for names in list_in_full(lost) { lines.push("    lost {names}") }
  for names in list_in_full(gained) { lines.push("    gained {names}") }
  lines
}

fn describe(change: Change) -> Text {
  match change {
    :toppled(kind, square) => "the {kind.name} on {square} toppled into a ruin"
    :drowned(kind, square) => "the sea took the {kind.name} on {square}"
    :appeared(kind, square) => "a look-alike {kind.name} appeared on {square}"
    :worn_coast => "the coast wore back"
  }
}

// Where each player of the round dug, in the order that they did.
pub fn list_digs(outcome: Outcome, names: Map<Seat, Text>) -> Text {
  var lines: List<Text> = ["--- The digs ---"]
  for team in outcome.teams {
    for role in Role.all {
      seat = Seat { team, role }
      name = names.get(seat) else panic("a round's players keep their seats until it ends")
      holes = outcome.digs.filter(dig => dig.seat == seat).map(dig => "{dig.square}")
      lines.push("{name} ({team}): {if holes.is_empty() { "none" } else { holes.join(" ") }}")
    }
  }

  lines.join("\n")
}
