// What a player or an onlooker is shown of a round. All of it comes from what the Round tells their
// seat.
import ./chart { Marks }
import ./island { Island }
import ./outcome { chest_doubloons }
import ./phrase { Phrase, picked_out }
import ./round { Round, Seat, max_note_lines }
import ./square { Square, list_squares }
import ./wording

const how_to_bury: Text = """
  You bury. Write up to {max_note_lines} lines that together pick out exactly one square.
  Your partner gets them all, and your rivals get one, torn off at random.
    ideas F7 | write north of the arch | erase 1 | bury F7 | phrases
  """

const how_to_dig: Text = """
  The teams that find a chest share its {chest_doubloons} doubloons.
    dig F7 | read TEAM | try north of the ruin | done
  """

pub fn describe(current: Round, seat: Seat) -> Text {
  map = current.visible_map(seat)
    else return "Your teammate is ashore with the chest. You'll get the note in a hundred years."
  if current.stage is :digging { return describe_digging(kit_of(current, seat), seat, map) }
  draft = current.draft(seat) catch _ { return "{chart.draw(map)}\n{chart.legend}" }
  "{chart.legend}\n{show_draft(draft, map)}\n{how_to_bury}"
}

// What a digger has to go on, beside the map. An onlooker's has only the torn lines.
data Kit {
  own_note: List<Phrase>?,
  clues: List<(Text, List<Phrase>?)>,
  holes: List<Square>,
  digs: Int,
}

fn kit_of(current: Round, seat: Seat) -> Kit {
  Kit {
    own_note: current.clue(seat, seat.team),
    clues: current.teams.map(team => (team, current.clue(seat, team))),
    holes: current.dug_by(seat),
    digs: current.digs_left(seat),
  }
}

fn describe_digging(kit: Kit, seat: Seat, map: Island) -> Text {
  Kit { own_note, clues, holes, digs } = kit
  var parts: List<Text> = [chart.legend]
  if outcome.may_find(seat, seat.team) and own_note is some(note) {
    parts.push("Your teammate's note:\n{show_clue(note, map)}")
  } else {
    parts.push(chart.draw(map))
  }

  for (team, clue) in clues {
    match clue {
      none => parts.push("Team {team} buried nothing.")
      some(lines) if team != seat.team =>
        parts.push("Torn from team {team}'s note: {with_reach(lines[0], map)}")
      some(_) if seat.role is :burier =>
        parts.push("Only your partner can dig up your chest for you.")
      some(_) => {}
    }
  }

  if not holes.is_empty() { parts.push("You've dug on {list_squares(Set.of(holes))}.") }
  if digs > 0 { parts.push("You have {digs.with_noun("dig")}. {how_to_dig}") }
  parts.join("\n")
}

// Reads lines on a map. A century can spoil a line, so near misses are marked too.
pub fn show_clue(lines: [Phrase], map: Island) -> Text {
  if lines is [line] {
    return "{chart.draw(map, stars(lines, map))}\n* {with_reach(line, map)}"
  }

  var marks = stars(lines, map)
  for square in map.land {
    if lines.count(line => not line.covers(map, square)) == 1 { marks[square] = "?" }
  }

  """
    {chart.draw(map, marks)}
    {numbered(lines, map)}
    * fits every line: {list_marked(marks, "*")}
    ? fits all but one: {list_marked(marks, "?")}
    """
}

fn list_marked(marks: Marks, symbol: Str) -> Text {
  list_squares(Set.of(marks.filter((_, mark) => mark == symbol).keys()))
}

// The map with a star on each square that the lines pick out, and then the lines.
pub fn show_draft(lines: [Phrase], map: Island) -> Text {
  if lines.is_empty() { return "{chart.draw(map)}\nYour note is blank." }
  squares = picked_out(lines, map)
  hint = if squares.keys() is [only] { " To seal it, type `bury {only}`." } else { "" }
  """
    {chart.draw(map, stars(lines, map))}
    {numbered(lines, map)}
    Your note picks out {list_squares(squares)}.{hint}
    """
}

fn stars(lines: [Phrase], map: Island) -> Marks {
  Map.of(picked_out(lines, map).keys(), square => (square, "*"))
}

fn numbered(lines: [Phrase], map: Island) -> Text {
  List.filled_by(lines.size, index => "  {index + 1}. {with_reach(lines[index], map)}").join("\n")
}

pub fn with_reach(line: Phrase, map: Island) -> Text {
  "{wording.say(line)} ({picked_out([line], map).size.with_noun("square")})"
}
