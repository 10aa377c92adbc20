// What one player is shown of a round. All of it comes from what the Round tells their seat.
import ./chart { Marks }
import ./island { Island }
import ./phrase { Phrase, picked_out }
import ./round { Round, Seat, max_note_lines }
import ./square { list_squares }
import ./wording

const how_to_bury: Text = """
  You bury. Write up to {max_note_lines} lines that together pick out exactly one square.
  Your partner gets them all, and your rivals get one, torn off at random.
    ideas F7 | write north of the arch | erase 1 | bury F7 | phrases
  """

pub fn describe(current: Round, seat: Seat) -> Text {
  map = current.visible_map(seat)
    else return "Your teammate is ashore with the chest. You'll get the note in a hundred years."
  draft = current.draft(seat) catch _ { return "{chart.draw(map)}\n{chart.legend}" }
  "{chart.legend}\n{show_draft(draft, map)}\n{how_to_bury}"
}

// The map with a star on each square that the lines pick out, and then the lines.
pub fn show_draft(lines: [Phrase], map: Island) -> Text {
  if lines.is_empty() { return "{chart.draw(map)}\nYour note is blank." }
  squares = picked_out(lines, map)
  hint = if squares.keys() is [only] { " To seal it, type `bury {only}`." } else { "" }
  """
    {chart.draw(map, stars(lines, map))}
    {numbered(lines, map)}
    Your note picks out {list_squares(squares)}.{hint}
    """
}

fn stars(lines: [Phrase], map: Island) -> Marks {
  Map.of(picked_out(lines, map).keys(), square => (square, "*"))
}

fn numbered(lines: [Phrase], map: Island) -> Text {
  List.filled_by(lines.size, index => "  {index + 1}. {with_reach(lines[index], map)}").join("\n")
}

pub fn with_reach(line: Phrase, map: Island) -> Text {
  "{wording.say(line)} ({picked_out([line], map).size.with_noun("square")})"
}
