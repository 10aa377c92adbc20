// Draws an island as plain text. Each square takes two characters: its ground, and then any mark.
import ./island { Island, Kind }
import ./square { Square, column_letter, height, width }

// One character for each marked square.
pub type Marks = Map<Square, Text>

pub const legend: Text =
  "~ sea  . sand  " + Kind.all.map(kind => "{kind.symbol} {kind.name}").join("  ")

const panel_width = 40

fn ground(island: Island, square: Square) -> Text {
  if island.landmarks.get(square) is some(kind) { return kind.symbol }
  if island.land.has(square) { "." } else { "~" }
}

pub fn draw(island: Island, marks: Marks = Map()) -> Text {
  var lines: List<Text> = ["   " + List.filled_by(width, column => column_letter(column)).join(" ")]
  for row in 0..height {
    var line = "{row + 1} ".pad_start(3)
    for column in 0..width {
      square = Square { column, row }
      line.add(ground(island, square))
      line.add(marks.get(square) else " ")
    }

    lines.push(line.trim_end())
  }

  lines.join("\n")
}

// Puts two drawings of the same height beside each other, within 80 columns.
pub fn side_by_side(left: Str, right: Str) -> Text {
  right_lines = right.lines()
  var lines = List<Text>()
  for index, line in left.lines() { lines.push(line.pad_end(panel_width) + right_lines[index]) }
  lines.join("\n")
}
