// The squares of the map, from A1 in the northwest to P12 in the southeast.

pub const width = 16
pub const height = 12
const letters = "ABCDEFGHIJKLMNOP"
const names_per_line = 12

pub type Column = Int where 0 <= it < width
pub type Row = Int where 0 <= it < height
pub data Square { column: Column, row: Row }

// Every square, in reading order.
pub const all_squares: List<Square> =
  List.filled_by(width * height, index => Square { column: index % width, row: index / width })

pub fn column_letter(column: Column) -> Text { letters[column..column + 1] }

pub Square is Shown {
  fn text(self) -> Text { "{column_letter(@column)}{@row + 1}" }
}

// Reads a name such as "F7" or "f7".
pub fn Square.parse(name: Str) -> Square? {
  column = try Column.of(Int((try name.get(0)).lower_ascii()) - 'a')
  number = try name[1..].parse_digits(10)
  if number < 1 or number > height { return none }
  Square { column, row: Int(number) - 1 }
}

// A pace leads to any of the eight squares around, so a diagonal step is one pace too.
pub fn Square.paces_to(self, other: Square) -> Int {
  max((@column - other.column).abs(), (@row - other.row).abs())
}

fn names_in_reading_order(squares: Set<Square>) -> List<Text> {
  all_squares.filter(square => squares.has(square)).map(square => "{square}")
}

// Names every square, on as many lines as that takes.
pub fn list_in_full(squares: Set<Square>) -> List<Text> {
  names_in_reading_order(squares).chunks(names_per_line).map(names => names.join(" "))
}

// Names as many squares as fit on a line, so use it where a map shows the rest.
pub fn list_squares(squares: Set<Square>) -> Text {
  if squares.is_empty() { return "no square" }
  names = names_in_reading_order(squares)
  shown = names.first_items(names_per_line)
  rest = if shown.size < names.size { " and {names.size - shown.size} more" } else { "" }
  shown.join(" ") + rest
}

expect list_squares(Set()) == "no square"

expect list_squares(Set.of(all_squares.reversed()))
  == "A1 B1 C1 D1 E1 F1 G1 H1 I1 J1 K1 L1 and 180 more"

test "a square's name reads back" (square: Square) {
  expect Square.parse("{square}") == square
  expect all_squares.count(other => other == square) == 1
}

expect Square.parse("p12") == Square { column: 15, row: 11 }

expect Square.parse(each("", "a", "a0", "a13", "q1", "7f", "a+1", "é1", "a99999999999999999999"))
  is none
