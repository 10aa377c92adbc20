import ./island { Island, Kind }
import ./round { Round, Seat }
import ./square { Square }

pub fn at(name: Str) -> Square { Square.parse(name) else panic("not a square") }

pub fn squares(names: Str) -> List<Square> { names.words().map(name => at(name)) }

// Makes an island from a picture of the map's northwest corner, with a character for each square.
pub fn sketch(picture: Str) -> Island {
  var island = Island { land: Set(), landmarks: Map() }
  for row, line in picture.lines() {
    for column, symbol in line.bytes {
      square = Square { column, row }
      if symbol != '~' { island.land.add(square) }
      if Kind.all.first_where(kind => kind.symbol[0] == symbol) is some(kind) {
        island.landmarks[square] = kind
      }
    }
  }

  island
}

// It has palms on B2 and F2, an arch on D5 and a tower on F4.
pub fn cove() -> Island {
  sketch("""
    ~~~~~~~
    ~P...P~
    ~.....~
    ~....T~
    ~..A..~
    """)
}

// The same cove after the arch has toppled, a palm has grown on B4, and the sea has taken C5.
pub fn later_cove() -> Island {
  sketch("""
    ~~~~~~~
    ~P...P~
    ~.....~
    ~P...T~
    ~.~R..~
    """)
}

pub fn burier(team: Str) -> Seat { Seat { team, role: :burier } }

pub fn partner(team: Str) -> Seat { Seat { team, role: :partner } }

// A round on the cove. Red has buried on D4 and blue on D2, and gold has buried nothing.
pub fn buried_round() -> Round {
  var round = Round(["red", "blue", "gold"], cove(), later_cove())
  round.write(burier("red"), :bearing(:north, :arch))
  round.write(burier("red"), :bearing(:west, :tower))
  round.bury(burier("red"), at("D4"), 1)
  round.write(burier("blue"), :halfway(:palm, :palm))
  round.bury(burier("blue"), at("D2"), 0)
  round
}

// What a burier types on the first island of seed 1. The first two burials are on J9.
pub const one_line_burial = "write 6 paces south of the statue\nbury J9\n"

pub const three_line_note =
  "write south of the statue\nwrite west of the palm\nwrite 4 paces from the tower\n"

pub const three_line_burial: Text = "{three_line_note}bury j9\n"

pub const four_line_burial = "write west of the cairn\nwrite 1 pace east of the boulder\nwrite east of the boulder\nwrite south of the boulder\nbury h6\n"

// The key in a greeting, if `text` has one.
pub fn find_key(text: Str) -> Text? { (try text.cut_text("\n  rejoin ").1).cut('\n').0 }

pub fn key_in(text: Str) -> Text { find_key(text) else panic("no key") }

// The sea has taken only shore, toppled two landmarks and added six look-alikes.
pub fn expect_a_century(before: Island, later: Island) {
  expect before.land.has_all(later.land)
  expect before.land.difference(later.land).all(square => before.is_shore(square))
  expect later.landmarks.all((square, _) => later.land.has(square))

  changed = before.landmarks.filter((square, kind) => {
    later.land.has(square) and later.landmarks.get(square) != kind
  })

  expect changed.map((square, _) => later.landmarks.get(square) == :ruin) == [true, true]
  expect later.landmarks.count((square, _) => not before.landmarks.has(square)) == 6
}
