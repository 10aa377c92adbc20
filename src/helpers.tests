import ./island { Island, Kind }
import ./square { Square }

pub fn at(name: Str) -> Square { Square.parse(name) else panic("not a square") }

pub fn squares(names: Str) -> List<Square> { names.words().map(name => at(name)) }

// Makes an island from a picture of the map's northwest corner, with a character for each square.
pub fn sketch(picture: Str) -> Island {
  var island = Island { land: Set(), landmarks: Map() }
  for row, line in picture.lines() {
    for column, symbol in line.bytes {
      square = Square { column, row }
      if symbol != '~' { island.land.add(square) }
      if Kind.all.first_where(kind => kind.symbol[0] == symbol) is some(kind) {
        island.landmarks[square] = kind
      }
    }
  }

  island
}

// It has palms on B2 and F2, an arch on D5 and a tower on F4.
pub fn cove() -> Island {
  sketch("""
    ~~~~~~~
    ~P...P~
    ~.....~
    ~....T~
    ~..A..~
    """)
}
