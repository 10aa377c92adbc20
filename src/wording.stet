// Writes phrases in English, and reads them back.
import ./island { Kind }
import ./phrase { Direction, Paces, Phrase }

pub const guide = """
  The phrases, with any landmark, any of the eight directions, and 1 to 15 paces:
    north of the arch                 in a straight line, however far
    3 paces southwest of the tower    in a straight line, exactly that far
    2 paces from the cairn            exactly that far, any way round
    beside the statue                 the same as 1 pace from it
    within 3 paces of the boulder     that far or nearer
    halfway between two palms         or: halfway between the palm and the ruin
    on the shore                      touching the sea, even at a corner
    inland                            any other land
  A diagonal step is one pace. A phrase covers only dry land, and "the arch"
  means every arch on the map.
  """

pub fn say(phrase: Phrase) -> Text {
  match phrase {
    :bearing(direction, kind) => "{direction.name} of the {kind.name}"
    :paced(paces, direction, kind) =>
      "{paces.with_noun("pace")} {direction.name} of the {kind.name}"
    :ring(1, kind) => "beside the {kind.name}"
    :ring(paces, kind) => "{paces} paces from the {kind.name}"
    :within(paces, kind) => "within {paces.with_noun("pace")} of the {kind.name}"
    :halfway(kind, other) if kind == other => "halfway between two {plural(kind)}"
    :halfway(kind, other) => "halfway between the {kind.name} and the {other.name}"
    :shore => "on the shore"
    :inland => "inland"
  }
}

// Reads lower-case words. Articles make no difference, so they can be left out.
pub fn parse(words: [Str]) -> Phrase? {
  match words.filter(word => word is not "the" | "a" | "an") {
    [direction, "of", kind] => :bearing(try Direction.from_name(direction), try parse_kind(kind))
    [paces, "pace" | "paces", direction, "of", kind] =>
      :paced(try parse_paces(paces), try Direction.from_name(direction), try parse_kind(kind))
    ["beside", kind] => :ring(1, try parse_kind(kind))
    [paces, "pace" | "paces", "from", kind] => :ring(try parse_paces(paces), try parse_kind(kind))
    ["within", paces, "pace" | "paces", "of", kind] =>
      :within(try parse_paces(paces), try parse_kind(kind))
    ["halfway", "between", "two", kind] => :halfway(try parse_kind(kind), try parse_kind(kind))
    ["halfway", "between", kind, "and", other] =>
      :halfway(try parse_kind(kind), try parse_kind(other))
    ["on", "shore"] => :shore
    ["inland"] => :inland
    else => none
  }
}

fn plural(kind: Kind) -> Text {
  if kind is :arch { "arches" } else { "{kind.name}s" }
}

fn parse_kind(word: Str) -> Kind? {
  Kind.all.first_where(kind => word == kind.name or word == plural(kind))
}

fn parse_paces(word: Str) -> Paces? { Paces.of(try word.parse_digits(10)) }
