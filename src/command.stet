// What a player can type.
import ./roster { Name }

pub type Command =
  | help
  | who
  | join(name: Name, team: Name)
  | rejoin(key: Text)
  | ready
  | look
  | play(Move)
  | quit

// The commands that only make sense in a round.
pub type Move = | pass

pub type BadCommand = unknown | bad_name

pub const help = """
  Commands:
    join NAME TEAM     take a seat; a team is two players
    rejoin KEY         take your seat back on a new connection
    ready              ask for the next round
    look               where things stand, with your map if you have one
    pass               give up burying, or the rest of your digs
    who                the teams and their scores
    help               this list
    quit               leave
  """

// Reads a line, whatever its case and spacing.
pub fn parse(line: Str) -> Command {
  lowered = line.lower_ascii()
  match lowered.words().list() {
    ["help"] => :help
    ["who"] => :who
    ["join", name, team] => :join(parse_name(name), parse_name(team))
    ["join", ..] => fail BadCommand.bad_name
    ["rejoin", key] => :rejoin(key)
    ["ready"] => :ready
    ["look"] => :look
    ["pass"] => :play(:pass)
    ["quit"] => :quit
    else => fail BadCommand.unknown
  }
}

fn parse_name(word: Str) -> Name { Name.of(word) else fail BadCommand.bad_name }

pub fn BadCommand.advice(self) -> Text {
  match self {
    :unknown => "That isn't a command. Type `help` for the list."
    :bad_name => "Type `join NAME TEAM`. Each is one word of up to 16 letters (a to z) or digits."
  }
}

expect parse("  HELP ") == :help
expect parse("join Ann Red5") == :join("ann", "red5")
expect parse("join {each("", "é", "a\rb", "*", "x".repeat(17))} red") fails :bad_name
expect parse("dance") fails :unknown
