// What a player can type.
import ./phrase { Phrase }
import ./roster { Name }
import ./square { Square }
import ./wording

pub type Command =
  | help
  | phrases
  | who
  | join(name: Name, team: Name)
  | rejoin(key: Text)
  | hire(name: Name, team: Name)
  | dismiss(name: Text)
  | ready
  | look
  | reckoning
  | play(Move)
  | quit

// The commands that only make sense in a round.
pub type Move =
  | ideas(Square)
  | write(Phrase)
  | erase(Int)
  | bury(Square)
  | read(team: Name)
  | try_phrase(Phrase)
  | dig(Square)
  | pass
  | done

// These moves change nothing, so an onlooker may make them.
pub fn Move.is_question(self) -> Bool { self is :ideas(_) | :read(_) | :try_phrase(_) }

pub type BadCommand =
  | unknown
  | bad_name
  | bad_hire
  | bad_dismissal
  | bad_team
  | bad_square
  | bad_phrase
  | bad_line_number

pub const help = """
  Commands:
    join NAME TEAM     take a seat; a team is two players
    rejoin KEY         take your seat back on a new connection
    hire NAME TEAM     seat a hired hand, which the server plays
    dismiss NAME       free a hired hand's seat
    ready              ask for the next round
    look               where things stand, with your map if you have one
    phrases            what a note can say
    ideas SQUARE       some phrases that are true of a square, such as F7
    write PHRASE       add a line to your note
    erase NUMBER       take a line out of your note
    bury SQUARE        bury your chest on the one square that your note picks out
    read TEAM          mark what you hold of a team's note on today's map
    try PHRASE         mark any phrase on today's map
    dig SQUARE         dig, on land or in the sea; you learn the result at the end
    pass               give up burying
    done               give up the rest of your digs
    reckoning          the last round's report again
    who                the teams and their scores
    help               this list
    quit               leave
  """

// Reads a line, whatever its case and spacing.
pub fn parse(line: Str) -> Command {
  lowered = line.lower_ascii()
  words = lowered.words().list()
  match words {
    ["help"] => :help
    ["phrases"] => :phrases
    ["who"] => :who
    ["join", name, team] => :join(parse_name(name, :bad_name), parse_name(team, :bad_name))
    ["join", ..] => fail BadCommand.bad_name
    ["rejoin", key] => :rejoin(key)
    ["hire", name, team] => :hire(parse_name(name, :bad_hire), parse_name(team, :bad_hire))
    ["hire", ..] => fail BadCommand.bad_hire
    ["dismiss", name] => :dismiss(name)
    ["dismiss", ..] => fail BadCommand.bad_dismissal
    ["ready"] => :ready
    ["look"] => :look
    ["reckoning"] => :reckoning
    ["ideas", ..] => :play(:ideas(parse_square(words[1..])))
    ["write", ..] => :play(:write(parse_phrase(words[1..])))
    ["erase", ..] => :play(:erase(parse_line_number(words[1..])))
    ["bury", ..] => :play(:bury(parse_square(words[1..])))
    ["read", team] => :play(:read(parse_name(team, :bad_team)))
    ["read", ..] => fail BadCommand.bad_team
    ["try", ..] => :play(:try_phrase(parse_phrase(words[1..])))
    ["dig", ..] => :play(:dig(parse_square(words[1..])))
    ["pass"] => :play(:pass)
    ["done"] => :play(:done)
    ["quit"] => :quit
    else => fail BadCommand.unknown
  }
}

fn parse_name(word: Str, fault: BadCommand) -> Name { Name.of(word) else fail fault }

fn parse_square(words: [Str]) -> Square {
  [word] = words else fail BadCommand.bad_square
  Square.parse(word) else fail BadCommand.bad_square
}

fn parse_line_number(words: [Str]) -> Int {
  [word] = words else fail BadCommand.bad_line_number
  word.to_int() else fail BadCommand.bad_line_number
}

fn parse_phrase(words: [Str]) -> Phrase { wording.parse(words) else fail BadCommand.bad_phrase }

pub fn BadCommand.advice(self) -> Text {
  match self {
    :unknown => "That isn't a command. Type `help` for the list."
    :bad_name => "Type `join NAME TEAM`. Each is one word of up to 16 letters (a to z) or digits."
    :bad_hire => "Type `hire NAME TEAM`. Each is one word of up to 16 letters (a to z) or digits."
    :bad_dismissal => "Name one hired hand, as in `dismiss polly`."
    :bad_team => "Name one team, as in `read red`."
    :bad_square => "Name one square, from A1 to P12."
    :bad_phrase => "That isn't a phrase. Type `phrases` for the list."
    :bad_line_number => "Give the line's number, as in `erase 1`."
  }
}

expect parse("  HELP ") == :help
expect parse("join Ann Red5") == :join("ann", "red5")
expect parse("join {each("", "é", "a\rb", "*", "x".repeat(17))} red") fails :bad_name
expect parse("Hire Polly RED") == :hire("polly", "red")

expect parse(
  "hire {each("", "polly", "é red", "polly *", "x".repeat(17) + " red")}"
) fails :bad_hire

expect parse(each("dismiss", "dismiss polly red")) fails :bad_dismissal
expect parse("write North of the Arch") == :play(:write(:bearing(:north, :arch)))
expect parse(each("write", "write at F7")) fails :bad_phrase
expect parse(each("bury", "bury Z9", "bury F7 F8")) fails :bad_square
expect parse(each("erase", "erase all")) fails :bad_line_number
expect parse("dance") fails :unknown
