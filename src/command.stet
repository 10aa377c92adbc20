// What a player can type.

pub type Command = help | quit

pub type BadCommand = unknown

pub const help = """
  Commands:
    help               this list
    quit               leave
  """

// Reads a line, whatever its case and spacing.
pub fn parse(line: Str) -> Command {
  lowered = line.lower_ascii()
  match lowered.words().list() {
    ["help"] => :help
    ["quit"] => :quit
    else => fail BadCommand.unknown
  }
}

pub fn BadCommand.advice(self) -> Text {
  match self {
    :unknown => "That isn't a command. Type `help` for the list."
  }
}

expect parse("  HELP ") == :help
expect parse("dance") fails :unknown
