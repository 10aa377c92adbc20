// Replies that tests in several files expect, and ways to read parts of what a player is sent.

pub const no_seat = "First type `join NAME TEAM`.\n"
pub const name_taken = "That name is taken. If it's yours, type `rejoin KEY`.\n"
pub const no_reckoning = "There's been no reckoning yet.\n"
pub const offer = "\nType `reckoning` for the last round's report.\nType `ready`"
pub const not_in_round = "You aren't in a round. Type `look`.\n"
pub const counting_down = "* The island surfaces in 2:00, or when everyone is ready.\n"
pub const called_off = "* The countdown is off. It needs a ready player who has a teammate.\n"

// What's to be repeated of the reckoning in `news`, if there is one.
pub fn reckoning_in(news: Str) -> Text? {
  heading = "=== The reckoning ===\n"
  body = (try news.cut_text(heading).1).cut_text(" doubloons (").0
  told = body.cut_last('\n').0.trim_suffix("\n\nThe scores so far:")
  "{heading}{told}\n"
}

// Each team's doubloons, by the first standings in the text.
pub fn purses_in(text: Str) -> Map<Text, Int> {
  var purses = Map<Text, Int>()
  for line in text.cut_text("Type `ready`").0.lines() {
    [team, purse, "doubloons", ..] = line.words().list() else continue
    purses[team.trim_suffix(":")] = purse.to_int() else panic("not a score")
  }

  purses
}
