// What players read.
import ./roster { Roster }

pub const welcome = """
  DIRECTIONS FOR A CENTURY HENCE
  You play in teams of two. One of you buries a chest, and writes directions to it
  from the island's landmarks. Then the island sinks for a hundred years. When it
  comes back, the coast has worn, landmarks have toppled and look-alikes have
  sprung up. Your partner gets the whole note, your rivals get one torn line of
  it, and everyone digs.
  Type `join NAME TEAM` to play, or `help` for the commands.
  """

// The teams, richest first.
pub fn standings(players: Roster) -> Text {
  if players.doubloons.is_empty() { return "Nobody has joined yet." }
  players.doubloons.entry_list()
    .sorted_by(entry => -entry.value)
    .map(entry => "  {entry.key}: {entry.value} doubloons ({members(players, entry.key)})")
    .join("\n")
}

fn members(players: Roster, team: Str) -> Text {
  names = players.players
    .filter(player => player.seat.team == team)
    .map(player => if player.presence is :here(_) {
      "{player.name}"
    } else {
      "{player.name} [away]"
    })

  names.join(" and ") + if names.size == 1 { ", who needs a partner" } else { "" }
}

pub fn no_seat(refusal: roster.Refusal) -> Text {
  match refusal {
    :already_joined => "You've already joined."
    :name_taken => "That name is taken. If it's yours, type `rejoin KEY`."
    :team_full => "That team has two players already."
    :too_many_teams => "There's no room for another team. Type `who` to look for a free seat."
    :wrong_key => "No seat has that key."
  }
}
