// What players read.
import ./briefing
import ./game { Ending, Event, Game }
import ./reckoning
import ./roster { Name, Player, Refusal, Roster }
import ./round { Seat }

pub const welcome = """
  DIRECTIONS FOR A CENTURY HENCE
  You play in teams of two. One of you buries a chest, and writes directions to it
  from the island's landmarks. Then the island sinks for a hundred years. When it
  comes back, the coast has worn, landmarks have toppled and look-alikes have
  sprung up. Your partner gets the whole note, your rivals get one torn line of
  it, and everyone digs.
  Type `join NAME TEAM` to play, or `help` for the commands.
  """

pub const replaced = "You've rejoined from somewhere else."

const under_way = "A round is under way. If your team has two players, it will be in the next."

// All that players are told of each other's doings. No case holds anything from a round, such as a
// square.
pub type Deed =
  | joined
  | ready
  | done
  | cut_off
  | back
  | left
  | hired(hand: Name, team: Name)
  | dismissed(hand: Text)

// The announcement of a hiring or a dismissal is also the reply to whoever asked for it.
pub fn Deed.is_told_to_doer(self) -> Bool { self is :hired(_, _) | :dismissed(_) }

pub fn announcement(name: Name, team: Str, deed: Deed) -> Text {
  match deed {
    :joined => "* {name} ({team}) has joined."
    :ready => "* {name} ({team}) is ready."
    :done => "* {name} ({team}) is done."
    :cut_off => "* {name} ({team}) lost their connection."
    :back => "* {name} ({team}) is back."
    :left => "* {name} ({team}) has left."
    :hired(hand, hands_team) => "* {name} hired {hand} for team {hands_team}."
    :dismissed(hand) => "* {name} dismissed {hand}."
  }
}

// What everyone is told of an event that has just happened.
pub fn headline(game: Game, event: Event, now: MonotonicTime) -> Text {
  // A reckoning is announced in the words that repeat it.
  claim if event is :reckoned(ending) {
    result == "\n{recount(ending)}" or result == "\n{recount(ending)}\n\nThe scores so far:"
  }

  match event {
    :counting_down => "* The island surfaces in {time_left(game, now)}, or when everyone is ready."
    :called_off => "* The countdown is off. It needs a ready player who has a teammate."
    :running_out => "* {time_left(game, now)} left. {waiting_for(game, now)}"
    :surfaced =>
      "\n=== Round {game.round_number} of {game.settings.rounds}: the island surfaces ==="
    :returned => "\n=== The island sinks. A century passes, and it comes back changed ==="
    :reckoned(ending) if ending.winners is none => "\n{recount(ending)}\n\nThe scores so far:"
    :reckoned(ending) => "\n{recount(ending)}"
  }
}

// The reckoning, both as it's announced and as it's repeated.
pub fn recount(ending: Ending) -> Text {
  report = """
    === The reckoning ===
    {reckoning.report(ending.outcome)}

    {reckoning.list_digs(ending.outcome, ending.names)}
    """

  match ending.winners {
    none => report
    some([team]) => "{report}\n\nThe voyage is over. Team {team} wins!"
    some(teams) => "{report}\n\nThe voyage is over. It's a tie: {teams.join(", ")}."
  }
}

// What one player is shown under an event's headline, if anything.
pub fn news(game: Game, event: Event, player: Player, now: MonotonicTime) -> Text? {
  match event {
    :counting_down | :called_off | :running_out => none
    :surfaced | :returned => look(game, player, now)
    :reckoned(ending) => with_clock(scores_after(ending, game, player.seat), game, now)
  }
}

// Where things stand for one player.
pub fn look(game: Game, player: Player, now: MonotonicTime) -> Text {
  situation = match game.round {
    none => between_rounds(game, player.seat)
    some(current) if game.is_playing(player) => briefing.describe(current, player.seat)
    some(current) if current.stage is :burying => under_way  // Only buriers see the old map.
    some(current) => "{under_way}\n{briefing.describe(current, player.seat)}"
  }

  with_clock(situation, game, now)
}

fn between_rounds(game: Game, seat: Seat) -> Text {
  offer = if game.ending is none { "" } else { "Type `reckoning` for the last round's report.\n" }
  "{standings(game.roster)}\n{hint_to_hire(game.roster, seat)}{offer}{call_to_ready(game)}"
}

// A reckoning's own scores, which include the teams whose last seats went with its round.
fn scores_after(ending: Ending, game: Game, seat: Seat) -> Text {
  scores = list_teams(ending.purses, game.roster)
  "{scores}\n{hint_to_hire(game.roster, seat)}{call_to_ready(game)}"
}

// A whole line, or nothing for a player who has a teammate.
fn hint_to_hire(roster: Roster, seat: Seat) -> Text {
  is_alone = roster.player_in(seat.mate()) is none
  if is_alone { "Type `hire NAME {seat.team}` for a partner.\n" } else { "" }
}

fn call_to_ready(game: Game) -> Text {
  if game.is_voyage_over() { return "Type `ready` for a new voyage." }
  "Type `ready` for round {game.round_number + 1} of {game.settings.rounds}."
}

// Adds the time that's left and who is awaited, if anyone is.
fn with_clock(take situation: Text, game: Game, now: MonotonicTime) -> Text {
  if game.awaited(now).is_empty() { return situation }
  clock = if game.deadline is none { "" } else { "{time_left(game, now)} left. " }
  "{situation}\n{clock}{waiting_for(game, now)}"
}

// Minutes and seconds, rounded up. A deadline can pass just before the game notices it.
fn time_left(game: Game, now: MonotonicTime) -> Text {
  deadline = game.deadline else panic("nothing is being timed")
  seconds = max((deadline - now).ms().ceil_div(1000), 0)
  "{seconds / 60}:{(seconds % 60).zero_pad(2)}"
}

fn waiting_for(game: Game, now: MonotonicTime) -> Text {
  "Waiting for {game.awaited(now).map(player => player.name).join(", ")}."
}

pub fn standings(roster: Roster) -> Text {
  if roster.doubloons.is_empty() { return "Nobody has joined yet." }
  list_teams(roster.doubloons, roster)
}

// The teams that have `purses`, richest first, each with whoever is seated in it now.
fn list_teams(purses: Map<Text, Int>, roster: Roster) -> Text {
  purses.entry_list()
    .sorted_by(entry => -entry.value)
    .map(entry => "  {entry.key}: {entry.value} doubloons ({members(roster, entry.key)})")
    .join("\n")
}

fn members(roster: Roster, team: Str) -> Text {
  names = roster.players
    .filter(player => player.seat.team == team)
    .map(player => match player.presence {
      :here(_) => "{player.name}"
      :away(_) | :kept(_) | :last_minute(_) | :quit => "{player.name} [away]"
      :hired => "{player.name} [hired]"
    })

  match names {
    [] => "gone"
    [name] => "{name}, who needs a partner"
    else => names.join(" and ")
  }
}

pub fn explain(refusal: Refusal) -> Text {
  match refusal {
    :already_joined => "You've already joined."
    :name_taken => "That name is taken. If it's yours, type `rejoin KEY`."
    :team_full => "That team has two players already."
    :too_many_teams => "There's no room for another team. Type `who` to look for a free seat."
    :wrong_key => "No seat has that key."
    :no_such_hand => "No hired hand has that name."
    :hand_is_playing => "Wait until the round is over."
  }
}
