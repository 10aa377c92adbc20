// Proves that what a player is shown of a round depends only on what their seat may know, as
// `Round.is_same_to` defines it. Nothing calls this code.
import ./briefing
import ./command { Move }
import ./game { Event, Game }
import ./hand
import ./moves
import ./roster { Player }
import ./round { Round, Seat }
import ./screen

pub proof fn briefing_keeps_secrets(one: Round, other: Round, seat: Seat) {
  require one.is_same_to(seat, other)

  claim briefing.describe(one, seat) == briefing.describe(other, seat)

  round.same_answers(one, other, seat)
}

// A move is made in both rounds or refused for the same reason, and then they still look the same.
pub fn attempt_keeps_secrets(
  edit one: Round,
  edit other: Round,
  seat: Seat,
  move: Move,
) -> ProofOnly<Bool> fails nothing {
  proved require one.is_same_to(seat, other)
  claim result

  proof round.same_answers(one, other, seat)
  setback = moves.attempt(edit one, seat, move)
  other_setback = moves.attempt(edit other, seat, move)
  prove if move is :ideas(_) { setback == other_setback }
  prove if move is :pass | :done { setback == other_setback }
  prove if move is :dig(_) { setback == other_setback }
  prove if move is :write(_) { setback == other_setback }
  prove if move is :erase(_) { setback == other_setback }
  prove if move is :bury(_) { setback == other_setback }
  proof_only(setback == other_setback and one.is_same_to(seat, other))
}

pub proof fn reply_keeps_secrets(
  one: Round,
  other: Round,
  seat: Seat,
  move: Move,
  setback: moves.Setback?,
) {
  require one.is_same_to(seat, other)

  claim if moves.reply(one, seat, move, setback) returns text
      and moves.reply(other, seat, move, setback) returns other_text {
    text == other_text
  }

  round.same_answers(one, other, seat)
}

// A hand has nothing to go on that a person in its seat wouldn't have.
pub proof fn hands_never_peek(one: Round, other: Round, seat: Seat) {
  require one.is_same_to(seat, other)

  claim if hand.task_for(one, seat) returns task and hand.task_for(other, seat) returns other_task {
    identical(task, other_task)
  }

  round.same_answers(one, other, seat)
  rivals = one.teams.filter(team => team != seat.team)
  prove rivals.flat_map(team => one.clue(seat, team) else [])
    == rivals.flat_map(team => other.clue(seat, team) else [])
}

// While the others dig, an onlooker's question gets the reply that any rival's would.
pub proof fn onlookers_ask_as_rivals(current: Round, onlooker: Seat, rival: Seat, move: Move) {
  require current.stage is :digging and not current.teams.has(onlooker.team)
  require move is :ideas(_) | :try_phrase(_) or (move is :read(team) and team != rival.team)

  claim if moves.reply(current, onlooker, move, none) returns text
      and moves.reply(current, rival, move, none) returns rivals_text {
    text == rivals_text
  }
}

// This covers an onlooker too, and `round.same_to_onlooker` says how little one may know.
pub proof fn look_keeps_secrets(one: Game, other: Game, player: Player, now: MonotonicTime) {
  require one.is_same_to(player.seat, other)

  claim if screen.look(one, player, now) returns text
      and screen.look(other, player, now) returns other_text {
    text == other_text
  }

  same_awaited(one, other, player.seat, now)

  if one.round is some(mine) and other.round is some(theirs) {
    briefing_keeps_secrets(mine, theirs, player.seat)
  }
}

pub proof fn news_keeps_secrets(
  one: Game,
  other: Game,
  event: Event,
  player: Player,
  now: MonotonicTime,
) {
  require one.is_same_to(player.seat, other)

  claim if screen.news(one, event, player, now) returns text
      and screen.news(other, event, player, now) returns other_text {
    text == other_text
  }

  same_awaited(one, other, player.seat, now)
  look_keeps_secrets(one, other, player, now)
}

// Only the event of the reckoning holds anything, and by then the round has no secrets.
pub proof fn headline_keeps_secrets(
  one: Game,
  other: Game,
  seat: Seat,
  event: Event,
  now: MonotonicTime,
) {
  require one.is_same_to(seat, other)

  claim if screen.headline(one, event, now) returns text
      and screen.headline(other, event, now) returns other_text {
    text == other_text
  }

  same_awaited(one, other, seat, now)
}

// Who is still awaited is public.
proof fn same_awaited(one: Game, other: Game, seat: Seat, now: MonotonicTime) {
  require one.is_same_to(seat, other)

  claim one.awaited(now) == other.awaited(now)

  // Both lists come from the same filter. Without these steps, the search only just finishes.
  if one.round is some(mine) {
    present = one.roster.players.filter(player => not player.is_hired() and not player.is_gone(now))
    due = present.filter(player => one.is_playing(player) and mine.is_waiting_for(player.seat))
    prove one.awaited(now) == due
    prove other.awaited(now) == due
  }
}
