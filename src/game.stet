// A voyage of several rounds: when each starts and moves on. The caller supplies the time.
import random { Rng }
import ./hand
import ./outcome { Outcome }
import ./roster { Player, Roster }
import ./round { Round, Seat }
import ./sea

pub const countdown = 2m   // how long a player who is ready waits for the others
pub const last_call = 30s  // how long before a deadline the warning comes

pub data Settings { rounds: Int, bury_time: Duration, dig_time: Duration }

// All that a reckoning tells. It has winners only if its round ended a voyage.
pub data Ending {
  outcome: Outcome,
  names: Map<Seat, Text>,  // who sat where, before partners changed places
  purses: Map<Text, Int>,  // as the round ended, before those who had gone lost their seats
  winners: List<Text>?,
}

// The team has played, in this round or as one of the `earlier` teams, and no other that has is
// richer.
spec fn Ending.deserves_to_win(self, team: Str, earlier: Set<Text>) -> Bool {
  (earlier.has(team) or @outcome.teams.has(team))
    and @purses.get(team) is some(purse)
    and every rival, other in @purses {
      not (earlier.has(rival) or @outcome.teams.has(rival)) or other <= purse
    }
}

pub type Event = counting_down | called_off | surfaced | running_out | returned | reckoned(Ending)

pub type Game {
  pub readonly settings: Settings,
  pub roster: Roster,
  pub round: Round? = none,                      // There's none between rounds.
  pub readonly round_number: Int = 0,            // of the round that began last
  pub readonly deadline: MonotonicTime? = none,  // for the countdown, or the round's stage
  // The latest reckoning. It's frozen, or every change to the shared state would copy it.
  pub readonly ending: Frozen<Ending>? = none,
  has_warned: Bool = false,
  ready: Set<Text> = Set(),  // the names of the people who want the next round
  is_seeded: Bool,           // whether the host asked for islands that repeat
  rng: Rng,
}
  claim every method { @is_seeded == old @is_seeded }

pub fn Game.new(settings: Settings, seed: Int?) -> Game {
  claim result.is_seeded == (seed is not none)

  Game { settings, roster: Roster(), is_seeded: seed is not none, rng: random.new(seed else 0) }
}

pub fn Game.is_voyage_over(self) -> Bool { @round is none and @round_number == @settings.rounds }

// A round has been asked for, and starts by the deadline.
pub fn Game.is_counting_down(self) -> Bool { @round is none and @deadline is not none }

// A team that wasn't whole when the round began sits it out.
pub fn Game.is_playing(self, player: Player) -> Bool {
  @round is some(current) and current.teams.has(player.seat.team)
}

// Returns false if the player was ready already.
pub fn Game.mark_ready(edit self, player: Player) -> Bool {
  require @round is none

  @ready.add(player.name)
}

// The people who have yet to do their part. A hand is never waited for.
pub fn Game.awaited(self, now: MonotonicTime) -> List<Player> {
  present = @roster.players.filter(player => not player.is_hired() and not player.is_gone(now))
  current = @round else return present.filter(player => not @ready.has(player.name))
  present.filter(player => @is_playing(player) and current.is_waiting_for(player.seat))
}

// The two games agree on all that `seat` may know. Everyone may know who is still awaited, but
// nobody may know the generator's state, which decides the islands to come.
pub spec fn Game.is_same_to(self, seat: Seat, other: Game) -> Bool {
  identical(self, Game { ..other, round: @round, rng: @rng }) and match (@round, other.round) {
    (some(mine), some(theirs)) => mine.is_same_to(seat, theirs)
      and every anyone: Seat { mine.is_waiting_for(anyone) == theirs.is_waiting_for(anyone) }
    (none, none) => true
    else => false
  }
}

pub spec fn Game.is_overdue(self, now: MonotonicTime) -> Bool {
  @round is not none and @deadline is some(limit) and now >= limit
}

// Someone is ready, connected and has a teammate, but no round is on its way.
pub spec fn Game.is_stalled(self, now: MonotonicTime) -> Bool {
  @round is none and not (@deadline is some(limit) and now < limit) and any one in @roster.players {
    one.presence is :here(_)
      and @ready.has(one.name)
      and any other in @roster.players { other.seat == one.seat.mate() }
  }
}

// One of the people who are `ready` is in a team of two.
spec fn has_ready_team(players: [Player], ready: Set<Text>) -> Bool {
  any one in players {
    one.presence is not :hired
      and ready.has(one.name)
      and any other in players { other.seat == one.seat.mate() }
  }
}

// The generator hasn't been used, and its seed is one of too many for a player to try each.
spec fn is_fresh(rng: Rng, seed: Int, seeds: Int) -> Bool {
  seeds >= 1 << 62 and identical(rng, random.new(seed))
}

// Takes the next step, if one is due. Call it until it returns none.
//
// All that the clock promises is claimed here, by subject: the countdown, stages, hands, seats,
// scores, the reckoning and islands. These claims spell out their times and read `presence`, so
// that they don't share a slip with the code. Those of the private methods below are steps of the
// proof, unless they say otherwise.
pub fn Game.advance(edit self, now: MonotonicTime) -> Event? {
  spec was_counting_down = (old self).is_counting_down()

  // THE COUNTDOWN

  // It runs only while a team of two has a ready person, and a round starts only with one.
  claim if @is_counting_down() { has_ready_team(@roster.players, @ready) }
  claim if result is some(:surfaced) { has_ready_team(@roster.players, old @ready) }

  // Neither happens while nobody is connected.
  claim if old @round is none and @deadline is not none {
    any player in @roster.players { player.presence is :here(_) }
  }

  // Nobody can put off the round of a player who is ready for it.
  claim if result is none { not @is_stalled(now) }

  // It's announced as it starts, lasts two minutes, and is never shortened or put off.
  claim (result is some(:counting_down)) == (@is_counting_down() and not was_counting_down)
  claim if @is_counting_down() {
    if was_counting_down { @deadline == old @deadline } else { @deadline == now + 2m }
  }

  // No round starts before it has run out, unless everyone is ready or gone.
  claim if result is some(:surfaced) {
    (old @deadline is some(limit) and now >= limit) or every player in old @roster.players {
      (old @ready).has(player.name) or player.presence is :hired or player.may_be_left_behind(now)
    }
  }

  // It's called off just when it ends without a round.
  claim (result is some(:called_off)) == (was_counting_down and @deadline is none)

  // That isn't while a team of two has a ready person, and anyone is connected.
  claim if result is some(:called_off) {
    not has_ready_team(@roster.players, @ready)
      or every player in @roster.players { player.presence is not :here(_) }
  }

  // STAGES

  // A round is announced as it starts, and one that goes on is the same round.
  claim (result is some(:surfaced)) == (old @round is none and @round is not none)
  claim if old @round is some(was) and @round is some(current) { current.continues(was) }

  // Every team of two is in it, even a team of two hands.
  claim if result is some(:surfaced) and @round is some(current) {
    every one in @roster.players {
      if any other in @roster.players { other.seat == one.seat.mate() } {
        current.teams.has(one.seat.team)
      }
    }
  }

  // Each stage starts with a deadline, which isn't put off while it lasts.
  claim if result is some(:surfaced) { @deadline == now + @settings.bury_time }
  claim if old @round?.stage == :burying and @round?.stage == :digging {
    @deadline == now + @settings.dig_time
  }

  claim if @round is not none and @round?.stage == old @round?.stage { @deadline == old @deadline }

  // Whatever the players do, no stage outlasts its deadline.
  claim if old @round is some(was) and old @deadline is some(limit) and now >= limit {
    if was.stage is :burying { @round?.stage == :digging } else { @round is none }
  }

  claim if result is none { not @is_overdue(now) }

  // A stage ends early only if every person who still had a part to play in it has gone.
  claim if old @round is some(was)
      and @round?.stage != was.stage
      and not (old self).is_overdue(now) {
    every player in old @roster.players {
      if was.teams.has(player.seat.team) and was.is_waiting_for(player.seat) {
        player.presence is :hired or player.may_be_left_behind(now)
      }
    }
  }

  // HANDS

  // Hands never hold up a stage. It goes on only while it's waiting for a person.
  claim if @round is some(current) and result is none | some(:running_out) {
    any player in @roster.players {
      player.presence is not :hired and current.is_waiting_for(player.seat)
    }
  }

  // A round starts only with a person in it, and between rounds no hand outstays the last person.
  claim if old @round is none and @round is some(current) {
    any player in @roster.players {
      player.presence is not :hired and current.teams.has(player.seat.team)
    }
  }

  claim if old @round is none {
    @roster.players.is_empty() or any player in @roster.players { player.presence is not :hired }
  }

  // Hands move only as a stage opens, and `start_stage` promises that it moves for nobody else.
  claim never uses hand.take_turn except [Game.start_stage]

  // SEATS

  // While a round lasts, all of its players keep their seats, even those who have gone.
  claim if old @round is some(was) and @round is not none {
    every player in old @roster.players {
      if was.teams.has(player.seat.team) { @roster.players.has(player) }
    }
  }

  // While nobody is connected, a lost connection keeps its seat for 30 minutes.
  claim if every player in old @roster.players { player.presence is not :here(_) } {
    every was in old @roster.players {
      if was.may_be_kept(now) {
        any player in @roster.players { player.is_still(was) }
      }
    }
  }

  // Outside a round, nobody who has gone for good still has a seat to be shown in.
  claim if @round is none {
    every player in @roster.players {
      player.presence is :kept(_) or not player.may_be_left_behind(now)
    }
  }

  // SCORES

  // A purse grows by just its team's shares at a reckoning, and is emptied only for a new voyage.
  claim every team, purse in @roster.doubloons {
    (old @roster.doubloons).get(team) is some(was) and match result {
      some(:reckoned(ending)) => purse == was + ending.outcome.earned_by(team)
      some(:surfaced) if old @round_number == @settings.rounds => purse == 0
      else => purse == was
    }
  }

  // The contenders are just the teams that have played in this voyage, and are still here.
  claim every team, _ in @roster.doubloons {
    @roster.contenders.has(team) == match result {
      some(:reckoned(ending)) =>
        (old @roster.contenders).has(team) or ending.outcome.teams.has(team)
      some(:surfaced) if old @round_number == @settings.rounds => false
      else => (old @roster.contenders).has(team)
    }
  }

  // A voyage's last round names the winners, and no other round does.
  claim if result is some(:reckoned(ending)) {
    (ending.winners is not none) == (@round_number == @settings.rounds)
  }

  claim if result is some(:reckoned(ending)) and ending.winners is some(winners) {
    every team: Text {
      winners.has(team) == ending.deserves_to_win(team, old @roster.contenders)
    }
  }

  // The scores of a reckoning are those of the round's teams, and of the others that are still
  // here.
  claim if result is some(:reckoned(ending)) {
    every team, purse in ending.purses {
      (old @roster.doubloons).get(team) is some(was)
        and purse == was + ending.outcome.earned_by(team)
    }
  }

  claim if result is some(:reckoned(ending))
      and any person in @roster.players { person.presence is not :hired } {
    every team: Text {
      ending.purses.has(team) == (ending.outcome.teams.has(team) or @roster.doubloons.has(team))
    }
  }

  // THE RECKONING

  // Each round is reckoned once, as it ends, by its own chests and digs.
  claim (result is some(:reckoned(_))) == (old @round is not none and @round is none)
  claim if result is some(:reckoned(ending)) {
    old @round is some(was) and was.ends_as(ending.outcome)
  }

  // What's kept is the reckoning that was announced, until the next or until every seat is freed.
  claim match result {
    some(:reckoned(ending)) => @ending is some(kept) and identical(kept.value, ending)
    _ if @round is none and @roster.players.is_empty() => @ending is none
    else => identical(@ending, old @ending)
  }

  // ISLANDS

  // Every round is played on a newly raised island, and on what a century made of that island.
  claim before Round.new(_, old_map, later_map) {
    last sea.raise_island returned raised
      and identical(old_map, raised)
      and last sea.a_century_later(sunk, _) returned worn
      and identical(sunk, old_map)
      and identical(later_map, worn)
  }

  // Unless the host gave a seed, no map that players have seen helps them to work out another.
  claim before sea.raise_island(rng) {
    (old @is_seeded) or (last Random.below(seeds) returned drawn and is_fresh(rng, drawn, seeds))
  }

  claim before sea.a_century_later(_, rng) {
    (old @is_seeded) or (last Random.below(seeds) returned drawn and is_fresh(rng, drawn, seeds))
  }

  claim before Round.new(_, _, _) { (old @is_seeded) or Random.below.calls.size >= 2 }

  @roster.keep_or_free_seats(@round?.teams else [], now)
  if @round is none { @gather(now) } else { @play(now) }
}

fn Game.is_due(self, now: MonotonicTime) -> Bool {
  @awaited(now).is_empty() or (@deadline is some(limit) and now >= limit)
}

// The step between rounds: it starts a countdown, calls one off, or starts a round.
fn Game.gather(edit self, now: MonotonicTime) -> Event? {
  proved require @round is none

  // A step toward the claim of `advance` that no round starts early.
  claim if result is some(:surfaced) {
    (old @deadline is some(limit) and now >= limit) or every player in old @roster.players {
      (old @ready).has(player.name) or player.presence is :hired or player.is_gone(now)
    }
  }

  // A step toward its claims about seats and scores: only a new voyage touches the roster.
  claim if result is some(:surfaced) and old @round_number == @settings.rounds {
    @roster.contenders.is_empty() and every team, purse in @roster.doubloons {
      purse == 0 and (old @roster.doubloons).has(team)
    }
  } else {
    identical(@roster, old @roster)
  }

  players = @roster.players
  if players.is_empty() {
    @round_number = 0
    @ending = none
  }

  @ready.retain(name => players.any(player => player.name == name))

  if not @roster.is_anyone_connected()
      or not players.any(player => @is_ready_with_teammate(player)) {
    if not @is_counting_down() { return none }
    @deadline = none
    return :called_off
  }

  prove has_ready_team(@roster.players, @ready)
  prove every player in @roster.players {
    if @ready.has(player.name) { (old @ready).has(player.name) }
  }

  if @is_due(now) {
    @start_round(now)
    return :surfaced
  }

  if @is_counting_down() { return none }
  @deadline = now + countdown
  :counting_down
}

// Only a person can ask for a round, and their teammate needn't.
fn Game.is_ready_with_teammate(self, player: Player) -> Bool {
  not player.is_hired()
    and @ready.has(player.name)
    and @roster.player_in(player.seat.mate()) is not none
}

fn Game.start_round(edit self, now: MonotonicTime) {
  // Steps toward the claims of `advance` about how a round starts.
  claim @deadline == now + @settings.bury_time
  claim @round is some(current) and every one in @roster.players {
    if any other in @roster.players { other.seat == one.seat.mate() } {
      current.teams.has(one.seat.team)
    }
  }

  if @is_voyage_over() {
    @round_number = 0
    @roster.clear_scores()
  }

  @reseed()
  old_map = sea.raise_island(edit @rng)
  @reseed()
  later_map = sea.a_century_later(old_map, edit @rng)

  @round = Round(roster.whole_teams(@roster.players), old_map, later_map)
  @round_number += 1
  @ready.clear()
  @start_stage(now, @settings.bury_time)
}

// A generator's output gives away what it will do next, so it makes only one map.
fn Game.reseed(edit self) {
  if not @is_seeded { @rng = random.new(Random.below(Int.max_value())) }
}

fn Game.start_stage(edit self, now: MonotonicTime, length: Duration) {
  // This is a promise: the server moves only for hands, and only for those that are in the round.
  claim before hand.take_turn(current, seat) {
    current.teams.has(seat.team)
      and any player in old @roster.players { player.seat == seat and player.presence is :hired }
  }

  @deadline = now + length
  @has_warned = length <= last_call  // So short a stage needs no warning.

  edit current = @round else panic("a stage is part of a round")
  for player in @roster.players {
    if player.is_hired() and current.teams.has(player.seat.team) {
      hand.take_turn(edit current, player.seat)
    }
  }
}

// The step during a round: it gives a warning, or ends the stage.
fn Game.play(edit self, now: MonotonicTime) -> Event? {
  proved require every player in @roster.players {
    @is_playing(player) or not player.has_lapsed(now)
  }

  // Each of these is a step toward the like claim of `advance`. Its proof takes twice as long
  // without the first two, and isn't found without the others.
  claim if @round is some(current) and result is none | some(:running_out) {
    any player in @roster.players {
      player.presence is not :hired and current.is_waiting_for(player.seat)
    }
  }

  claim if old @round is some(was)
      and @round?.stage != was.stage
      and not (old self).is_overdue(now) {
    every player in old @roster.players {
      if was.teams.has(player.seat.team) and was.is_waiting_for(player.seat) {
        player.presence is :hired or player.is_gone(now)
      }
    }
  }

  claim if not (old @roster).is_anyone_connected() {
    every was in old @roster.players {
      if was.may_be_kept(now) {
        any player in @roster.players { player.is_still(was) }
      }
    }
  }

  claim if result is some(:reckoned(ending))
      and any person in @roster.players { person.presence is not :hired } {
    every team, _ in ending.purses {
      ending.outcome.teams.has(team) or @roster.doubloons.has(team)
    }
  }

  if not @is_due(now) { return @warn(now) }

  edit current = @round else panic("no round is being played")
  if current.stage is :burying {
    current.sink()
    @start_stage(now, @settings.dig_time)
    return :returned
  }

  finished = current.finish()
  :reckoned(@reckon(finished, now))
}

// Gives a stage's one warning, once its deadline is near.
fn Game.warn(edit self, now: MonotonicTime) -> Event? {
  is_near = @deadline is some(limit) and limit - now <= last_call
  if @has_warned or not is_near { return none }
  @has_warned = true
  :running_out
}

// Ends the round, pays its teams, and keeps what there is to tell of it.
fn Game.reckon(edit self, take finished: Outcome, now: MonotonicTime) -> Ending {
  names = @roster.names()
  @roster.settle(finished)
  @round = none
  @deadline = none

  ending = Ending {
    outcome: finished,
    names,
    purses: @roster.doubloons,
    winners: if @is_voyage_over() { @roster.leaders() } else { none },
  }

  @roster.keep_or_free_seats([], now)  // The scores that follow mustn't show those who have gone.
  @ending = Frozen.of(ending)
  ending
}
