// Who is playing: each player's seat and connection, and each team's score.
import sha256
import ./clients { ClientId }
import ./outcome { Outcome, max_teams }
import ./round { Role, Seat }

const grace = 1m        // how long a lost connection is waited for
const keep_limit = 30m  // how long after the loss its seat is kept, if nobody else is there

// Everyone sees a name, so it mustn't be able to pass for a message or control a terminal.
pub type Name = Text where 1 <= it.size <= 16, it.bytes.all(byte => byte is 'a'..='z' | '0'..='9')

// A person's seat starts `here`, and `Roster.rejoin` brings it back there from any other case.
//
//   here         becomes `away` if the connection is lost, or `quit`
//   away         lapses after a minute, but then becomes `kept` if nobody is connected
//   kept         lapses 30 minutes after the loss, or becomes `last_minute` if anyone comes
//   last_minute  lapses when that minute is up
//   quit         lapses at once
//
// A seat that has lapsed is kept or freed only once its team isn't in a round.
pub type Presence =
  | here(ClientId)
  | away(since: MonotonicTime)
  | kept(until: MonotonicTime)
  | last_minute(until: MonotonicTime)
  | quit
  | hired

// What the game owes a player at some moment.
type Hold =
  | awaited  // They have their seat, and the game waits for them.
  | kept     // They have their seat, but nothing waits for them.
  | lapsed   // Only a round holds their seat.

pub type Player {
  pub readonly name: Name,
  pub readonly seat: Seat,
  pub readonly presence: Presence,
  key: Text?,
}

pub fn Player.is_hired(self) -> Bool { @presence is :hired }

fn Player.hold(self, now: MonotonicTime) -> Hold {
  match @presence {
    :here(_) | :hired => :awaited
    :away(since) if now < since + grace => :awaited
    :kept(until) if now < until => :kept
    :last_minute(until) if now < until => :awaited
    :away(_) | :kept(_) | :last_minute(_) | :quit => :lapsed
  }
}

pub fn Player.is_gone(self, now: MonotonicTime) -> Bool { @hold(now) is not :awaited }

pub fn Player.has_lapsed(self, now: MonotonicTime) -> Bool { @hold(now) is :lapsed }

// Terms for claims. They spell out `1m` and `30m`, and claims read `presence` instead of asking
// `is_hired`, on purpose: a slip in the constants or the methods above then fails a proof, and
// doesn't change what's promised. Only a claim that's a step of another's proof may use those.

// The player quit, or has had their minute to come back, so the game may go on without them.
pub spec fn Player.may_be_left_behind(self, now: MonotonicTime) -> Bool {
  match @presence {
    :away(since) => now >= since + 1m
    :last_minute(until) => now >= until
    :kept(_) | :quit => true
    :here(_) | :hired => false
  }
}

// The connection was lost less than 30 minutes ago, and no last minute has been given.
pub spec fn Player.may_be_kept(self, now: MonotonicTime) -> Bool {
  match @presence {
    :away(since) => now < since + 30m
    :kept(until) => now < until
    :here(_) | :last_minute(_) | :quit | :hired => false
  }
}

// This is the player who `was` in the team, with their key, and they have as long to come back.
pub spec fn Player.is_still(self, was: Player) -> Bool {
  @name == was.name
    and @key == was.key
    and @seat.team == was.seat.team
    and (@presence == was.presence
      or (was.presence is :away(since) and @presence == :kept(since + 30m)))
}

pub spec fn Player.has_key(self, key: Str) -> Bool { @key == key }

pub type Refusal =
  | already_joined
  | name_taken
  | team_full
  | too_many_teams
  | wrong_key
  | no_such_hand
  | hand_is_playing

pub type Roster {
  pub readonly players: List<Player> = [],
  pub readonly doubloons: Map<Text, Int> = Map(),  // for each team that has a player
  pub readonly contenders: Set<Text> = Set(),      // those of them that have played in this voyage
}
  claim @doubloons.size <= max_teams

  // No two players share a seat, and so its secrets.
  claim every player in @players { @players.count(other => other.seat == player.seat) == 1 }

  // Every person has a key, and no hand has one.
  claim every player in @players { (player.key is none) == (player.presence is :hired) }

  // A team keeps its purse as long as it has a player, and no longer.
  claim every player in @players { @doubloons.has(player.seat.team) }
  claim every team, _ in @doubloons {
    any player in @players { player.seat.team == team }
  }

  // A purse starts empty, and joining, leaving and rejoining don't change it.
  claim every method except [settle, clear_scores] {
    every team, purse in @doubloons { purse == ((old @doubloons).get(team) else 0) }
  }

  // Only a round makes a team a contender, and it stays one for as long as it keeps its purse.
  claim every team in @contenders { @doubloons.has(team) }
  claim every method except [settle, clear_scores] {
    every team, _ in @doubloons { @contenders.has(team) == (old @contenders).has(team) }
  }

  // A connection only comes to speak for a player by joining or rejoining, and no key is changed.
  claim every method except [join, hire, seat_newcomer, rejoin] {
    every player in @players {
      any was in old @players {
        was.name == player.name
          and was.key == player.key
          and was.seat.team == player.seat.team
          and (was.presence == player.presence or player.presence is not :here(_) | :hired)
      }
    }
  }

pub fn Roster.new() -> Roster { Roster {} }

fn Roster.find(self, client: ClientId) -> Int? {
  @players.find_where(player => player.presence == :here(client))
}

pub fn Roster.player_at(self, client: ClientId) -> Player? {
  claim (result is none) == not @has_client(client)
  claim if result is some(player) { @players.has(player) and player.presence == :here(client) }

  @players[try @find(client)]
}

spec fn Roster.has_client(self, client: ClientId) -> Bool {
  any player in @players { player.presence == :here(client) }
}

pub fn Roster.is_anyone_connected(self) -> Bool {
  @players.any(player => player.presence is :here(_))
}

// Visits everyone who has both a seat and a connection, in the order that they joined.
pub fn Roster.for_each_connected(self, visit: fn(ClientId, Player)) {
  for player in @players {
    if player.presence is :here(client) { visit(client, player) }
  }
}

pub fn Roster.player_in(self, seat: Seat) -> Player? {
  @players.first_where(player => player.seat == seat)
}

pub fn Roster.names(self) -> Map<Seat, Text> {
  Map.of(@players, player => (player.seat, player.name))
}

// `key` is the secret that gets the seat back.
pub fn Roster.join(edit self, client: ClientId, name: Name, team: Name, key: Str) {
  // A newcomer displaces nobody, and gets the key that they're told.
  claim if succeeds {
    @players.last() is some(added)
      and @players == old @players + [added]
      and added.presence == :here(client)
      and added.seat.team == team
      and added.key == key
  } else {
    identical(self, old self)
  }

  if @find(client) is not none { fail Refusal.already_joined }
  @seat_newcomer(name, team, :here(client), key)
}

pub fn Roster.hire(edit self, name: Name, team: Name) {
  // A hand displaces nobody either.
  claim if succeeds {
    @players.last() is some(added)
      and @players == old @players + [added]
      and added.presence is :hired
      and added.name == name
      and added.seat.team == team
  } else {
    identical(self, old self)
  }

  @seat_newcomer(name, team, :hired, key: none)
}

// Seats a person or a hand. A team's first player buries first.
fn Roster.seat_newcomer(edit self, name: Name, team: Name, presence: Presence, take key: Text?) {
  proved require (key is none) == (presence is :hired)

  if @players.any(player => player.name == name) { fail Refusal.name_taken }
  if @doubloons.size >= max_teams and not @doubloons.has(team) { fail Refusal.too_many_teams }
  role = Role.all.first_where(role => @player_in(Seat { team, role }) is none)
    else fail Refusal.team_full

  @players.push(Player { name, seat: Seat { team, role }, presence, key })
  if not @doubloons.has(team) { @doubloons[team] = 0 }
}

// Moves a player to a new connection, and returns where they were.
pub fn Roster.rejoin(edit self, client: ClientId, key: Str) -> Presence {
  // A player's key always takes their seat, from any connection that has none.
  claim succeeds
    == (not (old self).has_client(client) and any was in old @players { was.key == key })
  claim if succeeds {
    any player in @players { player.key == key and player.presence == :here(client) }
  }

  // Nothing else does.
  claim @players.size == old @players.size
  claim every index, was in old @players {
    @players[index] == was
      or (succeeds
        and was.key == key
        and @players[index] == Player { ..was, presence: :here(client) })
  }

  if @find(client) is not none { fail Refusal.already_joined }
  index = @players.find_where(
    player => player.key is some(own) and sha256.constant_time_eq(own, key)
  ) else fail Refusal.wrong_key
  replace(edit @players[index].presence, :here(client))
}

pub fn Roster.lose_connection(edit self, client: ClientId, now: MonotonicTime) {
  if @find(client) is some(index) { @players[index].presence = :away(now) }
}

pub fn Roster.quit(edit self, client: ClientId) {
  if @find(client) is some(index) { @players[index].presence = :quit }
}

// Gives each kept seat one last minute, since someone has come who may want it.
pub fn Roster.give_last_minute(edit self, now: MonotonicTime) {
  @players = @players.map(player => {
    if player.presence is :kept(_) {
      Player { ..player, presence: :last_minute(now + grace) }
    } else {
      player
    }
  })
}

// Deals with each seat that has lapsed: it's kept if it may be, and is otherwise freed. The hands'
// are freed once no person has one. The teams that are `playing` hold theirs, or a rival could sit
// down in one and read the whole note.
pub fn Roster.keep_or_free_seats(edit self, playing: [Text], now: MonotonicTime) {
  // These claims, and those of the two halves below, are steps of the proof of `Game.advance`.
  claim every player in old @players {
    if playing.has(player.seat.team) { @players.has(player) }
  }

  claim every player in @players {
    playing.has(player.seat.team) or any person in @players { person.presence is not :hired }
  }

  claim every player in @players { playing.has(player.seat.team) or not player.has_lapsed(now) }

  claim every was in old @players {
    if not was.has_lapsed(now) and any person in @players { person.presence is not :hired } {
      @players.has(was)
    }
  }

  // A lost connection's seat is kept for 30 minutes, unless somebody else is connected.
  claim every was in old @players {
    if was.may_be_kept(now) and not (old self).is_anyone_connected() {
      any player in @players { player.is_still(was) }
    }
  }

  if not @is_anyone_connected() { @keep_seats(playing, now) }
  @free_lapsed_seats(playing, now)
}

// Keeps the seats that would be freed for a lost connection.
fn Roster.keep_seats(edit self, playing: [Text], now: MonotonicTime) {
  claim every was in old @players {
    if was.presence is :away(since) and was.is_gone(now) and not playing.has(was.seat.team) {
      @players.has(Player { ..was, presence: :kept(since + keep_limit) })
    } else {
      @players.has(was)
    }
  }

  @players = @players.map(player => {
    if player.presence is :away(since)
        and player.is_gone(now)
        and not playing.has(player.seat.team) {
      Player { ..player, presence: :kept(since + keep_limit) }
    } else {
      player
    }
  })
}

// Once the seats that are to be kept have been marked, frees the rest of those that are due.
fn Roster.free_lapsed_seats(edit self, playing: [Text], now: MonotonicTime) {
  claim every was in old @players {
    if playing.has(was.seat.team) or not (was.presence is :hired or was.has_lapsed(now)) {
      @players.has(was)
    }
  }

  claim every was in old @players {
    if was.presence is :hired and any person in @players { person.presence is not :hired } {
      @players.has(was)
    }
  }

  claim every player in @players {
    playing.has(player.seat.team)
      or (not player.has_lapsed(now) and any person in @players { person.presence is not :hired })
  }

  @players.retain(player => playing.has(player.seat.team) or not player.has_lapsed(now))
  proof seats_stay_unique(
    old @players,
    player => playing.has(player.seat.team) or not player.has_lapsed(now),
  )
  if @players.all(player => player.is_hired()) {
    proof seats_stay_unique(@players, player => playing.has(player.seat.team))
    @players.retain(player => playing.has(player.seat.team))
  }

  forget_empty_teams(@players, edit @doubloons, edit @contenders)
}

// Frees a hand's seat, unless its team is one of those that are `playing`.
pub fn Roster.dismiss(edit self, name: Str, playing: [Text]) {
  claim if fails { identical(self, old self) }

  // The hand of that name loses its seat, and nobody else does.
  claim if succeeds {
    any was in old @players {
      was.presence is :hired and was.name == name and not @players.has(was)
    }
  }

  claim every was in old @players {
    @players.has(was)
      or (was.presence is :hired and was.name == name and not playing.has(was.seat.team))
  }

  hand = @players.first_where(player => player.is_hired() and player.name == name)
    else fail Refusal.no_such_hand
  if playing.has(hand.seat.team) { fail Refusal.hand_is_playing }

  seat = hand.seat
  proof seats_stay_unique(@players, player => player.seat != seat)
  @players.retain(player => player.seat != seat)
  forget_empty_teams(@players, edit @doubloons, edit @contenders)
}

proof fn seats_stay_unique(players: [Player], stays: fn(Player) -> Bool) {
  require every player in players { players.count(other => other.seat == player.seat) == 1 }

  spec left = players.filter(stays)
  claim every player in left { left.count(other => other.seat == player.seat) == 1 }
}

fn forget_empty_teams(
  players: [Player],
  edit doubloons: Map<Text, Int>,
  edit contenders: Set<Text>,
) {
  claim every team: Text {
    is_seated = any player in players { player.seat.team == team }
    doubloons.get(team) == (if is_seated { (old doubloons).get(team) } else { none })
      and contenders.has(team) == (is_seated and (old contenders).has(team))
  }

  claim doubloons.size <= old doubloons.size

  teams = players.map(player => player.seat.team)
  doubloons.retain((team, _) => teams.has(team))
  contenders.retain(team => teams.has(team))
}

// Pays the teams that played a round, and has each pair change places for the next.
pub fn Roster.settle(edit self, finished: Outcome) {
  require finished.teams.all(team => @doubloons.has(team))
  claim every team: Text {
    if (old @doubloons).get(team) is some(was) {
      @doubloons.get(team) is some(purse) and purse == was + finished.earned_by(team)
    } else {
      not @doubloons.has(team)
    }
  }

  claim every team: Text {
    @contenders.has(team) == ((old @contenders).has(team) or finished.teams.has(team))
  }

  claim every was in old @players { finished.teams.has(was.seat.team) or @players.has(was) }

  for team, edit purse in @doubloons { purse += finished.winnings(team) }
  @contenders.extend(finished.teams)

  @players = @players.map(player => {
    if finished.teams.has(player.seat.team) {
      Player { ..player, seat: player.seat.mate() }
    } else {
      player
    }
  })
}

pub fn Roster.clear_scores(edit self) {
  for _, edit purse in @doubloons { purse = 0 }
  @contenders.clear()
}

// The richest of the teams that have played in this voyage, in the order that they joined.
pub fn Roster.leaders(self) -> List<Text> {
  claim every team: Text { result.has(team) == @deserves_to_win(team) }

  purses = @doubloons.filter((team, _) => @contenders.has(team))

  // Without this step, the search only just finishes.
  prove every team, purse in @doubloons {
    if @contenders.has(team) {
      purses.get(team) == purse and purses.values().max() is some(most) and purse <= most
    }
  }

  purses.filter((_, purse) => purse == purses.values().max()).keys()
}

// The team has played, and no other that has played is richer.
pub spec fn Roster.deserves_to_win(self, team: Str) -> Bool {
  @contenders.has(team)
    and @doubloons.get(team) is some(purse)
    and every rival, other in @doubloons { not @contenders.has(rival) or other <= purse }
}

// The teams that have both of their players among `players`.
pub fn whole_teams(players: [Player]) -> List<Text> {
  claim if every player in players { players.count(other => other.seat == player.seat) == 1 } {
    every team in result { result.count(other => other == team) == 1 }
  }

  claim every team in result {
    (any player in players { player.seat == Seat { team, role: :burier } })
      and any player in players { player.seat == Seat { team, role: :partner } }
  }

  claim every one in players {
    if any other in players { other.seat == one.seat.mate() } { result.has(one.seat.team) }
  }

  seats = players.map(player => player.seat)
  seats.filter(seat => seat.role is :burier and seats.has(seat.mate())).map(seat => seat.team)
}
