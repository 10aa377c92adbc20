// What the tests in src/state/ play on. It's here because it needs State's private fields.
import random
import ./game { Settings }
import ./helpers { at, find_key }
import ./round { Round, Stage }
import ./square { all_squares }
import ./state/replies {
  called_off, counting_down, name_taken, no_reckoning, no_seat, offer, purses_in, reckoning_in,
}

// A server without its sockets, whose clock only moves when a test says so.
pub type Harbor {
  state: State,
  pub now: MonotonicTime,  // Moving this lets time pass without a check of the clock.
  pub readonly connections: Map<Text, ClientId> = Map(),
}

pub fn Harbor.new(seed: Int = 1, rounds: Int = 2) -> Harbor {
  game = Game(Settings { rounds, bury_time: 5m, dig_time: 3m }, seed)
  Harbor { state: State { clients: Clients(), game }, now: Clock.monotonic() }
}

pub fn Harbor.game(self) -> read Game { @state.game }

// The connections that have a seat.
pub fn Harbor.seated(self) -> List<Text> {
  @connections.filter((_, client) => @state.game.roster.player_at(client) is not none).keys()
}

pub fn Harbor.replace_round(edit self, take current: Round) { @state.game.round = current }

// Sends lines on the named connection, which is opened if it's new.
pub fn Harbor.send(edit self, name: Str, lines: Str) {
  var tx = Tx.for_test()
  client = @connections.get(name) else @state.connect(edit tx)
  @connections[name] = client
  for line in lines.lines() { @state.handle_line(edit tx, client, line, @now) }
}

pub fn Harbor.send_each(edit self, names: [Str], lines: Str) {
  for name in names { @send(name, lines) }
}

// Each joins on a connection of their own name.
pub fn Harbor.join_each(edit self, names: [Str], team: Str) {
  for name in names { @send(name, "join {name} {team}") }
}

pub fn Harbor.receive(edit self, name: Str) -> Text {
  @state.clients.take_output(@connections[name]).text
}

pub fn Harbor.clear_output(edit self) {
  for name in @connections.keys() { _ = @receive(name) }
}

pub fn Harbor.ask(edit self, name: Str, lines: Str) -> Text {
  @send(name, lines)
  @receive(name)
}

pub fn Harbor.hang_up(edit self, name: Str) {
  var tx = Tx.for_test()
  @state.disconnect(edit tx, @connections.swap_remove(name) else panic("not connected"), @now)
}

pub fn Harbor.hang_up_all(edit self) {
  for name in @connections.keys() { @hang_up(name) }
}

// Lets time pass, and then checks the clock.
pub fn Harbor.wait(edit self, time: Duration) {
  var tx = Tx.for_test()
  @now += time
  @state.advance(edit tx, @now)
}

// Whoever of `names` is a burier passes. Returns all that ann is sent for the round.
pub fn Harbor.pass_round(edit self, names: [Str]) -> Text {
  _ = @receive("ann")
  @send_each(names, "ready")
  @wait(2m)
  @send_each(names, "pass")
  @receive("ann")
}

const visitors = 6

// Returns one client's next lines. A burier tries every square, so some chests do get buried.
fn random_lines(edit rng: random.Rng, keys: [Text]) -> List<Text> {
  square = all_squares[rng.below(all_squares.size)]
  team = "team{rng.below(3)}"
  match rng.below(12) {
    0..=2 => ["join player{rng.below(9)} {team}"]
    3..=5 => ["ready"]
    6 | 7 => ["write 1 pace south of the arch"] + all_squares.map(spot => "bury {spot}")
    8 => ["look", "who", "read {team}", "ideas {square}", "try inland", "erase 1"]
    9 => ["dig {square}"]
    10 => if rng.chance(0.7) { ["done", "pass"] } else { ["quit"] }
    else => [rng.choice(keys) else "rejoin nothing"]
  }
}

test "whatever players do, the game moves on, and is empty again once they've left" {
  var rng = random.new(each(0..8))
  settings = Settings { rounds: 2, bury_time: 5m, dig_time: 3m }
  var state = State { clients: Clients(), game: Game(settings, rng.below(1000)) }
  var tx = Tx.for_test(), now = Clock.monotonic(), keys = List<Text>(), chests_reported = 0
  var connections = List.filled_by(visitors, _ => state.connect(edit tx))

  for _ in 0..400 {
    index = rng.below(visitors)
    client = connections[index]
    for line in random_lines(edit rng, keys) { state.handle_line(edit tx, client, line, now) }

    output = state.clients.take_output(client)
    if find_key(output.text) is some(key) { keys.push("rejoin {key}") }
    chests_reported += output.text.count("'s chest lies on")
    if output.is_last or rng.chance(0.03) {
      state.disconnect(edit tx, client, now)
      connections[index] = state.connect(edit tx)
    }

    now += 1s * rng.below(30)
    state.advance(edit tx, now)
  }

  expect chests_reported > 0
  for client in connections { state.disconnect(edit tx, client, now) }
  state.advance(edit tx, now + 30m)
  expect state.game.round is none and state.game.round_number == 0
  expect state.game.roster.players.is_empty()
}

// Long games, in which players come and go at random. A lookout sits alone in a team, and keeps a
// log from nothing but what she's sent.

const sailors: List<Text> = ["s0", "s1", "s2", "s3", "s4", "s5"]

type Lookout {
  harbor: Harbor,
  played: Set<Text> = Set(),    // the teams that have played this voyage, and haven't left since
  verdicts: Set<Text> = Set(),  // the kinds that she has heard
  latest: Text? = none,         // the reckoning, as she heard it
}

fn Lookout.new(seed: Int) -> Lookout {
  var harbor = Harbor(seed, rounds: 1 + seed % 3)
  harbor.send("lookout", "join lookout mast")
  Lookout { harbor }
}

fn Harbor.stir(edit self, edit rng: random.Rng) {
  name = sailors[rng.below(sailors.size)]
  match rng.below(12) {
    0..=3 => @send(name, "join {name} team{rng.below(3)}")
    4..=6 => @send_each(sailors, "ready")
    7 => @bury_and_dig(name, sailors.filter(_ => rng.chance(0.4)))
    8 => {
      @send(name, if rng.chance(0.5) { "quit" } else { "look" })
      @hang_up(name)
    }
    else => @wait(30s * rng.below(12))
  }

  for sailor in @connections.keys().filter(sailor => sailor != "lookout") { _ = @receive(sailor) }
}

// If `name` can bury a chest, the diggers all find it.
fn Harbor.bury_and_dig(edit self, name: Str, diggers: [Text]) {
  @send(name, "write 1 pace south of the arch")
  square =
    all_squares.first_where(spot => @ask(name, "bury {spot}").contains("is sealed")) else return
  @send_each(sailors, "pass")
  @send_each(diggers, "dig {square}")
}

fn Lookout.listen(edit self) {
  news = @harbor.receive("lookout")
  @latest = reckoning_in(news) else @latest
  for line in news.lines() {
    match line.replace("'s", "").words().list() {
      ["===", "Round", "1", ..] => @played.clear()
      ["---", "Team", team, ..] => @played.add(team)
      ["The", "voyage", "is", "over.", ..] =>
        @check_verdict(line, purses_in(news.cut_text(line).1 else ""))
      else => {}
    }
  }

  present = purses_in(@harbor.ask("lookout", "who"))
  @played.retain(team => present.has(team))
}

fn Lookout.check_verdict(edit self, line: Str, purses: Map<Text, Int>) {
  rivals = purses.keys().filter(team => @played.has(team))
  winners = rivals.filter(team => rivals.all(other => purses[other] <= purses[team]))
  verdict = if winners is [team] {
    "Team {team} wins!"
  } else {
    "It's a tie: {winners.join(", ")}."
  }

  expect line == "The voyage is over. {verdict}"

  kind = if winners.size == 1 { "a win" } else { "a tie" }
  @verdicts.add(if purses[winners[0]] == 0 { "{kind} at 0" } else { kind })
}

test "whoever comes and goes, the winners are the richest of the teams that played the voyage" {
  var verdicts = Set<Text>()
  for seed in 0..6 {
    var rng = random.new(seed), lookout = Lookout(seed)
    for _ in 0..300 {
      lookout.harbor.stir(edit rng)
      lookout.listen()
    }

    verdicts.add_all(lookout.verdicts)
  }

  expect verdicts.has_all(Set.of(["a win", "a win at 0", "a tie at 0"]))
}

// Has `name` look and ask for the reckoning, at any stage and with or without a seat.
fn Lookout.check_repeat(edit self, name: Str) {
  view = @harbor.ask(name, "look")
  reply = if view.ends_with(no_seat) { no_seat } else { @latest else no_reckoning }
  expect @harbor.ask(name, "reckoning") == reply
  expect view.contains(offer) == (@latest is not none and view.contains("Type `ready`"))
  for other in @harbor.connections.keys() { expect @harbor.receive(other) == "" }
}

// Everyone leaves, and the lookout comes back once their seats are free.
fn Lookout.start_over(edit self) {
  @harbor.hang_up_all()
  @harbor.wait(30m)
  @harbor.send("lookout", "join lookout mast")
  @latest = none
}

test "whoever comes and goes, any player can have just the latest reckoning that was sent" {
  var repeats = Set<Text>()
  for seed in 0..6 {
    var rng = random.new(seed), lookout = Lookout(seed)
    for step in 1..=300 {
      if step % 100 == 0 { lookout.start_over() } else { lookout.harbor.stir(edit rng) }
      lookout.listen()
      lookout.check_repeat(sailors[rng.below(sailors.size)])
      if lookout.latest is some(text) { repeats.add(text) }
    }
  }

  for words in ["buried nothing", "Found by", "Nobody found", "wins!", "a tie"] {
    expect repeats.any(text => text.contains(words))
  }
}

// Someone hires or dismisses a hand, whose name may be a sailor's.
fn Harbor.stir_hands(edit self, edit rng: random.Rng) {
  name = sailors[rng.below(sailors.size)]
  hand = "{if rng.chance(0.9) { "h" } else { "s" }}{rng.below(6)}"
  @send(name, if rng.chance(0.7) { "hire {hand} team{rng.below(4)}" } else { "dismiss {hand}" })
  for sailor in @connections.keys().filter(sailor => sailor != "lookout") { _ = @receive(sailor) }
}

fn Harbor.expect_hands_in_their_place(self) {
  game = @state.game
  hands = game.roster.players.filter(player => player.is_hired())
  people = game.roster.players.filter(player => not player.is_hired())
  expect hands.is_empty() or not people.is_empty()

  current = game.round else return
  expect people.any(person => game.is_playing(person))
  expect not hands.any(hand => game.is_playing(hand) and current.is_waiting_for(hand.seat))
}

test "as hands come and go too, none is left with a move to make, and every verdict is right" {
  seed = each(0..4)
  var rng = random.new(seed), lookout = Lookout(seed), has_a_hand_played = false
  for step in 1..=300 {
    if step % 100 == 0 {
      lookout.start_over()
      expect lookout.harbor.game().roster.players.size == 1
    } else if rng.chance(0.3) {
      lookout.harbor.stir_hands(edit rng)
    } else {
      lookout.harbor.stir(edit rng)
    }

    lookout.listen()
    lookout.check_repeat(sailors[rng.below(sailors.size)])
    lookout.harbor.expect_hands_in_their_place()
    if lookout.latest is some(text) and text.lines().any(line => line.starts_with("h")) {
      has_a_hand_played = true
    }
  }

  expect has_a_hand_played and not lookout.verdicts.is_empty()
}

// Long games with no lookout to hold the voyage open. The sailors keep their keys, and come back.

type Crew {
  harbor: Harbor,
  rng: random.Rng,
  keys: Map<Text, Text> = Map(),  // the latest that each sailor was given
}

fn Crew.new(seed: Int) -> Crew {
  Crew { harbor: Harbor(seed, rounds: 3), rng: random.new(seed) }
}

// Takes one step at random, and returns what each connection that's still open was sent.
fn Crew.stir(edit self) -> Map<Text, Text> {
  name = sailors[@rng.below(sailors.size)]
  team = "team{@rng.below(3)}"
  match @rng.below(30) {
    0..=3 => @harbor.send(name, "join {name} {team}")
    4..=7 => if @keys.get(name) is some(key) { @harbor.send(name, "rejoin {key}") }
    8..=12 => @harbor.send(name, "ready")
    13 | 14 => @harbor.send(name, "hire h{@rng.below(3)} {team}")
    15 | 16 => @harbor.send(name, "dismiss h{@rng.below(3)}")
    17..=19 => if @harbor.game().round is not none { @harbor.bury_and_dig(name, sailors) }
    20 | 21 => @harbor.send(name, "quit")
    22 | 23 => if @harbor.connections.has(name) { @harbor.hang_up(name) }
    24 => if @rng.chance(0.5) { @harbor.hang_up_all() }
    else => @harbor.wait(20s * @rng.below(8))
  }

  @harbor.wait(0s)  // A lost connection is acted on at the next check of the clock.
  var news = Map<Text, Text>()
  for sailor, client in copy @harbor.connections {
    output = @harbor.state.clients.take_output(client)
    if find_key(output.text) is some(key) { @keys[sailor] = key }
    if output.is_last { @harbor.hang_up(sailor) } else { news[sailor] = output.text }
  }

  news
}

// Runs `check` on a copy of each of many games, just after its last people have been cut off. It's
// also given their names and keys.
fn at_each_outage(check: fn(Harbor, List<(Text, Text)>)) {
  var stages = Set<Stage?>(), has_scored = false
  for seed in 0..6 {
    var crew = Crew(seed)
    for step in 1..=400 {
      _ = crew.stir()
      keys = crew.harbor.seated().map(name => (name, crew.keys[name]))
      if keys.is_empty() or step % 5 != 0 { continue }

      var harbor = copy crew.harbor
      harbor.hang_up_all()
      check(harbor, keys)
      stages.add(harbor.game().round?.stage)
      has_scored = has_scored or harbor.game().roster.doubloons.any((_, purse) => purse > 0)
    }
  }

  expect stages.size == 3 and has_scored
}

test "whenever the last people are cut off, their voyage waits for them for 30 minutes" {
  at_each_outage((outage, keys) => {
    var harbor = copy outage
    before = outage.game()
    for time in [59s, 1s, 1m, 28m - 1ms] {
      harbor.wait(time)
      _ = harbor.ask("stranger", "who\nlook\nready\nhire h9 team0\njoin\nrejoin nothing")
    }

    after = copy harbor.game()
    expect after.round is none and after.round_number == before.round_number
    expect (after.ending is none) == (before.ending is none and before.round is none)
    expect after.roster.players.filter(player => player.is_hired()).map(hand => hand.name)
      == before.roster.players.filter(player => player.is_hired()).map(hand => hand.name)
    for team, purse in after.roster.doubloons {
      winnings = if before.round is none { 0 } else { after.ending?.outcome.winnings(team) else 0 }
      expect purse == before.roster.doubloons[team] + winnings
    }

    var too_late = copy harbor
    too_late.wait(1ms)
    expect too_late.ask("stranger", "who") == "Nobody has joined yet.\n"
    for (name, key) in keys {
      expect harbor.ask(name, "rejoin {key}").contains("\nWelcome back.\n")
    }
  })
}

test "whenever seats are kept, anyone who wants one has it a minute after first asking" {
  at_each_outage((outage, keys) => {
    var harbor = copy outage
    harbor.wait(if outage.game().round is none { 1m } else { 30m - 1s })
    attempt = "join {keys[0].0} team0"
    for time in [30s, 30s - 1ms, 1ms] {
      expect harbor.ask("stranger", attempt).ends_with(name_taken)
      harbor.wait(time)
    }

    expect harbor.ask("stranger", attempt).contains("Type `ready` for round 1 of 3.")
    expect harbor.game().roster.players.size == 1
  })
}

// The standings that follow the reckoning in `news`, and the lines that go with them.
fn scores_in(news: Str) -> List<Text>? {
  lines = (try news.cut_text("\n--- The digs ---\n").1).lines()
  first = try lines.find_where(line => line.contains(" doubloons ("))
  last = try lines.find_last_where(line => line.starts_with("Waiting for "))
  lines[first..=last].map(line => "{line}")
}

test "whoever has gone, the scores after a reckoning are what `look` shows, and the teams that left" {
  var teams_gone = 0, hints = 0
  for seed in 0..20 {
    var crew = Crew(seed)
    for _ in 0..400 {
      for name, news in crew.stir() {
        scores = scores_in(news) else continue
        view = crew.harbor.ask(name, "look").replace(offer, "\nType `ready`")
        expect scores.filter(line => not line.ends_with(" (gone)")).join("\n") + "\n" == view

        listed = purses_in(scores.join("\n"))
        played = (crew.harbor.game().ending else panic("no reckoning")).outcome.teams
        expect played.all(team => listed.has(team)) and listed.values().reversed().is_sorted()
        teams_gone += listed.size - purses_in(view).size
        hints += view.count("Type `hire")
      }
    }
  }

  expect teams_gone > 0 and hints > 0
}

// Whether a countdown is running, for all that a player can tell once they've been sent `news`.
fn expects_a_round(expected_one: Bool, news: Str) -> Bool {
  var is_counting = expected_one, previous = ""
  for line in news.lines() {
    if "{line}\n" == counting_down {
      expect not is_counting
      is_counting = true
    } else if "{line}\n" == called_off {
      expect is_counting
      is_counting = false
    } else if line.ends_with("the island surfaces ===") {
      is_counting = false
    } else if previous.starts_with("Type `ready`") and line.contains(" left. Waiting for") {
      is_counting = true  // They joined or came back while it was running.
    }

    previous = line
  }

  is_counting
}

test "whoever comes and goes, a countdown that a player knows of ends in a round or in word that it's off" {
  var times_called_off = 0
  for seed in 0..20 {
    var crew = Crew(seed), beliefs = Map<Text, Bool>()
    for _ in 0..400 {
      news = crew.stir()
      game = crew.harbor.game()
      beliefs = Map.of(
        crew.harbor.seated(),
        name => (name, expects_a_round(beliefs.get(name) else false, news[name])),
      )
      expect beliefs.all(
        (_, belief) => belief == (game.round is none and game.deadline is not none)
      )
      times_called_off += news.count((_, text) => text.contains(called_off))
    }
  }

  expect times_called_off > 0
}
