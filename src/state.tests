// What the tests in src/state/ play on. It's here because it needs State's private fields.
import ./clients { Outbox }
import ./game { Settings }
import ./round { Round }

// A server without its sockets, whose clock only moves when a test says so.
pub type Harbor {
  state: State,
  pub now: MonotonicTime,  // Moving this lets time pass without a check of the clock.
  pub readonly connections: Map<Text, ClientId> = Map(),
}

pub fn Harbor.new(seed: Int = 1, rounds: Int = 2) -> Harbor {
  game = Game(Settings { rounds, bury_time: 5m, dig_time: 3m }, seed)
  Harbor { state: State { clients: Clients(), game }, now: Clock.monotonic() }
}

pub fn Harbor.game(self) -> read Game { @state.game }

// The player whose seat the named connection has.
pub fn Harbor.player_at(self, name: Str) -> Player? {
  @state.game.roster.player_at(try @connections.get(name))
}

// The connections that have a seat.
pub fn Harbor.seated(self) -> List<Text> {
  @connections.keys().filter(name => @player_at(name) is not none)
}

pub fn Harbor.replace_round(edit self, take current: Round) { @state.game.round = current }

// Sends lines on the named connection, which is opened if it's new.
pub fn Harbor.send(edit self, name: Str, lines: Str) {
  var tx = Tx.for_test()
  client = @connections.get(name) else @state.connect(edit tx)
  @connections[name] = client
  for line in lines.lines() { @state.handle_line(edit tx, client, line, @now) }
}

pub fn Harbor.send_each(edit self, names: [Str], lines: Str) {
  for name in names { @send(name, lines) }
}

// Each joins on a connection of their own name.
pub fn Harbor.join_each(edit self, names: [Str], team: Str) {
  for name in names { @send(name, "join {name} {team}") }
}

pub fn Harbor.take_output(edit self, name: Str) -> Outbox {
  @state.clients.take_output(@connections[name])
}

pub fn Harbor.receive(edit self, name: Str) -> Text { @take_output(name).text }

pub fn Harbor.clear_output(edit self) {
  for name in @connections.keys() { _ = @receive(name) }
}

pub fn Harbor.ask(edit self, name: Str, lines: Str) -> Text {
  @send(name, lines)
  @receive(name)
}

pub fn Harbor.hang_up(edit self, name: Str) {
  var tx = Tx.for_test()
  @state.disconnect(edit tx, @connections.swap_remove(name) else panic("not connected"), @now)
}

pub fn Harbor.hang_up_all(edit self) {
  for name in @connections.keys() { @hang_up(name) }
}

// Lets time pass, and then checks the clock.
pub fn Harbor.wait(edit self, time: Duration) {
  var tx = Tx.for_test()
  @now += time
  @state.advance(edit tx, @now)
}

// Whoever of `names` is a burier passes. Returns all that ann is sent for the round.
pub fn Harbor.pass_round(edit self, names: [Str]) -> Text {
  _ = @receive("ann")
  @send_each(names, "ready")
  @wait(2m)
  @send_each(names, "pass")
  @receive("ann")
}
