import random
import ./game { Settings }
import ./helpers { red_burial, red_note }
import ./square { all_squares }

// A server without its sockets, whose clock only moves when a test says so.
type Harbor { state: State, now: MonotonicTime, connections: Map<Text, ClientId> = Map() }

fn Harbor.new() -> Harbor {
  game = Game(Settings { rounds: 2, bury_time: 5m, dig_time: 3m }, 1)
  Harbor { state: State { clients: Clients(), game }, now: Clock.monotonic() }
}

// Sends lines on the named connection, which is opened if it's new.
fn Harbor.send(edit self, name: Str, lines: Str) {
  var tx = Tx.for_test()
  client = @connections.get(name) else @state.connect(edit tx)
  @connections[name] = client
  for line in lines.lines() { @state.handle_line(edit tx, client, line, @now) }
}

fn Harbor.receive(edit self, name: Str) -> Text {
  @state.clients.take_output(@connections[name]).text
}

fn Harbor.ask(edit self, name: Str, lines: Str) -> Text {
  @send(name, lines)
  @receive(name)
}

// Ann buries for red, and bob is her partner.
fn red_ashore() -> Harbor {
  var harbor = Harbor()
  for name in ["ann", "bob"] { harbor.send(name, "join {name} red\nready") }
  harbor
}

test "a chest is buried up to the deadline and not from then on, though the clock isn't checked" {
  var harbor = red_ashore()
  harbor.send("ann", red_note)
  elapsed = each(5m - 1ms, 5m, 5m + 999ms)
  harbor.now += elapsed
  reply = harbor.ask("ann", "bury j9")
  expect reply.contains("Your chest lies on J9") == (elapsed < 5m)
  expect reply.contains("Team red buried nothing") == (elapsed >= 5m)
}

test "a dig counts up to the deadline and not from then on, though the clock isn't checked" {
  var harbor = red_ashore()
  harbor.send("ann", red_burial)
  elapsed = each(3m - 1ms, 3m, 3m + 999ms)
  harbor.now += elapsed
  reply = harbor.ask("bob", "dig j9\npass")
  expect reply.contains("Found by red (+60).") == (elapsed < 3m)
  expect reply.contains("Nobody found it.") == (elapsed >= 3m)
}

const visitors = 6

// Returns one client's next lines. A burier tries every square, so some chests do get buried.
fn random_lines(edit rng: random.Rng, keys: [Text]) -> List<Text> {
  square = all_squares[rng.below(all_squares.size)]
  team = "team{rng.below(3)}"
  match rng.below(12) {
    0..=2 => ["join player{rng.below(9)} {team}"]
    3..=5 => ["ready"]
    6 | 7 => ["write 1 pace south of the arch"] + all_squares.map(spot => "bury {spot}")
    8 => ["look", "who", "read {team}", "ideas {square}", "try inland", "erase 1"]
    9 => ["dig {square}"]
    10 => [if rng.chance(0.7) { "pass" } else { "quit" }]
    else => [rng.choice(keys) else "rejoin nothing"]
  }
}

test "whatever players do, the game moves on, and is empty again once they've left" {
  var rng = random.new(each(0..8))
  settings = Settings { rounds: 2, bury_time: 5m, dig_time: 3m }
  var state = State { clients: Clients(), game: Game(settings, rng.below(1000)) }
  var tx = Tx.for_test(), now = Clock.monotonic(), keys = List<Text>(), chests_reported = 0
  var connections = List.filled_by(visitors, _ => state.connect(edit tx))

  for _ in 0..400 {
    index = rng.below(visitors)
    client = connections[index]
    for line in random_lines(edit rng, keys) { state.handle_line(edit tx, client, line, now) }

    output = state.clients.take_output(client)
    for line in output.text.lines() {
      if line.starts_with("  rejoin ") { keys.push(line) }
    }

    chests_reported += output.text.count("'s chest lies on")
    if output.is_last or rng.chance(0.03) {
      state.disconnect(edit tx, client, now)
      connections[index] = state.connect(edit tx)
    }

    now += 1s * rng.below(30)
    state.advance(edit tx, now)
  }

  expect chests_reported > 0
  for client in connections { state.disconnect(edit tx, client, now) }
  state.advance(edit tx, now + 1m)
  expect state.game.round is none and state.game.round_number == 0
  expect state.game.roster.players.is_empty()
}
