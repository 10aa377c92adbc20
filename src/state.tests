import random
import ./game { Settings }
import ./helpers { red_burial, red_note }
import ./square { all_squares }

// A server without its sockets, whose clock only moves when a test says so.
type Harbor { state: State, now: MonotonicTime, connections: Map<Text, ClientId> = Map() }

fn Harbor.new() -> Harbor {
  game = Game(Settings { rounds: 2, bury_time: 5m, dig_time: 3m }, 1)
  Harbor { state: State { clients: Clients(), game }, now: Clock.monotonic() }
}

// Sends lines on the named connection, which is opened if it's new.
fn Harbor.send(edit self, name: Str, lines: Str) {
  var tx = Tx.for_test()
  client = @connections.get(name) else @state.connect(edit tx)
  @connections[name] = client
  for line in lines.lines() { @state.handle_line(edit tx, client, line, @now) }
}

fn Harbor.receive(edit self, name: Str) -> Text {
  @state.clients.take_output(@connections[name]).text
}

fn Harbor.ask(edit self, name: Str, lines: Str) -> Text {
  @send(name, lines)
  @receive(name)
}

// Ann buries for red, and bob is her partner.
fn red_ashore() -> Harbor {
  var harbor = Harbor()
  for name in ["ann", "bob"] { harbor.send(name, "join {name} red\nready") }
  harbor
}

test "a chest is buried up to the deadline and not from then on, though the clock isn't checked" {
  var harbor = red_ashore()
  harbor.send("ann", red_note)
  elapsed = each(5m - 1ms, 5m, 5m + 999ms)
  harbor.now += elapsed
  reply = harbor.ask("ann", "bury j9")
  expect reply.contains("Your chest lies on J9") == (elapsed < 5m)
  expect reply.contains("Team red buried nothing") == (elapsed >= 5m)
}

test "a dig counts up to the deadline and not from then on, though the clock isn't checked" {
  var harbor = red_ashore()
  harbor.send("ann", red_burial)
  elapsed = each(3m - 1ms, 3m, 3m + 999ms)
  harbor.now += elapsed
  reply = harbor.ask("bob", "dig j9\npass")
  expect reply.contains("Found by red (+60).") == (elapsed < 3m)
  expect reply.contains("Nobody found it.") == (elapsed >= 3m)
}

const visitors = 6

// Returns one client's next lines. A burier tries every square, so some chests do get buried.
fn random_lines(edit rng: random.Rng, keys: [Text]) -> List<Text> {
  square = all_squares[rng.below(all_squares.size)]
  team = "team{rng.below(3)}"
  match rng.below(12) {
    0..=2 => ["join player{rng.below(9)} {team}"]
    3..=5 => ["ready"]
    6 | 7 => ["write 1 pace south of the arch"] + all_squares.map(spot => "bury {spot}")
    8 => ["look", "who", "read {team}", "ideas {square}", "try inland", "erase 1"]
    9 => ["dig {square}"]
    10 => [if rng.chance(0.7) { "pass" } else { "quit" }]
    else => [rng.choice(keys) else "rejoin nothing"]
  }
}

test "whatever players do, the game moves on, and is empty again once they've left" {
  var rng = random.new(each(0..8))
  settings = Settings { rounds: 2, bury_time: 5m, dig_time: 3m }
  var state = State { clients: Clients(), game: Game(settings, rng.below(1000)) }
  var tx = Tx.for_test(), now = Clock.monotonic(), keys = List<Text>(), chests_reported = 0
  var connections = List.filled_by(visitors, _ => state.connect(edit tx))

  for _ in 0..400 {
    index = rng.below(visitors)
    client = connections[index]
    for line in random_lines(edit rng, keys) { state.handle_line(edit tx, client, line, now) }

    output = state.clients.take_output(client)
    for line in output.text.lines() {
      if line.starts_with("  rejoin ") { keys.push(line) }
    }

    chests_reported += output.text.count("'s chest lies on")
    if output.is_last or rng.chance(0.03) {
      state.disconnect(edit tx, client, now)
      connections[index] = state.connect(edit tx)
    }

    now += 1s * rng.below(30)
    state.advance(edit tx, now)
  }

  expect chests_reported > 0
  for client in connections { state.disconnect(edit tx, client, now) }
  state.advance(edit tx, now + 1m)
  expect state.game.round is none and state.game.round_number == 0
  expect state.game.roster.players.is_empty()
}

// The key that a player was told on joining.
fn key_in(text: Str) -> Text {
  line = text.lines().first_where(line => line.starts_with("  rejoin ")) else panic("no key")
  line.trim_prefix("  rejoin ")
}

test "keys are 32 hex digits, none of which is the same for everyone" {
  var harbor = Harbor()
  keys = List.filled_by(12, index => key_in(harbor.ask("p{index}", "join p{index} t{index / 2}")))
  expect Set.of(keys).size == 12
  expect keys.all(key => codec.from_hex(key)?.size == 16)
  for place in 0..32 { expect Set.of(keys.map(key => key[place])).size > 2 }
}

test "neither a player's name nor most of their key takes their seat" {
  var harbor = red_ashore()
  key = key_in(harbor.receive("ann"))
  slip = if key[0] == '0' { "1" } else { "0" }
  guess = each("ann", "red", key[..31], key[1..], "{key}0", "{slip}{key[1..]}")
  expect harbor.ask("eve", "rejoin {guess}").ends_with("\nNo seat has that key.\n")
  expect harbor.receive("ann") == ""
  expect harbor.ask("phone", "rejoin {key}").contains("You bury.")
}

test "a connection that has lost its seat can't act for it" {
  var harbor = red_ashore()
  harbor.send("phone", "rejoin {key_in(harbor.receive("ann"))}")
  harbor.send("ann", "{red_burial}pass\nquit")
  expect harbor.receive("ann") == "You've rejoined from somewhere else.\n"
  expect harbor.ask("phone", red_burial).contains("Your chest lies on J9")
}
