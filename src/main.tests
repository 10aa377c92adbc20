// These tests run the real main on a simulated network and clock.
import tasks
import server/scenarios { checkpoint, close, send_sigterm, wait, write_bytes }

fn with_server(scenario: fn()) {
  scenarios.run(
    main,
    settings: ["--listen", "127.0.0.1:8090", "--seed", "1", "--rounds", "2"],
    scenario,
  )
}

// Sends text on the named connection, which stays open, and returns what arrives within a second.
fn send(connection: Str, text: Str) -> Text {
  write_bytes(connection, text, 1s).bytes().utf8_lossy()
}

fn receive(connection: Str) -> Text { send(connection, "") }

test "a typo is forgiven, and quit closes the connection" with scenarios {
  with_server(() => {
    expect receive("ann").starts_with("DIRECTIONS FOR A CENTURY HENCE\n")
    expect send("ann", "\r\nhlep\r\n") == "That isn't a command. Type `help` for the list.\n"
    expect send("ann", "help\n").starts_with("Commands:\n")

    reply = write_bytes("ann", "quit\nhelp\n", 1s)
    expect reply.bytes() == "Fair winds.\n"
    expect reply.is_closed()
  })
}

test "a line that's too long closes the connection" with scenarios {
  with_server(() => {
    _ = receive("ann")
    reply = write_bytes("ann", "x".repeat(300) + "\n", 1s)
    expect reply.bytes() == "That line is too long.\n"
    expect reply.is_closed()
  })
}

// Joins on a connection named after the player, and returns the line that rejoins.
fn join(name: Str, team: Str) -> Text {
  reply = send(name, "join {name} {team}\n")
  line = reply.lines().first_where(line => line.starts_with("  rejoin ")) else panic("no key")
  "{line}\n"
}

test "of the players who join a team at once, two get seats" with scenarios {
  with_server(() => {
    replies = simulate(only: [], () => tasks.map_index(4, i => send("p{i}", "join p{i} red\n")))
    expect replies.count(reply => reply.contains("Welcome to team red")) == 2
    expect replies.count(reply => reply.contains("That team has two players already.")) == 2
  })
}

test "a key takes a seat back, and a wrong one closes the connection" with scenarios {
  with_server(() => {
    rejoin = join("ann", "red")
    _ = join("bob", "red")
    close("ann")
    expect receive("bob") == "* ann (red) lost their connection.\n"
    expect send("bob", "who\n") == "  red: 0 doubloons (ann [away] and bob)\n"
    expect write_bytes("eve", "rejoin 1234\n", 1s).is_closed()

    expect send("phone", rejoin).contains("Welcome back.")
    expect receive("bob") == "* ann (red) is back.\n"

    expect send("laptop", rejoin).contains("Welcome back.")
    expect write_bytes("phone", "", 1s).is_closed()
    expect send("bob", "who\n") == "* ann (red) is back.\n  red: 0 doubloons (ann and bob)\n"
  })
}

const everyone: List<Text> = ["ann", "bob", "cat", "dan"]

// Starts a round in which ann buries for red and cat for blue, and returns what each player saw.
fn start_round() -> List<Text> {
  for index, name in everyone {
    _ = join(name, if index < 2 { "red" } else { "blue" })
  }

  tasks.map(everyone, name => send(name, "ready\n") + receive(name))
}

test "a round begins when everyone is ready, and only buriers see the island" with scenarios {
  with_server(() => {
    seen = start_round()
    expect seen.all(text => text.contains("=== Round 1 of 2: the island surfaces ==="))
    expect seen.map(text => text.contains("~ ~")) == [true, false, true, false]
    expect not send("bob", "look\n").contains("~ ~")

    expect send("eve", "look\n").ends_with("First type `join NAME TEAM`.\n")
    expect send("eve", "join eve gold\n").contains("A round is under way.")
    expect send("eve", "pass\n") == "You aren't in a round. Type `look`.\n"
    expect send("eve", "ready\n") == "A round is under way already.\n"
  })
}

test "the island sinks on time, though a burier never answers" with scenarios {
  with_server(() => {
    _ = start_round()
    _ = send("ann", "pass\n")
    wait(280s)
    expect receive("bob") == "* ann (red) is done.\n* 0:30 left. Waiting for cat.\n"
    wait(20s)
    expect receive("bob").contains("--- Team blue buried nothing ---")
  })
}

test "a shutdown doesn't wait for an idle client" with scenarios {
  with_server(() => {
    _ = send("ann", "help\n")
    since = checkpoint()
    send_sigterm()
    expect since.exit_codes() == [0]
    elapsed_ms = checkpoint().at - since.at
    expect elapsed_ms < 1000
  })
}
