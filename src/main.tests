// These tests run the real main on a simulated network and clock.
import tasks
import server/scenarios { checkpoint, close, send_sigterm, write_bytes }

fn with_server(scenario: fn()) {
  scenarios.run(main, settings: ["--listen", "127.0.0.1:8090"], scenario)
}

// Sends text on the named connection, which stays open, and returns what arrives within a second.
fn send(connection: Str, text: Str) -> Text {
  write_bytes(connection, text, 1s).bytes().utf8_lossy()
}

fn receive(connection: Str) -> Text { send(connection, "") }

test "a typo is forgiven, and quit closes the connection" with scenarios {
  with_server(() => {
    expect receive("ann").starts_with("DIRECTIONS FOR A CENTURY HENCE\n")
    expect send("ann", "\r\nhlep\r\n") == "That isn't a command. Type `help` for the list.\n"
    expect send("ann", "help\n").starts_with("Commands:\n")

    reply = write_bytes("ann", "quit\nhelp\n", 1s)
    expect reply.bytes() == "Fair winds.\n"
    expect reply.is_closed()
  })
}

test "a line that's too long closes the connection" with scenarios {
  with_server(() => {
    _ = receive("ann")
    reply = write_bytes("ann", "x".repeat(300) + "\n", 1s)
    expect reply.bytes() == "That line is too long.\n"
    expect reply.is_closed()
  })
}

// Joins on a connection named after the player, and returns the line that rejoins.
fn join(name: Str, team: Str) -> Text {
  reply = send(name, "join {name} {team}\n")
  line = reply.lines().first_where(line => line.starts_with("  rejoin ")) else panic("no key")
  "{line}\n"
}

test "of the players who join a team at once, two get seats" with scenarios {
  with_server(() => {
    replies = simulate(only: [], () => tasks.map_index(4, i => send("p{i}", "join p{i} red\n")))
    expect replies.count(reply => reply.contains("Welcome to team red")) == 2
    expect replies.count(reply => reply.contains("That team has two players already.")) == 2
  })
}

test "a key takes a seat back, and a wrong one closes the connection" with scenarios {
  with_server(() => {
    rejoin = join("ann", "red")
    _ = join("bob", "red")
    close("ann")
    expect receive("bob") == "* ann (red) lost their connection.\n"
    expect send("bob", "who\n") == "  red: 0 doubloons (ann [away] and bob)\n"
    expect write_bytes("eve", "rejoin 1234\n", 1s).is_closed()

    expect send("phone", rejoin).contains("Welcome back.")
    expect receive("bob") == "* ann (red) is back.\n"

    expect send("laptop", rejoin).contains("Welcome back.")
    expect write_bytes("phone", "", 1s).is_closed()
    expect send("bob", "who\n") == "* ann (red) is back.\n  red: 0 doubloons (ann and bob)\n"
  })
}

test "a shutdown doesn't wait for an idle client" with scenarios {
  with_server(() => {
    _ = send("ann", "help\n")
    since = checkpoint()
    send_sigterm()
    expect since.exit_codes() == [0]
    elapsed_ms = checkpoint().at - since.at
    expect elapsed_ms < 1000
  })
}
