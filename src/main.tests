// These tests run the real main on a simulated network and clock.
import tasks
import server/scenarios { checkpoint, close, send_sigterm, wait, write_bytes }
import ./helpers { four_line_burial, key_in, one_line_burial, three_line_burial, three_line_note }

fn with_server(scenario: fn()) {
  scenarios.run(
    main,
    settings: ["--listen", "127.0.0.1:8090", "--seed", "1", "--rounds", "2"],
    scenario,
  )
}

// Sends text on the named connection, which stays open, and returns what arrives within a second.
fn send(connection: Str, text: Str) -> Text {
  write_bytes(connection, text, 1s).bytes().utf8_lossy()
}

fn receive(connection: Str) -> Text { send(connection, "") }

// Sends each connection's text at the same time, and returns what each is sent.
fn race(texts: [(Text, Text)]) -> List<Text> {
  simulate(only: [], () => tasks.map(texts, ((name, text)) => send(name, text) + receive(name)))
}

// Joins on a connection named after the player, and returns the line that rejoins.
fn join(name: Str, team: Str) -> Text { "rejoin {key_in(send(name, "join {name} {team}\n"))}\n" }

test "README.md's example takes one person to a first reckoning" with scenarios {
  scenarios.run(main, settings: ["--listen", "127.0.0.1:8090", "--seed", "1"], () => {
    seen = send("ann", "join ann red\nhire polly red\nready\n{three_line_note}bury J9\n")
    expect seen.count(" (torn off)") == 1
    expect seen.replace(" (torn off)", "").contains("""
      "west of the palm": NO LONGER TRUE
          covered 15 squares then, and 11 now
          a look-alike palm appeared on J9
          the palm on N9 toppled into a ruin
          a look-alike palm appeared on J10
          lost J9 K9 L9 M9
      """)
    expect send("ann", "ready\n").contains("Your teammate's note:")
  })
}

test "a typo is forgiven, and quit closes the connection" with scenarios {
  with_server(() => {
    expect receive("ann").starts_with("DIRECTIONS FOR A CENTURY HENCE\n")
    expect send("ann", "\r\nhlep\r\n") == "That isn't a command. Type `help` for the list.\n"
    expect send("ann", "help\n").starts_with("Commands:\n")

    reply = write_bytes("ann", "quit\nhelp\n", 1s)
    expect reply.bytes() == "Fair winds.\n"
    expect reply.is_closed()
  })
}

test "a line that's too long closes the connection" with scenarios {
  with_server(() => {
    _ = receive("ann")
    expect send("ann", "who".pad_end(256) + "\n") == "Nobody has joined yet.\n"
    reply = write_bytes("ann", "x".repeat(each(257, 300)) + "\n", 1s)
    expect reply.bytes() == "That line is too long.\n"
    expect reply.is_closed()
  })
}

test "a connection may be silent for an hour longer than a round can last" with scenarios {
  with_server(() => {
    for name in ["ann", "bob"] { _ = send(name, "who\n") }
    wait(67m)
    expect send("ann", "who\n") == "Nobody has joined yet.\n"
    wait(2m)
    reply = write_bytes("bob", "", 1s)
    expect reply.bytes() == "You were silent for too long.\n" and reply.is_closed()
  })
}

test "of the players who join a team at once, two get seats" with scenarios {
  with_server(() => {
    replies = race(List.filled_by(4, i => ("p{i}", "join p{i} red\n")))
    expect replies.count(reply => reply.contains("Welcome to team red")) == 2
    expect replies.count(reply => reply.contains("That team has two players already.")) == 2
  })
}

test "hirings, a join and dismissals that race for a seat each take effect once" with scenarios {
  with_server(() => {
    for index in 0..3 { _ = join("p{index}", "t{index}") }
    lines = ["hire h0 t0\n", "hire h1 t0\n", "hire h2 t0\n", "join p3 t0\n"]
    replies = race(List.filled_by(4, i => ("p{i}", lines[i])))
    expect replies.count(reply => reply.contains("That team has two players already.")) == 3

    _ = send("p1", "hire polly t1\n")
    dismissals = race(List.filled_by(3, i => ("p{i}", "dismiss polly\n")))
    expect dismissals.count(reply => reply.contains("No hired hand has that name.")) == 2
    expect dismissals.all(reply => reply.count(" dismissed polly.") == 1)
  })
}

test "a key takes a seat back, and a wrong one closes the connection" with scenarios {
  with_server(() => {
    rejoin = join("ann", "red")
    _ = join("bob", "red")
    close("ann")
    expect receive("bob") == "* ann (red) lost their connection.\n"
    expect send("bob", "who\n") == "  red: 0 doubloons (ann [away] and bob)\n"
    expect write_bytes("eve", "rejoin 1234\n", 1s).is_closed()

    expect send("phone", rejoin).contains("Welcome back.")
    expect receive("bob") == "* ann (red) is back.\n"

    expect send("laptop", rejoin).contains("Welcome back.")
    expect write_bytes("phone", "", 1s).is_closed()
    expect send("bob", "who\n") == "* ann (red) is back.\n  red: 0 doubloons (ann and bob)\n"
  })
}

test "a rejoin that races two joins gets its kept seat, and the other kept seat is freed"
    with scenarios {
  with_server(() => {
    rejoin = join("ann", "red")
    _ = join("bob", "red")
    for name in ["ann", "bob"] { close(name) }
    wait(29m)
    replies = race([("ann", rejoin), ("eve", "join eve red\n"), ("fay", "join bob red\n")])
    expect replies[0].contains("Welcome back.\n  red: 0 doubloons (ann and bob [away])\n")
    expect replies[1].ends_with("That team has two players already.\n")
    expect replies[2].contains("That name is taken.")

    wait(1m)
    expect send("eve", "join eve red\n").contains("  red: 0 doubloons (ann and eve)\n")
  })
}

const everyone: List<Text> = ["ann", "bob", "cy", "di"]

// Starts a round in which ann buries for red and cy for blue, and returns what each player saw.
fn start_round() -> List<Text> {
  for index, name in everyone {
    _ = join(name, if index < 2 { "red" } else { "blue" })
  }

  tasks.map(everyone, name => send(name, "ready\n") + receive(name))
}

test "a round begins when everyone is ready, and only buriers see the island" with scenarios {
  with_server(() => {
    seen = start_round()
    expect seen.all(text => text.contains("=== Round 1 of 2: the island surfaces ==="))
    expect seen.map(text => text.contains("~ ~")) == [true, false, true, false]
    expect not send("bob", "look\n").contains("~ ~")

    expect send("eve", "look\n").ends_with("First type `join NAME TEAM`.\n")
    expect send("eve", "join eve gold\n").contains("A round is under way.")
    expect send("eve", "pass\n") == "You aren't in a round. Type `look`.\n"
    expect send("eve", "ready\n") == "A round is under way already.\n"
  })
}

test "without a seed, a server that starts again has another island" with scenarios {
  scenarios.run(main, settings: ["--listen", "127.0.0.1:8090"], () => {
    first = first_map()
    scenarios.kill()
    for name in everyone { close(name) }
    scenarios.start(["--listen", "127.0.0.1:8090"])
    expect first_map() != first
  })
}

fn first_map() -> List<Text> { map_in(start_round()[0]) }

fn map_in(text: Str) -> List<Text> {
  text.lines().filter(line => line.contains("~ ~")).map(line => "{line}")
}

test "without a seed, the number that made one map doesn't give away the next" with scenarios {
  scenarios.run(main, settings: ["--listen", "127.0.0.1:8090"], () => {
    (one, one_later) = maps_after_drawing(1)
    (other, other_later) = maps_after_drawing(1)
    expect one == other
    expect one_later != other_later
  })
}

// Restarts the server with `number` as its first random number, and returns a round's two maps.
fn maps_after_drawing(number: Int) -> (List<Text>, List<Text>) {
  scenarios.kill()
  Random.below.answer_next(number)
  scenarios.start(["--listen", "127.0.0.1:8090"])
  old_map = first_map()
  _ = send("ann", three_line_burial)
  later_map = map_in(send("cy", "pass\n"))
  for name in everyone { close(name) }
  (old_map, later_map)
}

test "the island sinks on time, though a burier never answers" with scenarios {
  with_server(() => {
    _ = start_round()
    _ = send("ann", "pass\n")
    wait(280s)
    expect receive("bob") == "* ann (red) is done.\n* 0:30 left. Waiting for cy.\n"
    wait(20s)
    expect receive("bob").contains("--- Team blue buried nothing ---")
  })
}

test "the options set the number of rounds and the time for each stage" with scenarios {
  (options, rounds, bury_time, dig_time) =
    each(("", 4, "5:00", "3:00"), ("--rounds 7 --bury-time 90s --dig-time 45s", 7, "1:30", "0:45"))
  arguments = "--listen 127.0.0.1:8090 --seed 1 {options}"
  scenarios.run(main, settings: arguments.words().list(), () => {
    for name in ["ann", "bob"] { _ = join(name, "red") }
    _ = send("bob", "ready\n")
    surfacing = send("ann", "ready\n")
    expect surfacing.contains("=== Round 1 of {rounds}:")
    expect surfacing.ends_with("\n{bury_time} left. Waiting for ann.\n")
    expect send("ann", three_line_burial).ends_with("\n{dig_time} left. Waiting for bob.\n")
  })
}

test "a chest can't be buried between a deadline and the next check of the clock" with scenarios {
  scenarios.run(
    main,
    settings: ["--listen", "127.0.0.1:8090", "--seed", "1", "--bury-time", "1500ms"],
    () => {
      for name in ["ann", "bob"] { _ = join(name, "red") }
      _ = send("bob", "ready\n")
      wait(200ms * each(0..5))  // Start the stage at each point between two checks.
      _ = send("ann", "ready\n{three_line_note}")
      wait(1500ms)
      reply = send("ann", "bury j9\n")
      expect reply.contains("Team red buried nothing") and not reply.contains("Your chest lies")
    },
  )
}

test "players bury and dig at the same time, and every dig counts" with scenarios {
  with_server(() => {
    _ = start_round()
    digs = ["dig h6\ndone\n", "dig a1\ndig j9\n", "dig h6\ndig j9\n", "dig g6\ndone\n"]
    _ = race([("ann", three_line_burial), ("cy", four_line_burial)])
    seen = race(List.filled_by(4, index => (everyone[index], digs[index])))
    for text in seen {
      expect text.count("=== The reckoning ===") == 1
      expect text.contains("Found by red (+30), blue (+30).")
      expect text.contains("  red: 90 doubloons (ann and bob)\n  blue: 30 doubloons (cy and di)")
    }
  })
}

test "a request that races the last dig is answered from just before or after it" with scenarios {
  with_server(() => {
    _ = start_round()
    _ = send("ann", three_line_burial)
    _ = send("cy", "pass\n")
    for name in ["cy", "di"] { _ = send(name, "done\n") }
    lines = ["reckoning\n", "dig j9\ndone\nreckoning\n", "reckoning\n", "reckoning\n"]
    seen = race(List.filled_by(4, index => (everyone[index], lines[index])))

    told = send("ann", "reckoning\n")
    for text in seen {
      (before, after) = text.cut_text("\n{told}\nThe scores so far:\n")
      expect after is some(rest) and before.contains("no reckoning yet") != rest.ends_with(told)
    }
  })
}

test "an onlooker whose questions race the burying and the digs disturbs nobody" with scenarios {
  with_server(() => {
    _ = start_round()
    _ = join("eve", "gold")
    _ = send("cy", "pass\n")
    for name in everyone { _ = receive(name) }

    prying = "look\nread red\ntry inland\nideas j9\npass\ndig j9\ndone\n"
    burying = race([("ann", three_line_burial), ("eve", prying)])
    expect not burying[1].cut_text("=== The island sinks.").0.contains("~")
    expect burying[1].count("You aren't in a round.") == 3

    digging = race([("bob", "dig j9\ndone\n"), ("cy", "done\n"), ("di", "done\n"), ("eve", prying)])
    expect digging.all(text => text.count("Found by red (+60).") == 1)
    expect digging[..3].all(text => not text.contains("* eve") and not text.contains("* inland"))
  })
}

test "a partner who was cut off gets the note on rejoining" with scenarios {
  with_server(() => {
    _ = join("ann", "red")
    rejoin = join("bob", "red")
    _ = send("bob", "ready\n")
    _ = send("ann", "ready\n")
    close("bob")
    _ = send("ann", three_line_burial)

    expect send("eve", "join eve red\n").ends_with("That team has two players already.\n")
    expect send("bob", rejoin).contains("3. 4 paces from the tower")
    expect send("bob", "dig j9\ndone\n").contains("Found by red (+60).")
  })
}

test "a player who is cut off after the last dig can ask how the voyage ended" with scenarios {
  arguments = ["--listen", "127.0.0.1:8090", "--seed", "1", "--rounds", "1"]
  scenarios.run(main, settings: arguments, () => {
    _ = join("ann", "red")
    rejoin = join("bob", "red")
    for name in ["ann", "bob"] { _ = send(name, "ready\n") }
    _ = join("eve", "blue")
    _ = send("ann", one_line_burial)
    _ = send("bob", "dig A1\ndig A2\n")
    close("bob")

    (told, scores) = receive("ann").trim_prefix("* bob (red) is done.\n\n").cut_text("  red: 0 ")
    expect told.starts_with("=== The reckoning ===\n")
    digs = "--- The digs ---\nann (red): none\nbob (red): A1 A2"
    expect told.ends_with("\nNobody found it.\n\n{digs}\n\nThe voyage is over. Team red wins!\n")
    expect scores is some(rest) and rest.contains("  blue: 0 ") and not rest.contains("reckoning")

    expect send("bob", rejoin)
      .contains("\nType `reckoning` for the last round's report.\nType `ready` for a new voyage.\n")
    expect receive("ann") == "* bob (red) is back.\n"
    expect send("bob", "reckoning\n") == told
    expect receive("ann") == ""
  })
}

test "the losers aren't called winners once the winners have left" with scenarios {
  with_server(() => {
    _ = start_round()
    _ = send("ann", three_line_burial)
    _ = send("cy", "pass\n")
    for name in ["cy", "di"] { _ = send(name, "done\n") }
    _ = send("bob", "dig j9\ndone\n")

    for name in everyone { _ = send(name, "ready\n") }
    _ = send("bob", "pass\n")
    expect send("di", "pass\n").contains("The voyage is over. Team red wins!")

    for name in ["ann", "bob"] { _ = send(name, "quit\n") }
    expect not send("di", "look\n").contains("wins")
  })
}

test "a web page can't play by posting to the port" with scenarios {
  with_server(() => {
    request = "POST / HTTP/1.1\r\nHost: island\r\n\r\njoin eve red\n"
    expect write_bytes("browser", request, 1s).is_closed()
    expect send("ann", "who\n").ends_with("Nobody has joined yet.\n")
  })
}

test "a shutdown doesn't wait for an idle client" with scenarios {
  with_server(() => {
    _ = send("ann", "help\n")
    since = checkpoint()
    send_sigterm()
    expect since.exit_codes() == [0]
    elapsed_ms = checkpoint().at - since.at
    expect elapsed_ms < 1000
  })
}

test "an idle client is told of a shutdown, and its connection is closed" with scenarios {
  with_server(() => {
    _ = receive("ann")
    send_sigterm()
    reply = write_bytes("ann", "", 1s)
    expect reply.bytes() == "The server is shutting down.\n" and reply.is_closed()
  })
}

test "the server doesn't start with a bad option, and names it" with scenarios {
  (option, value) = each(("--rounds", "0"), ("--bury-time", "500ms"))
  scenarios.run(main, autostart: false, () => {
    ending = scenarios.run_command("--listen 127.0.0.1:8090 {option} {value}")
    expect ending.exit_code == 2 and ending.stdout == ""
    expect ending.stderr.contains(option)
  })
}
