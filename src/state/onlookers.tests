// What a seated person can see and do while their team isn't in the round.
import /src/chart
import /src/helpers { at, key_in, one_line_burial, squares, three_line_burial, three_line_note }
import /src/square { Square, all_squares }
import /src/state { Harbor }
import ./replies { no_seat, not_in_round, reckoning_in }
import ./setups { blue_has_passed, players, red_pair_seated }

const under_way = "A round is under way. If your team has two players, it will be in the next.\n"
const players_moves: List<Text> = ["write inland", "erase 1", "bury J9", "pass", "dig J9", "done"]

// Eve has joined green during the digging.
fn eve_looking_on() -> Harbor {
  var harbor = blue_has_passed()
  harbor.send("ann", one_line_burial)
  harbor.send("eve", "join eve green")
  harbor.clear_output()
  harbor
}

// What an onlooker should see once ann has buried by `one_line_burial`, with the map that di has.
fn onlookers_view(edit harbor: Harbor, time_left: Str = "3:00") -> Text {
  _ = harbor.receive("di")
  map = harbor.ask("di", "look").lines()[1..14].join("\n")
  expect map.contains("\n 9 ~ ~ ~ ~ ~ ~ . . . P . . . R . ~\n")
  """
    {under_way}{chart.legend}
    {map}
    Torn from team red's note: 6 paces south of the statue (1 square)
    Team blue buried nothing.
    {time_left} left. Waiting for bob, cy, di.

    """
}

// The squares that have a star on the map that begins `reply`.
fn starred_in(reply: Str) -> List<Square> {
  rows = reply.lines()[1..13]
  all_squares.filter(square => rows[square.row].get(4 + 2 * square.column) == '*')
}

test "an onlooker is shown the later map and a line for each team, on joining and on `look`" {
  var harbor = blue_has_passed()
  harbor.send("ann", one_line_burial)
  greeting = harbor.ask("eve", "join eve green")
  expect greeting.cut_text("  rejoin {key_in(greeting)}\n").1 == onlookers_view(edit harbor)

  harbor.wait(10s)
  expect harbor.ask("eve", "look") == onlookers_view(edit harbor, "2:50")
  expect harbor.ask("fay", "join fay green").ends_with(onlookers_view(edit harbor, "2:50"))
}

test "an onlooker in either role sees no map until the news that the island is back" {
  var harbor = red_pair_seated()
  harbor.join_each(["cy", "di"], "blue")
  harbor.send("eve", "join eve green")
  harbor.send_each(players + ["eve"], "ready")
  waiting = "{under_way}5:00 left. Waiting for ann, cy.\n"
  expect harbor.receive("eve").ends_with("the island surfaces ===\n{waiting}")
  greeting = harbor.ask("fay", "join fay green")
  expect greeting.ends_with("{key_in(greeting)}\n{waiting}")

  harbor.clear_output()
  onlooker = each("eve", "fay")
  expect harbor.ask(onlooker, "look") == waiting
  for line in ["read red", "try inland", "ideas J9", "ideas A1"] {
    expect harbor.ask(onlooker, line) == "Only buriers see the island before it sinks.\n"
  }

  harbor.send("cy", "pass")
  harbor.send("ann", one_line_burial)
  expect harbor.receive(onlooker)
    .ends_with("it comes back changed ===\n{onlookers_view(edit harbor)}")
}

test "an onlooker who is cut off needs their key to see the round again" {
  var harbor = blue_has_passed()
  harbor.send("ann", one_line_burial)
  key = key_in(harbor.ask("eve", "join eve green"))
  harbor.hang_up("eve")
  _ = harbor.ask("eve", "")
  for line in ["look", "read red", "try inland"] { expect harbor.ask("eve", line) == no_seat }
  expect harbor.ask("eve", "rejoin {key}") == "Welcome back.\n{onlookers_view(edit harbor)}"
}

test "an onlooker who hires a teammate still only looks on, and plays the next round" {
  var harbor = eve_looking_on()
  _ = harbor.ask("eve", "hire polly green")
  expect harbor.ask("eve", "look") == onlookers_view(edit harbor)
  expect harbor.ask("eve", "dig J9") == not_in_round

  harbor.send_each(["bob", "cy", "di"], "done")
  told = reckoning_in(harbor.receive("eve")) else panic("the round didn't end")
  expect not told.contains("green")

  harbor.send_each(players + ["eve"], "ready")
  news = harbor.receive("eve")
  expect news.contains("=== Round 2 of 4") and news.contains("You bury.")
}

test "an onlooker reads the torn line, and holds no other note" {
  var harbor = eve_looking_on()
  reading = harbor.ask("eve", "read red")
  expect starred_in(reading) == [at("J9")]
  expect reading.ends_with("\n* 6 paces south of the statue (1 square)\n")

  team = each("blue", "green")
  expect harbor.ask("eve", "read {team}") == "You hold no note from team {team}.\n"
}

test "an onlooker tries phrases and asks for ideas, and nobody else is sent anything" {
  var harbor = eve_looking_on()
  ideas = harbor.ask("di", "ideas J9")
  marked = harbor.ask("eve", "try beside the tower")
  expect starred_in(marked) == squares("K4 L4 K5 M5 K6 L6 M6 B7 C7 D7 D8")
  expect marked.ends_with("\n* beside the tower (11 squares)\n")
  expect harbor.ask("eve", "ideas A1") == "A1 is in the sea.\n"
  expect harbor.ask("eve", "ideas J9") == ideas and ideas.starts_with("J9 is:\n")

  harbor.send("eve", "look\nread red")
  for name in players { expect harbor.receive(name) == "" }
}

test "an onlooker makes no move and isn't awaited, and nobody asks questions between rounds" {
  var harbor = blue_has_passed()
  _ = harbor.ask("eve", "join eve green")
  for line in players_moves { expect harbor.ask("eve", line) == not_in_round }

  harbor = eve_looking_on()
  for line in players_moves { expect harbor.ask("eve", line) == not_in_round }
  harbor.send_each(["bob", "cy", "di"], "done")
  expect harbor.receive("eve").contains("""
    Nobody found it.

    --- Team blue buried nothing ---

    --- The digs ---
    ann (red): none
    bob (red): none
    cy (blue): none
    di (blue): none

    The scores so far:
    """)

  harbor.clear_output()
  for line in ["read red", "try inland", "ideas J9"] {
    for name in ["eve", "di"] { expect harbor.ask(name, line) == not_in_round }
  }
}

test "an onlooker holds the same line of a longer note as a rival" {
  roll = each(0..3)
  var harbor = blue_has_passed()
  Random.below.answer_next(roll)
  harbor.send("ann", three_line_burial)
  _ = harbor.ask("eve", "join eve green")
  _ = harbor.receive("di")

  torn = three_line_note.lines()[roll].trim_prefix("write ")
  views = ["eve", "di"].map(name => harbor.ask(name, "look"))
  lines = views.map(view => view.lines().filter(line => line.starts_with("Torn")).join("\n"))
  expect lines[0] == lines[1] and lines[0].starts_with("Torn from team red's note: {torn} (")
  expect harbor.ask("eve", "read red") == harbor.ask("di", "read red")
}
