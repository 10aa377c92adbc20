// Hiring and dismissing hands, and playing beside them.
import /src/helpers { one_line_burial }
import /src/island { Island }
import /src/state { Harbor }
import ./replies { counting_down, no_reckoning, no_seat, purses_in, reckoning_in }
import ./setups { ann_alone, red_pair_seated }

// The squares that the reckoning in `news` lists for a player, such as "polly (red)".
fn holes_in(news: Str, player: Str) -> List<Text> {
  digs = news.cut_text("\n--- The digs ---").1 else panic("no reckoning")
  (digs.cut_text("\n{player}: ").1 else panic("not listed")).cut('\n').0
    .words()
    .map(word => "{word}")
}

test "between rounds, just a person who has no teammate is told how to hire one" {
  var harbor = Harbor()
  expect harbor.ask("ann", "join ann red").contains("\nType `hire NAME red` for a partner.\n")
  expect not harbor.ask("ann", "hire polly red\nlook\nready").contains("`hire")
  expect not harbor.ask("eve", "join eve green").contains("`hire")

  expect not harbor.ask("ann", one_line_burial).contains("`hire")
  expect harbor.receive("eve").contains("\nType `hire NAME green` for a partner.\n")

  harbor.send("bob", "join bob green")
  harbor.hang_up("bob")
  expect not harbor.ask("eve", "look").contains("`hire")
  harbor.wait(1m)
  expect harbor.ask("eve", "look").contains("\nType `hire NAME green` for a partner.\n")
  expect harbor.ask("eve", "help").contains(each("\n  hire NAME TEAM ", "\n  dismiss NAME "))
}

test "one person and a hand play a round in each role" {
  var harbor = ann_alone("")
  expect harbor.ask("ann", "hire polly red") == "* ann hired polly for team red.\n"
  expect harbor.ask("ann", "who") == "  red: 0 doubloons (ann and polly [hired])\n"
  first = harbor.ask("ann", "ready")
  expect first.contains("=== Round 1 of 4") and first.ends_with(" Waiting for ann.\n")

  news = harbor.ask("ann", one_line_burial)
  expect news.contains("Found by red (+60).\n\n--- The digs ---\nann (red): none\npolly (red): J9 ")
  expect holes_in(news, "polly (red)") is ["J9", other] and other != "J9"
  expect not news.contains("* polly")

  harbor.wait(1h)
  expect harbor.receive("ann") == ""
  (surfacing, returning) = harbor.ask("ann", "ready").cut_text("=== The island sinks.")
  expect surfacing.contains("=== Round 2 of 4") and not surfacing.contains("~")
  expect returning is some(view)
    and view.contains("Your teammate's note:")
    and view.contains("\n  4. ")
    and view.contains("You have 2 digs.")
}

test "a team of two hands plays and scores beside a person's" {
  var harbor = ann_alone("hire polly red\nhire flint blue\nhire gunn blue\nready", rounds: 1)
  expect harbor.ask("ann", one_line_burial).count("Torn from team blue's note: ") == 1

  news = harbor.ask("ann", "done")
  expect news.cut_text("--- Team blue").0.ends_with("\nFound by red (+30), blue (+30).\n\n")
  polly = holes_in(news, "polly (red)")
  flint = holes_in(news, "flint (blue)")
  gunn = holes_in(news, "gunn (blue)")
  expect polly is ["J9", _] and flint is ["J9", _] and gunn.size == 2
  expect news.contains("""
    --- The digs ---
    ann (red): none
    polly (red): {polly.join(" ")}
    flint (blue): {flint.join(" ")}
    gunn (blue): {gunn.join(" ")}

    The voyage is over.
    """)
}

test "hands start no countdown and no round without a ready person who has a teammate" {
  var harbor = ann_alone("hire flint blue\nhire gunn blue\nready")
  harbor.wait(1h)
  expect harbor.receive("ann") == ""
  expect harbor.ask("bob", "join bob red")
    .ends_with("for round 1 of 4.\nWaiting for bob.\n{counting_down}")
  expect harbor.receive("ann") == "* bob (red) has joined.\n{counting_down}"

  expect harbor.ask("bob", "dismiss gunn\nready").contains("=== Round 1 of 4")
  expect harbor.game().round?.teams == ["red"]
}

test "a hand is refused a seat as a person would be" {
  var harbor = ann_alone("hire polly red")
  expect harbor.ask("ann", each("hire ann blue", "hire polly blue"))
    .starts_with("That name is taken.")
  full = "That team has two players already.\n"
  expect harbor.ask("ann", "hire flint red") == full
  expect harbor.ask("bob", "join bob red").ends_with(full)
  expect harbor.ask("bob", "join polly blue").starts_with("That name is taken.")
  expect harbor.ask("bob", "hire flint blue") == no_seat

  for index in 0..5 { _ = harbor.ask("ann", "hire hand{index} team{index}") }
  expect harbor.ask("ann", "hire flint blue").starts_with("There's no room for another team.")
  expect harbor.receive("bob") == ""
}

test "a hand keeps its team's score, until no person has a seat" {
  var harbor = ann_alone("hire polly red\nready")
  harbor.send("eve", "join eve green")
  harbor.send("ann", "{one_line_burial}quit")
  expect harbor.ask("eve", "who")
    .contains("  red: 60 doubloons (polly [hired], who needs a partner)\n")

  harbor.send("eve", "quit")
  _ = harbor.ask("cy", "join cy blue")
  expect harbor.ask("cy", "who") == "  blue: 0 doubloons (cy, who needs a partner)\n"
  expect harbor.ask("cy", "reckoning") == no_reckoning
}

test "hands stay while the last person may come back, and then go, even from a round" {
  var harbor = ann_alone("hire polly red\nhire flint blue\nhire gunn blue\n{each("", "ready")}")
  harbor.hang_up("ann")
  harbor.wait(30m - 1s)
  expect harbor.ask("eve", "who").count("[hired]") == 3
  harbor.wait(1s)
  expect harbor.ask("eve", "who") == "Nobody has joined yet.\n"
}

test "everyone seated hears of a hiring and a dismissal, and only a hand can be dismissed" {
  var harbor = ann_alone("")
  _ = harbor.ask("eve", "join eve green")
  _ = harbor.ask("bob", "who")
  _ = harbor.receive("ann")
  harbor.send("eve", "hire Polly red")
  for name in ["ann", "eve"] {
    expect harbor.receive(name) == "* eve hired polly for team red.\n"
  }

  expect harbor.ask("bob", "dismiss polly") == no_seat
  expect harbor.ask("ann", "dismiss {each("ann", "eve", "nobody", "red", "é")}")
    == "No hired hand has that name.\n"

  harbor.send("ann", "dismiss POLLY")
  for name in ["ann", "eve"] { expect harbor.receive(name) == "* ann dismissed polly.\n" }
  expect harbor.receive("bob") == ""
  expect not harbor.ask("ann", "who").contains("polly")
}

test "hands come and go during a round, but not those who are in it" {
  var harbor = ann_alone("hire polly red\nready")
  expect harbor.ask("ann", "dismiss polly") == "Wait until the round is over.\n"
  harbor.send("ann", "hire flint blue\nhire gunn blue")
  expect harbor.ask("ann", "dismiss gunn\nhire gunn blue")
    .ends_with("* ann dismissed gunn.\n* ann hired gunn for team blue.\n")

  told = reckoning_in(harbor.ask("ann", one_line_burial)) else panic("the round didn't end")
  expect not told.contains("blue")
  expect told.ends_with(
    "---\nann (red): none\npolly (red): {holes_in(told, "polly (red)").join(" ")}\n"
  )
  expect harbor.ask("ann", "dismiss polly\nreckoning") == "* ann dismissed polly.\n{told}"

  harbor.send("bob", "join bob red\nready")
  harbor.send("ann", "ready")
  expect harbor.receive("bob").contains("You bury.")
  expect harbor.game().round?.teams == ["blue", "red"]
}

test "a team's score and its standing go with its last hand" {
  var harbor = ann_alone("hire polly red\nhire flint blue\nhire gunn blue\nready", rounds: 2)
  _ = harbor.ask("ann", "{one_line_burial}done")
  expect purses_in(harbor.ask("ann", "dismiss flint\nwho"))["blue"] >= 30
  expect purses_in(harbor.ask("ann", "dismiss gunn\nhire gunn blue\nwho"))["blue"] == 0
  expect not harbor.game().roster.contenders.has("blue")
}

test "a person who takes a dismissed hand's name and seat isn't ready" {
  var harbor = ann_alone("hire polly red\ndismiss polly\nready")
  expect harbor.ask("polly", "join polly red").ends_with("\nWaiting for polly.\n{counting_down}")
}

// The two maps of each of three rounds, in which every person lets their time run out.
fn maps_of_three_rounds(take harbor: Harbor) -> List<(Island, Island)> {
  List.filled_by(3, _ => {
    harbor.send_each(["ann", "bob"], "ready")
    for _ in 0..2 { harbor.wait(5m) }
    outcome = (harbor.game().ending else panic("no round has ended")).outcome
    (outcome.old_map, outcome.later_map)
  })
}

test "with a seed, the maps are the same with hands as without" {
  maps = maps_of_three_rounds(red_pair_seated())
  expect maps[0] != maps[1] and maps[1] != maps[2]
  expect maps_of_three_rounds(ann_alone("hire polly red\nhire flint blue\nhire gunn blue")) == maps
}
