// When a countdown starts, and when it is called off.
import /src/helpers { key_in }
import /src/state { Harbor }
import ./replies { called_off, counting_down }
import ./setups { ann_alone, players, red_has_won, red_pair_seated }

test "a teammate who types nothing holds up the next round for just two minutes" {
  var (harbor, _) = red_has_won()
  expect harbor.ask("ann", "ready") == "You're ready.\n{counting_down}"
  expect harbor.receive("bob") == "* ann (red) is ready.\n{counting_down}"

  harbor.wait(2m - 1ms)
  expect harbor.receive("ann") == ""
  harbor.wait(1ms)
  for name in ["ann", "bob"] {
    news = harbor.receive(name)
    expect news.starts_with("\n=== Round 2 of 4") and news.contains("You bury.") == (name == "bob")
    expect not news.contains("The countdown is off.")
  }
}

test "everyone seated is told when a dismissal calls off the countdown, and the next starts afresh" {
  var harbor = ann_alone("")
  harbor.send("cy", "join cy blue")
  harbor.send("stranger", "who")
  expect harbor.ask("ann", "hire polly red\nready").ends_with(counting_down)
  harbor.wait(30s)
  harbor.clear_output()

  harbor.send("cy", "dismiss polly")
  harbor.wait(1s)
  for name in ["ann", "cy"] {
    expect harbor.receive(name) == "* cy dismissed polly.\n{called_off}"
  }

  expect harbor.receive("stranger") == ""
  expect harbor.ask("ann", "hire polly red") == "* ann hired polly for team red.\n{counting_down}"
}

test "dismissing the hand of the only ready team calls off the countdown" {
  var harbor = red_pair_seated()
  expect harbor.ask("cy", "join cy blue\nhire polly blue\nready")
    .ends_with("* The island surfaces in 2:00, or when everyone is ready.\n")
  expect harbor.ask("ann", "look").ends_with("\n2:00 left. Waiting for ann, bob.\n")
  expect harbor.ask("ann", "dismiss polly\nlook").ends_with("\nWaiting for ann, bob.\n")
}

test "a countdown goes on until the last ready player has lost their teammate" {
  var harbor = red_pair_seated()
  harbor.join_each(["cy", "di"], "blue")
  harbor.send_each(["ann", "cy"], "ready")
  for name in players {
    expect harbor.receive(name).count("The island surfaces in") == 1
  }

  harbor.send("bob", "quit")
  for name in ["ann", "cy"] { expect harbor.receive(name) == "* bob (red) has left.\n" }
  harbor.send("di", "quit")
  for name in ["ann", "cy"] {
    expect harbor.receive(name) == "* di (blue) has left.\n{called_off}"
  }
}

test "a countdown is called off when a lost connection's seat is freed, and not before" {
  var (harbor, _) = red_has_won()
  harbor.send(each("ann", "bob"), "ready")
  harbor.send("eve", "join eve green")
  harbor.hang_up("bob")
  harbor.clear_output()
  harbor.wait(1m - 1ms)
  expect harbor.receive("ann") == ""
  harbor.wait(1ms)
  harbor.wait(2m)
  for name in ["ann", "eve"] { expect harbor.receive(name) == called_off }
}

test "a countdown that was called off starts afresh for the next team that's ready" {
  var harbor = red_pair_seated()
  for (name, team) in [("cy", "blue"), ("di", "blue"), ("eve", "green")] {
    harbor.send(name, "join {name} {team}")
  }

  harbor.send_each(["ann", "bob"], "ready")
  expect harbor.receive("eve").ends_with("{counting_down}* bob (red) is ready.\n")
  harbor.send("bob", "quit")
  expect harbor.ask("eve", "look").ends_with("for round 1 of 4.\nWaiting for cy, di, eve.\n")

  harbor.wait(3m)
  harbor.send("cy", "ready")
  for name in ["ann", "cy", "di", "eve"] { expect harbor.receive(name).ends_with(counting_down) }
  expect harbor.game().round is none
}

test "no countdown runs while nobody is connected, and one starts afresh on a return" {
  var harbor = Harbor()
  key = key_in(harbor.ask("ann", "join ann red\nhire polly red"))
  harbor.send("cy", "join cy blue")
  harbor.send("ann", "ready")
  harbor.wait(110s)
  harbor.hang_up_all()
  harbor.wait(each(0s, 20s, 10m))
  expect harbor.ask("ann", "rejoin {key}").ends_with("1 of 2.\nWaiting for cy.\n{counting_down}")
}
