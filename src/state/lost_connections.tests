// How long a seat is held for a player who is cut off.
import /src/helpers { key_in, one_line_burial }
import /src/state { Harbor }
import ./replies { name_taken, offer }
import ./setups { red_has_won }

const no_such_key = "\nNo seat has that key.\n"

// Ann and polly won 60 doubloons, and ann has just been cut off in round 2's digging. Returns her
// key too.
fn ann_cut_off() -> (Harbor, Text) {
  var harbor = Harbor(rounds: 4)
  key = key_in(harbor.ask("ann", "join ann red\nhire polly red\nready\n{one_line_burial}"))
  expect harbor.ask("ann", "ready").contains("You have 2 digs.")
  harbor.hang_up("ann")
  (harbor, key)
}

test "the only person has her voyage back after 29 minutes" {
  var (harbor, key) = ann_cut_off()
  harbor.wait(each(63s, 29m, 30m - 1ms))
  expect harbor.ask("ann", "rejoin {key}").ends_with("""
    Welcome back.
      red: 60 doubloons (ann and polly [hired]){offer} for round 3 of 4.
    Waiting for ann.

    """)
  expect harbor.ask("ann", "reckoning").ends_with("---\npolly (red): none\nann (red): none\n")
}

test "after 30 minutes, the only person's voyage is abandoned" {
  var (harbor, key) = ann_cut_off()
  harbor.wait(1m)
  harbor.wait(each(29m, 30m))
  expect harbor.ask("ann", "rejoin {key}").ends_with(no_such_key)
  expect harbor.ask("eve", "who").ends_with("\nNobody has joined yet.\n")
}

test "a refused join gives a kept seat one last minute, which another doesn't prolong" {
  var (harbor, _) = ann_cut_off()
  harbor.wait(5m)
  expect harbor.ask("new", "join ann red").ends_with(name_taken)
  harbor.wait(30s)
  expect harbor.ask("new", "join ann red") == name_taken
  harbor.wait(32s)
  expect harbor.ask("new", "join ann red").ends_with("""
      red: 0 doubloons (ann, who needs a partner)
    Type `hire NAME red` for a partner.
    Type `ready` for round 1 of 4.
    Waiting for ann.

    """)
}

test "when one player is back, the other's kept seat is awaited for a last minute" {
  var (harbor, keys) = red_has_won()
  for name in ["ann", "bob"] { harbor.hang_up(name) }
  harbor.wait(5m)
  view = harbor.ask("ann", "rejoin {keys[0]}")
  expect view.contains("\n  red: 60 doubloons (ann and bob [away])\n")
  expect view.ends_with("\nWaiting for ann, bob.\n")

  elapsed = each(50s, 62s)
  harbor.wait(elapsed)
  reply = harbor.ask("bob", "rejoin {keys[1]}")
  if elapsed == 50s {
    expect reply.contains("Welcome back.\n  red: 60 doubloons (ann and bob)\n")
  } else {
    expect reply.ends_with(no_such_key)
    expect harbor.ask("ann", "who") == "  red: 60 doubloons (ann, who needs a partner)\n"
  }
}

test "a join that's seated or refused gives a whole last minute, even in the thirtieth" {
  var (harbor, key) = ann_cut_off()
  harbor.wait(29m + 50s)
  harbor.send("eve", each("join eve green", "join eve red", "join polly green"))
  elapsed = each(1m - 1ms, 1m)
  harbor.wait(elapsed)
  expect harbor.ask("ann", "rejoin {key}").contains("Welcome back.") == (elapsed < 1m)
}

test "a join that isn't well formed is a typo, and starts no last minute" {
  var harbor = Harbor()
  key = key_in(harbor.ask("ann", "join ann red\nhire polly red\nready\n{one_line_burial}"))
  harbor.hang_up("ann")
  harbor.wait(65s)
  expect harbor.ask("new", "join Ann! red").ends_with(
    "\nType `join NAME TEAM`. Each is one word of up to 16 letters (a to z) or digits.\n"
  )

  harbor.wait(65s)
  expect harbor.ask("ann", "rejoin {key}")
    .contains("\nWelcome back.\n  red: 60 doubloons (ann and polly [hired])\n")
}

test "a seat that's taken back in its last minute can be kept for 30 minutes again" {
  var (harbor, key) = ann_cut_off()
  harbor.wait(5m)
  harbor.send("eve", "join eve red")
  harbor.send("ann", "rejoin {key}")
  harbor.hang_up("ann")
  harbor.wait(29m)
  expect harbor.ask("ann", "rejoin {key}").contains("  red: 60 doubloons")
}

test "a seat isn't kept for a player who quit, though a teammate's is" {
  var (harbor, keys) = red_has_won()
  harbor.send_each(["ann", "bob"], each("look", "ready"))
  harbor.hang_up("bob")
  harbor.send("ann", "quit")
  harbor.hang_up("ann")
  harbor.wait(5m)
  expect harbor.ask("ann", "rejoin {keys[0]}").ends_with(no_such_key)
  expect harbor.ask("bob", "rejoin {keys[1]}").contains("(bob, who needs a partner)")
}

test "a seat whose last minute ends in a round is held until the round does, and isn't kept again" {
  var (harbor, keys) = red_has_won()
  harbor.send("ann", "ready")
  harbor.hang_up_all()
  harbor.wait(5m)
  expect harbor.ask("bob", "rejoin {keys[1]}\nready").contains("You bury.")
  harbor.wait(2m)
  expect harbor.ask("bob", "who") == "  red: 60 doubloons (ann [away] and bob)\n"

  harbor.hang_up("bob")
  harbor.wait(1m)
  expect harbor.ask("eve", "who").ends_with("(bob [away], who needs a partner)\n")
}
