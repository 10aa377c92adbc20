// Moves that arrive just before a deadline, or after it.
import /src/helpers { three_line_burial, three_line_note }
import ./setups { ann_burying, players, red_pair_seated }

test "a chest is buried up to the deadline and not from then on, though the clock isn't checked" {
  var harbor = ann_burying()
  harbor.send("ann", three_line_note)
  elapsed = each(5m - 1ms, 5m, 5m + 999ms)
  harbor.now += elapsed
  reply = harbor.ask("ann", "bury j9")
  expect reply.contains("Your chest lies on J9") == (elapsed < 5m)
  expect reply.contains("Team red buried nothing") == (elapsed >= 5m)
}

test "a dig counts up to the deadline and not from then on, though the clock isn't checked" {
  var harbor = ann_burying()
  harbor.send("ann", three_line_burial)
  elapsed = each(3m - 1ms, 3m, 3m + 999ms)
  harbor.now += elapsed
  reply = harbor.ask("bob", "dig j9\ndone")
  expect reply.contains("Found by red (+60).") == (elapsed < 3m)
  expect reply.contains("Nobody found it.") == (elapsed >= 3m)
}

test "a burier whose pass arrives too late still digs" {
  var harbor = red_pair_seated(rounds: 2)
  harbor.join_each(["cy", "di"], "blue")
  harbor.send("eve", "join eve gold")
  harbor.send_each(players + ["eve"], "ready")
  harbor.send("ann", three_line_burial)
  harbor.now += each(5m - 1ms, 5m, 5m + 10s)
  expect harbor.ask("cy", "pass\ndig j9").ends_with("You dig on J9, and have 1 dig left.\n")
}
