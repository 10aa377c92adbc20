// The keys that take seats back.
import codec
import /src/helpers { key_in, three_line_burial }
import /src/state { Harbor }
import ./setups { ann_burying }

test "keys are 32 hex digits, none of which is the same for everyone" {
  var harbor = Harbor()
  keys = List.filled_by(12, index => key_in(harbor.ask("p{index}", "join p{index} t{index / 2}")))
  expect Set.of(keys).size == 12
  expect keys.all(key => codec.from_hex(key)?.size == 16)
  for place in 0..32 { expect Set.of(keys.map(key => key[place])).size > 2 }
}

test "neither a player's name nor most of their key takes their seat" {
  var harbor = ann_burying()
  key = key_in(harbor.receive("ann"))
  slip = if key[0] == '0' { "1" } else { "0" }
  guess = each("ann", "red", key[..31], key[1..], "{key}0", "{slip}{key[1..]}")
  expect harbor.ask("eve", "rejoin {guess}").ends_with("\nNo seat has that key.\n")
  expect harbor.receive("ann") == ""
  expect harbor.ask("phone", "rejoin {key}").contains("You bury.")
}

test "a connection that has lost its seat can't act for it" {
  var harbor = ann_burying()
  harbor.send("phone", "rejoin {key_in(harbor.receive("ann"))}")
  harbor.send("ann", "{three_line_burial}pass\nquit")
  expect harbor.receive("ann") == "You've rejoined from somewhere else.\n"
  expect harbor.ask("phone", three_line_burial).contains("Your chest lies on J9")
}
