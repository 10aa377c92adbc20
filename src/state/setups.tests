// Games that have been played up to some point, for tests in several files to start from.
import /src/helpers { key_in, one_line_burial }
import /src/state { Harbor }

// The people of red and of blue, with each team's first burier first.
pub const players: List<Text> = ["ann", "bob", "cy", "di"]

// Ann and then bob join red, and nobody is ready yet.
pub fn red_pair_seated(rounds: Int = 4) -> Harbor {
  var harbor = Harbor(rounds: rounds)
  harbor.join_each(["ann", "bob"], "red")
  harbor
}

// Ann has joined red, and typed `lines`.
pub fn ann_alone(lines: Str, rounds: Int = 4) -> Harbor {
  var harbor = Harbor(rounds: rounds)
  _ = harbor.ask("ann", "join ann red\n{lines}")
  harbor
}

// Ann buries for red, and bob is her partner.
pub fn ann_burying() -> Harbor {
  var harbor = Harbor()
  for name in ["ann", "bob"] { harbor.send(name, "join {name} red\nready") }
  harbor
}

// Ann is burying for red, and cy has passed for blue.
pub fn blue_has_passed() -> Harbor {
  var harbor = red_pair_seated()
  harbor.join_each(["cy", "di"], "blue")
  harbor.send_each(players, "ready")
  harbor.send("cy", "pass")
  harbor
}

// Red and blue have played the first of two rounds, and di has left cy alone in blue.
pub fn blue_short_handed() -> Harbor {
  var harbor = red_pair_seated(rounds: 2)
  harbor.join_each(["cy", "di"], "blue")
  _ = harbor.pass_round(players)
  harbor.send("di", "quit")
  harbor
}

// Ann and bob have won round 1 for red. Returns their keys too.
pub fn red_has_won() -> (Harbor, List<Text>) {
  var harbor = red_pair_seated()
  keys = ["ann", "bob"].map(name => key_in(harbor.receive(name)))
  harbor.send_each(["ann", "bob"], "ready")
  harbor.send("ann", one_line_burial)
  harbor.send("bob", "dig J9\ndone")
  harbor.clear_output()
  (harbor, keys)
}
