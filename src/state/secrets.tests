// A round is played in two worlds that differ in one secret and in everyone's key, and all that
// each connection is sent is compared.
import /src/helpers { at, cove, find_key, later_cove }
import /src/round { Round, Stage }
import /src/state { Harbor }

type Secret = old_map | later_map | red_draft | red_chest | burier_digs | partner_digs | rival_digs

// Ann buries for red and cy for blue. Eve has no partner, and the stranger has no seat.
const teams: List<(Text, Text)> = [
  ("ann", "red"),
  ("bob", "red"),
  ("cy", "blue"),
  ("di", "blue"),
  ("eve", "gold"),
]

const crowd: List<Text> = ["ann", "bob", "cy", "di", "eve", "stranger"]

table who_may_know(secret: Secret, stage: Stage) -> List<Text> {
  :old_map                 | :burying => ["ann", "cy"]
  :later_map               | :digging => ["ann", "bob", "cy", "di", "eve"]
  :red_draft or :red_chest | :burying => ["ann"]
  :red_chest               | :digging => ["ann", "bob"]
  :burier_digs             | :digging => ["ann"]
  :partner_digs            | :digging => ["bob"]
  :rival_digs              | :digging => ["di"]
  _                        | _        => []
}

type World {
  harbor: Harbor,
  changed: Secret?,
  keys: Map<Text, Text> = Map(),
  heard: Map<Text, Text> = Map(),  // by each connection, since the stage began
}

// Adds what each connection has been sent to what it has heard, apart from its own key.
fn World.listen(edit self) {
  for name in crowd {
    var text = @harbor.receive(name)
    if find_key(text) is some(key) { @keys[name] = key }
    if @keys.get(name) is some(key) { text = text.replace(key, "KEY") }
    @heard.get_or_insert(name, "").add(text)
  }
}

// Everyone asks all that they can, and each player is cut off and comes back.
fn World.pry(edit self) {
  for name in crowd {
    @harbor.send(name, "look\nwho\nreckoning\nread red\nread blue\ntry inland\nideas d4")
    @harbor.send(name, "ready\njoin spy red")
    @harbor.send(name, "hire spy red\ndismiss bob\nhire spy gold\nwho\ndismiss spy")
    @listen()
    if @keys.get(name) is some(key) {
      @harbor.hang_up(name)
      @harbor.send(name, "rejoin {key}")
    }
  }

  @listen()
}

// Sends the `other` lines in the world where `secret` is changed.
fn World.act(edit self, name: Str, usual: Str, secret: Secret, other: Str) {
  @harbor.send(name, if @changed == secret { other } else { usual })
  @pry()
}

fn World.begin(changed: Secret?, earlier_rounds: Int) -> World {
  var world = World { harbor: Harbor(if changed == :old_map { 2 } else { 1 }), changed }
  for (name, team) in teams { world.harbor.send(name, "join {name} {team}") }
  for _ in 0..earlier_rounds {
    for name in crowd { world.harbor.send(name, "ready") }
    world.harbor.wait(5m)
    world.listen()
    world.heard.clear()  // The seed may differ, and that round's buriers rightly saw its island.
  }

  for name in crowd { world.harbor.send(name, "ready") }
  world.listen()

  // The round that began is swapped for one on the cove, where the notes are easy to follow.
  var old_map = cove(), later_map = later_cove()
  if changed == :old_map { old_map.landmarks[at("B5")] = :cairn }
  if changed == :later_map { later_map.land.swap_remove(at("D4")) }
  world.harbor.replace_round(Round(["red", "blue"], old_map, later_map))
  world
}

// Red's chest is on D4, or else on E4, and blue's is on D2. The first line of each is torn off.
fn World.bury(edit self) {
  @act(
    "ann",
    "ideas d4\ntry on shore\nwrite inland",
    :red_draft,
    "write on shore\nbury b2\nideas b2",
  )
  @act(
    "ann",
    "erase 1\nwrite west of tower\nwrite north of arch",
    :red_chest,
    "erase 1\nwrite west of tower\nwrite beside tower\nwrite inland",
  )
  Random.below.answer_next(0)
  @act("ann", "bury d4", :red_chest, "bury e4")
  @harbor.send("cy", "write halfway between two palms")
  @harbor.wait(270s)
  @pry()
}

// The usual digs find chests, and the others miss them. Cy lets her time run out.
fn World.dig(edit self) {
  @harbor.send("cy", "bury d2")  // This sinks the island.
  @pry()
  @act("ann", "dig d2", :burier_digs, "dig c3\ndig c3\ntry beside ruin")
  @act("di", "dig d2", :rival_digs, "dig b2")
  @act("bob", "dig d2", :partner_digs, "dig b2")
  @act("di", "dig d4", :rival_digs, "dig a1")
  @act("bob", "dig d4", :partner_digs, "done")
  @harbor.wait(150s)
  @act("ann", "done", :burier_digs, "dig f4")
}

// Says who has heard something different in the two worlds, and starts afresh.
fn compare(edit one: World, edit other: World) -> List<Text> {
  names = crowd.filter(name => one.heard[name] != other.heard[name])
  one.heard.clear()
  other.heard.clear()
  names
}

test "until the reckoning, a secret changes what's sent to just those who may know it" {
  secret = each(Secret.all)
  earlier_rounds = each(0, 2)  // After two there's a reckoning to repeat, and the same buriers.
  var usual = World.begin(none, earlier_rounds), other = World.begin(secret, earlier_rounds)
  usual.bury()
  other.bury()
  expect usual.heard["stranger"] != ""
    and usual.heard["eve"].contains("* 0:30 left. Waiting for cy.")
  expect compare(edit usual, edit other) == who_may_know(secret, :burying)

  usual.dig()
  other.dig()
  expect usual.heard["eve"].contains("* 0:30 left. Waiting for ann, cy.")
  expect compare(edit usual, edit other) == who_may_know(secret, :digging)
}
