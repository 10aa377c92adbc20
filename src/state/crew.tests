// Six sailors who play at random, and come and go. Each is a connection, whose seat may have any
// name.
import random
import /src/helpers { find_key }
import /src/square { Square, all_squares }
import /src/state { Harbor }

const sailors: List<Text> = ["s0", "s1", "s2", "s3", "s4", "s5"]

// What a sailor may do next, and how often.
table Whim     | weight: Int {
  join         | 16
  rejoin       | 6
  borrow_key   | 1
  hire         | 5
  dismiss      | 5
  ready        | 12
  all_ready    | 4
  ask          | 2
  bury         | 1
  dig          | 2
  give_up      | 2
  bury_and_dig | 6
  quit         | 6
  hang_up      | 4
  all_hang_up  | 1
  short_wait   | 5
  long_wait    | 22
}

const whims: List<Whim> = Whim.all.flat_map(whim => List.filled(whim.weight, whim))

pub type Crew {
  pub harbor: Harbor,
  pub readonly keys: Map<Text, Text> = Map(),  // the latest that each sailor was given or used
  rng: random.Rng,
}

pub fn Crew.new(seed: Int, rounds: Int = 3) -> Crew {
  Crew { harbor: Harbor(seed, rounds), rng: random.new(seed) }
}

pub fn Crew.any_sailor(edit self) -> Text { sailors[@rng.below(sailors.size)] }

// Takes one step at random, and returns what each sailor who is still connected was sent.
pub fn Crew.stir(edit self) -> Map<Text, Text> {
  sailor = @any_sailor()
  whim = whims[@rng.below(whims.size)]
  @act(sailor, whim)
  @harbor.wait(0s)  // A lost connection is acted on at the next check of the clock.

  var news = Map<Text, Text>()
  for name in @connected() {
    output = @harbor.take_output(name)
    if find_key(output.text) is some(key) { @keys[name] = key }
    if output.is_last { @harbor.hang_up(name) } else { news[name] = output.text }
  }

  news
}

fn Crew.connected(self) -> List<Text> { sailors.filter(name => @harbor.connections.has(name)) }

fn Crew.act(edit self, sailor: Str, whim: Whim) {
  team = "team{@rng.below(if whim is :hire { 4 } else { 3 })}"  // The fourth has only hands.
  hand = if @rng.chance(0.9) { "h{@rng.below(4)}" } else { @any_sailor() }
  square = all_squares[@rng.below(all_squares.size)]
  match whim {
    :join => @harbor.send(sailor, "join s{@rng.below(9)} {team}")
    :rejoin => @harbor.send(sailor, "rejoin {@keys.get(sailor) else "nothing"}")
    :borrow_key => @borrow_key(sailor, team)
    :hire => @harbor.send(sailor, "hire {hand} {team}")
    :dismiss => @harbor.send(sailor, "dismiss {hand}")
    :ready => @harbor.send(sailor, "ready")
    :all_ready => @harbor.send_each(sailors, "ready")
    :ask => @harbor.send(sailor, "look\nwho\nread {team}\nideas {square}\ntry inland\nerase 1")
    :bury => _ = @bury(sailor)
    :dig => @harbor.send(sailor, "dig {square}")
    :give_up => @harbor.send(sailor, "done\npass")
    :bury_and_dig => @bury_and_dig()
    :quit => @harbor.send(sailor, "quit")
    :hang_up => if @harbor.connections.has(sailor) { @harbor.hang_up(sailor) }
    :all_hang_up => for name in @connected() { @harbor.hang_up(name) }
    :short_wait => @harbor.wait(1s * @rng.below(30))
    :long_wait => @harbor.wait(10s * @rng.below(34))
  }
}

// The sailor sends another's key. If that takes a seat, the old connection gets in one last line.
fn Crew.borrow_key(edit self, sailor: Str, team: Str) {
  key = @keys.get(@any_sailor()) else return
  seated = @harbor.seated()
  @harbor.send(sailor, "rejoin {key}")
  if seated.has(sailor) or @harbor.player_at(sailor) is none { return }

  @keys[sailor] = key
  for earlier in seated.filter(name => @harbor.player_at(name) is none) {
    @harbor.send(earlier, "join {earlier} {team}")
    @harbor.hang_up(earlier)
  }
}

// Tries every square, so that some chests do get buried.
fn Crew.bury(edit self, sailor: Str) -> Square? {
  @harbor.send(sailor, "write 1 pace south of the arch")
  all_squares.first_where(square => @harbor.ask(sailor, "bury {square}").contains("is sealed"))
}

// A burier buries a chest and the others pass. Then some or all of the sailors dig on it.
fn Crew.bury_and_dig(edit self) {
  buriers = @connected().filter(name => @is_burying(name))
  square = @bury(@rng.choice(buriers) else return) else return
  @harbor.send_each(sailors, "pass")
  odds = if @rng.chance(0.5) { 0.4 } else { 1.0 }
  diggers = sailors.filter(_ => @rng.chance(odds))
  @harbor.send_each(diggers, "dig {square}")
}

fn Crew.is_burying(self, sailor: Str) -> Bool {
  @harbor.game().round is some(current)
    and current.stage is :burying
    and @harbor.player_at(sailor) is some(player)
    and current.is_waiting_for(player.seat)
}
