// Random games with a lookout, who sits alone in a team and keeps a log from nothing but what she's
// sent.
import /src/game { Game }
import ./crew { Crew }
import ./replies { no_reckoning, no_seat, offer, purses_in, reckoning_in }

type Lookout {
  crew: Crew,
  played: Set<Text> = Set(),    // the teams that have played this voyage, and haven't left since
  verdicts: Set<Text> = Set(),  // the kinds that she has heard
  latest: Text? = none,         // the reckoning, as she heard it
}

fn Lookout.new(seed: Int) -> Lookout {
  var crew = Crew(seed, rounds: 1 + seed % 3)
  crew.harbor.send("lookout", "join lookout mast")
  Lookout { crew }
}

fn Lookout.stir(edit self) { _ = @crew.stir() }

// Everyone leaves, and the lookout comes back once their seats are free.
fn Lookout.start_over(edit self) {
  @crew.harbor.hang_up_all()
  @crew.harbor.wait(30m)
  @crew.harbor.send("lookout", "join lookout mast")
  @latest = none
}

fn Lookout.listen(edit self) {
  news = @crew.harbor.receive("lookout")
  @latest = reckoning_in(news) else @latest
  for line in news.lines() {
    match line.replace("'s", "").words().list() {
      ["===", "Round", "1", ..] => @played.clear()
      ["---", "Team", team, ..] => @played.add(team)
      ["The", "voyage", "is", "over.", ..] =>
        @check_verdict(line, purses_in(news.cut_text(line).1 else ""))
      else => {}
    }
  }

  present = purses_in(@crew.harbor.ask("lookout", "who"))
  @played.retain(team => present.has(team))
}

fn Lookout.check_verdict(edit self, line: Str, purses: Map<Text, Int>) {
  rivals = purses.keys().filter(team => @played.has(team))
  winners = rivals.filter(team => rivals.all(other => purses[other] <= purses[team]))
  verdict = if winners is [team] {
    "Team {team} wins!"
  } else {
    "It's a tie: {winners.join(", ")}."
  }

  expect line == "The voyage is over. {verdict}"

  kind = if winners.size == 1 { "a win" } else { "a tie" }
  @verdicts.add(if purses[winners[0]] == 0 { "{kind} at 0" } else { kind })
}

// Has any sailor look and ask for the reckoning, at any stage and with or without a seat.
fn Lookout.check_repeat(edit self) {
  name = @crew.any_sailor()
  view = @crew.harbor.ask(name, "look")
  reply = if view.ends_with(no_seat) { no_seat } else { @latest else no_reckoning }
  expect @crew.harbor.ask(name, "reckoning") == reply
  expect view.contains(offer) == (@latest is not none and view.contains("Type `ready`"))
  for other in @crew.harbor.connections.keys() { expect @crew.harbor.receive(other) == "" }
}

test "whoever comes and goes, the winners are the richest of the teams that played the voyage" {
  var verdicts = Set<Text>()
  for seed in 0..6 {
    var lookout = Lookout(seed)
    for _ in 0..900 {
      lookout.stir()
      lookout.listen()
    }

    verdicts.add_all(lookout.verdicts)
  }

  expect verdicts.has_all(Set.of(["a win", "a win at 0", "a tie at 0"]))
}

test "whoever comes and goes, any player can have just the latest reckoning that was sent" {
  var repeats = Set<Text>()
  for seed in 0..6 {
    var lookout = Lookout(seed)
    for step in 1..=900 {
      if step % 150 == 0 { lookout.start_over() } else { lookout.stir() }
      lookout.listen()
      lookout.check_repeat()
      if lookout.latest is some(text) { repeats.add(text) }
    }
  }

  for words in ["buried nothing", "Found by", "Nobody found", "wins!", "a tie"] {
    expect repeats.any(text => text.contains(words))
  }
}

fn expect_hands_in_their_place(game: Game) {
  hands = game.roster.players.filter(player => player.is_hired())
  people = game.roster.players.filter(player => not player.is_hired())
  expect hands.is_empty() or not people.is_empty()

  current = game.round else return
  expect people.any(person => game.is_playing(person))
  expect not hands.any(hand => game.is_playing(hand) and current.is_waiting_for(hand.seat))
}

test "as hands come and go too, none is left with a move to make, and every verdict is right" {
  seed = each(0..4)
  var lookout = Lookout(seed), has_a_hand_played = false
  for step in 1..=900 {
    if step % 150 == 0 {
      lookout.start_over()
      expect lookout.crew.harbor.game().roster.players.size == 1
    } else {
      lookout.stir()
    }

    lookout.listen()
    lookout.check_repeat()
    expect_hands_in_their_place(lookout.crew.harbor.game())
    if lookout.latest is some(text) and text.lines().any(line => line.starts_with("h")) {
      has_a_hand_played = true
    }
  }

  expect has_a_hand_played and not lookout.verdicts.is_empty()
}
