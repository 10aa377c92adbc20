// Random games with no lookout to hold the voyage open.
import /src/roster { Name }
import /src/round { Stage }
import /src/state { Harbor }
import ./crew { Crew }
import ./replies { called_off, counting_down, name_taken, offer, purses_in }

test "whatever players do, the game moves on, and is empty again once they've left" {
  var crew = Crew(each(0..8), rounds: 2), chests_reported = 0
  for _ in 0..600 {
    chests_reported += crew.stir().count((_, news) => news.contains("'s chest lies on"))
  }

  expect chests_reported > 0
  crew.harbor.hang_up_all()
  crew.harbor.wait(30m)
  game = crew.harbor.game()
  expect game.round is none and game.round_number == 0 and game.roster.players.is_empty()
}

// Runs `check` on a copy of each of many games, just after its last people have been cut off. It's
// also given their names and keys.
fn at_each_outage(check: fn(Harbor, List<(Name, Text)>)) {
  var stages = Set<Stage?>(), has_scored = false
  for seed in 0..6 {
    var crew = Crew(seed)
    for step in 1..=500 {
      _ = crew.stir()
      keys = crew.harbor.seated().map(sailor => {
        (crew.harbor.player_at(sailor)?.name else panic("no seat"), crew.keys[sailor])
      })

      if keys.is_empty() or step % 5 != 0 { continue }

      var harbor = copy crew.harbor
      harbor.hang_up_all()
      check(harbor, keys)
      stages.add(harbor.game().round?.stage)
      has_scored = has_scored or harbor.game().roster.doubloons.any((_, purse) => purse > 0)
    }
  }

  expect stages.size == 3 and has_scored
}

test "whenever the last people are cut off, their voyage waits for them for 30 minutes" {
  at_each_outage((outage, keys) => {
    var harbor = copy outage
    before = outage.game()
    for time in [59s, 1s, 1m, 28m - 1ms] {
      harbor.wait(time)
      _ = harbor.ask("stranger", "who\nlook\nready\nhire h9 team0\njoin\nrejoin nothing")
    }

    after = copy harbor.game()
    expect after.round is none and after.round_number == before.round_number
    expect (after.ending is none) == (before.ending is none and before.round is none)
    expect after.roster.players.filter(player => player.is_hired()).map(hand => hand.name)
      == before.roster.players.filter(player => player.is_hired()).map(hand => hand.name)
    for team, purse in after.roster.doubloons {
      winnings = if before.round is none { 0 } else { after.ending?.outcome.winnings(team) else 0 }
      expect purse == before.roster.doubloons[team] + winnings
    }

    var too_late = copy harbor
    too_late.wait(1ms)
    expect too_late.ask("stranger", "who") == "Nobody has joined yet.\n"
    for (name, key) in keys {
      expect harbor.ask(name, "rejoin {key}").contains("\nWelcome back.\n")
    }
  })
}

test "whenever seats are kept, anyone who wants one has it a minute after first asking" {
  at_each_outage((outage, keys) => {
    var harbor = copy outage
    harbor.wait(if outage.game().round is none { 1m } else { 30m - 1s })
    attempt = "join {keys[0].0} team0"
    for time in [30s, 30s - 1ms, 1ms] {
      expect harbor.ask("stranger", attempt).ends_with(name_taken)
      harbor.wait(time)
    }

    expect harbor.ask("stranger", attempt).contains("Type `ready` for round 1 of 3.")
    expect harbor.game().roster.players.size == 1
  })
}

// The standings that follow the reckoning in `news`, and the lines that go with them.
fn scores_in(news: Str) -> List<Text>? {
  lines = (try news.cut_text("\n--- The digs ---\n").1).lines()
  first = try lines.find_where(line => line.contains(" doubloons ("))
  last = try lines.find_last_where(line => line.starts_with("Waiting for "))
  lines[first..=last].map(line => "{line}")
}

test "whoever has gone, the scores after a reckoning are what `look` shows, and the teams that left" {
  var teams_gone = 0, hints = 0
  for seed in 0..20 {
    var crew = Crew(seed)
    for _ in 0..600 {
      for name, news in crew.stir() {
        scores = scores_in(news) else continue
        view = crew.harbor.ask(name, "look").replace(offer, "\nType `ready`")
        expect scores.filter(line => not line.ends_with(" (gone)")).join("\n") + "\n" == view

        listed = purses_in(scores.join("\n"))
        played = (crew.harbor.game().ending else panic("no reckoning")).outcome.teams
        expect played.all(team => listed.has(team)) and listed.values().reversed().is_sorted()
        teams_gone += listed.size - purses_in(view).size
        hints += view.count("Type `hire")
      }
    }
  }

  expect teams_gone > 0 and hints > 0
}

// Whether a countdown is running, for all that a player can tell once they've been sent `news`.
fn expects_a_round(expected_one: Bool, news: Str) -> Bool {
  var is_counting = expected_one, previous = ""
  for line in news.lines() {
    if "{line}\n" == counting_down {
      expect not is_counting
      is_counting = true
    } else if "{line}\n" == called_off {
      expect is_counting
      is_counting = false
    } else if line.ends_with("the island surfaces ===") {
      is_counting = false
    } else if previous.starts_with("Type `ready`") and line.contains(" left. Waiting for") {
      is_counting = true  // They joined or came back while it was running.
    }

    previous = line
  }

  is_counting
}

test "whoever comes and goes, a countdown that a player knows of ends in a round or in word that it's off" {
  var times_called_off = 0
  for seed in 0..20 {
    var crew = Crew(seed), beliefs = Map<Text, Bool>()
    for _ in 0..600 {
      news = crew.stir()
      game = crew.harbor.game()
      beliefs = Map.of(
        crew.harbor.seated(),
        name => (name, expects_a_round(beliefs.get(name) else false, news[name])),
      )
      expect beliefs.all((_, belief) => belief == game.is_counting_down())
      times_called_off += news.count((_, text) => text.contains(called_off))
    }
  }

  expect times_called_off > 0
}
