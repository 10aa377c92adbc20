import ./clients { ClientId }
import ./helpers { burier, expect_a_century }
import ./phrase { Direction, Phrase, picked_out }
import ./island { Kind }
import ./square { Square }

// Ann and bob are red, and cy and di are blue. Each one's client is their position.
fn two_teams() -> Game {
  var game = Game(Settings { rounds: 2, bury_time: 5m, dig_time: 3m }, 1)
  for index, name in ["ann", "bob", "cy", "di"] {
    game.roster.join(ClientId(index), name, if index < 2 { "red" } else { "blue" }, name)
  }

  game
}

fn Game.make_ready(edit self, count: Size) {
  for player in copy @roster.players[..count] { _ = @mark_ready(player) }
}

fn Game.begin(edit self, now: MonotonicTime) {
  @make_ready(4)
  expect @advance(now) is :surfaced
}

// Red buries a chest with a one-line note, and digs it up. Blue lets its time run out.
fn Game.play_red_win(edit self, now: MonotonicTime) {
  red = burier("red")
  edit burying = @round else panic("no round")
  (line, square) = sure_line(burying.visible_map(red) else panic("no map"))
  burying.write(red, line)
  burying.bury(red, square, 0)
  expect @advance(now + 5m) is :returned

  edit digging = @round else panic("no round")
  digging.dig(red.mate(), square)
  expect @advance(now + 8m) is :reckoned(_)
}

fn sure_line(map: island.Island) -> (Phrase, Square) {
  for direction in Direction.all {
    line = Phrase.paced(1, direction, Kind.arch)
    if picked_out([line], map).keys() is [square] { return (line, square) }
  }

  panic("the arch has no land beside it")
}

test "a ready player waits two minutes for the others, and a lone one starts nothing and sits out" {
  var game = two_teams()
  now = Clock.monotonic()
  game.roster.join(ClientId(4), "eve", "gold", "eve")
  _ = game.mark_ready(game.roster.players[4])
  expect game.advance(now) is none

  game.make_ready(each(1, 2))
  expect game.advance(now) is :counting_down
  expect game.advance(now + 119s) is none
  expect game.advance(now + 2m) is :surfaced
  expect game.roster.players.map(player => game.is_playing(player))
    == [true, true, true, true, false]
}

test "the countdown stops if the ready team breaks up" {
  var game = two_teams()
  now = Clock.monotonic()
  game.make_ready(2)
  expect game.advance(now) is :counting_down
  game.roster.quit(ClientId(0))
  expect game.advance(now + 2m) is :called_off
  expect game.advance(now + 2m) is none
}

test "each stage ends at its deadline, after one warning" {
  var game = two_teams()
  now = Clock.monotonic()
  game.begin(now)
  expect game.advance(now + 269s) is none
  expect game.advance(now + 270s) is :running_out
  expect game.advance(now + 299s) is none
  expect game.advance(now + 5m) is :returned
  expect game.advance(now + 5m) is :reckoned(_)  // There's nothing to dig for.
}

test "a round waits a minute for a lost connection, and keeps the seat to its end" {
  var game = two_teams()
  now = Clock.monotonic()
  game.begin(now)
  game.roster.quit(ClientId(0))
  game.roster.lose_connection(ClientId(2), now)
  expect game.advance(now + 59s) is none
  expect game.advance(now + 1m) is :returned
  expect game.roster.join(ClientId(9), "eve", "red", "eve") fails :team_full

  expect game.advance(now + 1m) is :reckoned(_)
  expect game.advance(now + 1m) is none
  game.roster.join(ClientId(9), "eve", "red", "eve")
}

test "partners take turns to bury, and scores last for one voyage" {
  var game = two_teams()
  now = Clock.monotonic()
  for name in ["ann", "bob"] {
    expect not game.is_voyage_over()
    game.begin(now)
    expect game.roster.player_in(burier("red"))?.name == name
    game.play_red_win(now)
  }

  expect game.is_voyage_over() and game.roster.doubloons.values() == [120, 0]
  game.begin(now)
  expect game.round_number == 1 and game.roster.doubloons.values() == [0, 0]
}

test "each round of each voyage has a new island, which the sea changes" {
  var game = two_teams(), earlier = List<island.Island>()
  now = Clock.monotonic()
  for _ in 0..5 {
    game.begin(now)
    surfaced = game.red_map()
    expect not earlier.any(map => map.landmarks == surfaced.landmarks)

    expect game.advance(now + 5m) is :returned
    returned = game.red_map()
    expect_a_century(surfaced, returned)
    expect returned.land.size < surfaced.land.size

    :reckoned(ending) = game.advance(now + 5m) else panic("the round didn't end")
    expect ending.outcome.old_map == surfaced and ending.outcome.later_map == returned
    earlier += [surfaced, returned]
  }
}

fn Game.red_map(self) -> island.Island { @round?.visible_map(burier("red")) else panic("no map") }

test "a round is paid for once, and a team that sat it out keeps its purse and its places" {
  var game = two_teams()
  now = Clock.monotonic()
  game.begin(now)
  for index, name in ["eve", "fay"] { game.roster.join(ClientId(4 + index), name, "gold", name) }
  game.play_red_win(now)

  for minutes in 8..12 { expect game.advance(now + 1m * minutes) is none }
  expect game.roster.doubloons.values() == [60, 0, 0]
  expect ["red", "blue", "gold"].map(team => game.roster.player_in(burier(team))?.name else "")
    == ["bob", "di", "eve"]
}

test "only a stage that's longer than 30 seconds gives a warning" {
  bury_time = each(1s, 30s, 31s)
  var game = two_teams()
  game.settings.bury_time = bury_time
  now = Clock.monotonic()
  game.begin(now)
  expect (game.advance(now + bury_time - 1ms) is :running_out) == (bury_time > 30s)
}

test "a newcomer isn't ready for having the name of a ready player who left" {
  var game = two_teams()
  now = Clock.monotonic()
  game.make_ready(1)
  game.roster.quit(ClientId(0))
  expect game.advance(now) is none
  game.roster.join(ClientId(9), "ann", "red", "another key")
  expect game.awaited(now).any(player => player.name == "ann")
}
