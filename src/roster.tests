const ann = ClientId(1)
const bob = ClientId(2)
const stranger = ClientId(99)

fn red_team() -> Roster {
  var roster = Roster()
  roster.join(ann, "ann", "red", "ann's key")
  roster.join(bob, "bob", "red", "bob's key")
  roster
}

test "a team is a burier and a partner, each with a name of their own" {
  var roster = red_team()
  expect roster.players.map(player => player.seat.role) == [:burier, :partner]
  expect roster.join(ann, "eve", "blue", "key") fails :already_joined
  expect roster.join(stranger, "ann", "blue", "key") fails :name_taken
  expect roster.join(stranger, "eve", "red", "key") fails :team_full
}

test "there's room for six teams" {
  var roster = Roster()
  for index in 0..6 {
    roster.join(ClientId(index), "player{index}", "team{index}", "key{index}")
  }

  expect roster.join(stranger, "eve", "blue", "key") fails :too_many_teams
  roster.join(stranger, "eve", "team5", "key")
}

test "only a player's own key takes their seat, and a connection has one seat" {
  var roster = red_team()
  expect roster.rejoin(stranger, each("", "bob's", "bob's key!")) fails :wrong_key
  expect roster.rejoin(ann, "bob's key") fails :already_joined
  expect roster.rejoin(stranger, "bob's key") == :here(bob)
  expect roster.player_at(stranger)?.name == "bob"
  expect roster.player_at(bob) is none
}

test "no key takes a hand's seat" {
  var roster = red_team()
  roster.hire("polly", "blue")
  expect roster.rejoin(stranger, each("", "polly", "none")) fails :wrong_key
}

test "while anyone is connected, a seat is held for a minute, or as long as its team is playing" {
  var roster = red_team()
  roster.join(stranger, "eve", "blue", "eve's key")
  now = Clock.monotonic()
  roster.quit(ann)
  roster.lose_connection(bob, now)

  roster.keep_or_free_seats(["red"], now + 1h)
  expect roster.players.size == 3

  roster.keep_or_free_seats([], now + 59s)
  expect roster.players.map(player => player.name) == ["bob", "eve"]

  roster.keep_or_free_seats([], now + 1m)
  expect roster.players.map(player => player.name) == ["eve"]
    and roster.doubloons.keys() == ["blue"]
}
