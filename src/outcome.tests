import ./helpers { at, buried_round, burier, partner }

// What red, blue and gold win. Red's chest is on D4, and blue's is on D2.
fn winnings(digs: [(Seat, Str)]) -> List<Int> {
  var round = buried_round()
  round.sink()
  for (seat, square) in digs { round.dig(seat, at(square)) }
  outcome = round.finish()
  outcome.teams.map(team => outcome.winnings(team))
}

expect winnings([]) == [0, 0, 0]
expect winnings([(partner("red"), "D4"), (partner("blue"), "D3")]) == [60, 0, 0]
expect winnings([(partner("red"), "D4"), (burier("red"), "D2")]) == [120, 0, 0]

test "a burier can't dig up their own chest" {
  expect winnings([(burier("red"), "D4")]) == [0, 0, 0]
  expect winnings([(burier("red"), "D4"), (burier("gold"), "D4")]) == [0, 0, 60]
}

test "teams share equally, whoever dug first and however many of them dug" {
  digs = [(burier("gold"), "D4"), (partner("gold"), "D4"), (partner("red"), "D4")]
  expect winnings(digs) == [30, 0, 30]
  expect winnings(digs.reversed()) == [30, 0, 30]
}

test "one dig finds every chest on its square" {
  var round = buried_round()
  round.write(burier("gold"), :halfway(:palm, :palm))
  round.bury(burier("gold"), at("D2"), 0)
  round.sink()
  round.dig(partner("red"), at("D2"))
  expect round.finish().winnings("red") == 120
}
