import ./helpers { at, buried_round, burier, cove, later_cove, partner }

test "a note holds four lines, and any can be erased" {
  var round = buried_round()
  gold = burier("gold")
  for paces in 1..=4 { round.write(gold, :ring(paces, :arch)) }
  expect round.write(gold, :shore) fails Refusal.note_full
  expect round.erase(gold, each(-1, 0, 5)) fails Refusal.no_such_line

  round.erase(gold, 2)
  expect round.draft(gold) == [:ring(1, :arch), :ring(3, :arch), :ring(4, :arch)]
}

test "a refused note can be mended, and two chests can share a square" {
  var round = buried_round()
  gold = burier("gold")
  round.write(gold, :bearing(:north, :arch))
  expect round.bury(gold, at("D2"), 0) fails chest.BadNote.fits_several(_)

  round.write(gold, :shore)
  round.bury(gold, at("D2"), 0)
  expect round.chests.count((_, buried) => buried.square == at("D2")) == 2
}

test "only a burier buries, only once, and only before the island sinks" {
  var round = buried_round()
  expect round.write(partner("gold"), :shore) fails Refusal.not_burying
  expect round.bury(burier("red"), at("D4"), 0) fails Refusal.not_burying
  expect round.erase(burier("red"), 1) fails Refusal.not_burying

  round.sink()
  expect round.write(burier("gold"), :shore) fails Refusal.not_burying
}

test "before the island sinks, a partner has no map and no note" {
  round = buried_round()
  expect round.visible_map(burier("red")) == cove()
  expect round.visible_map(partner("red")) is none
  expect round.clue(partner("red"), "red") is none
}

test "a partner gets the whole note, and all rivals get the same torn line" {
  var round = buried_round()
  round.sink()
  expect round.visible_map(each(burier("red"), partner("red"))) == later_cove()
  expect round.clue(partner("red"), "red") == [:bearing(:north, :arch), :bearing(:west, :tower)]
  rival = each(partner("blue"), burier("blue"), partner("gold"))
  expect round.clue(rival, "red") == [:bearing(:west, :tower)]
  expect round.clue(rival, "gold") is none
}

test "each player has two digs, on different squares, while the island is back" {
  var round = buried_round()
  digger = each(partner("red"), burier("red"))
  expect round.dig(digger, at("A1")) fails Refusal.not_digging

  round.sink()
  round.dig(digger, at("A1"))
  expect round.dig(digger, at("A1")) fails Refusal.already_dug
  expect round.is_waiting_for(digger)

  round.dig(digger, at("D4"))
  expect round.dig(digger, at("D2")) fails Refusal.not_digging
  expect not round.is_waiting_for(digger)

  expect round.finish().digs.size == 2
  expect round.dig(partner("blue"), at("D2")) fails Refusal.not_digging
}

test "a burier who passes buries nothing, but still digs" {
  var round = buried_round()
  round.pass(burier("gold"))
  expect not round.is_waiting_for(burier("gold"))
  expect round.write(burier("gold"), :shore) fails Refusal.not_burying

  round.sink()
  expect round.digs_left(burier("gold")) == 2
}

test "a burier with no rival chest to look for isn't waited for" {
  var round = Round(["blue"], cove(), later_cove())
  round.write(burier("blue"), :halfway(:palm, :palm))
  round.bury(burier("blue"), at("D2"), 0)
  round.sink()
  expect round.is_waiting_for(partner("blue")) and not round.is_waiting_for(burier("blue"))
}

test "an onlooker in either role has no old map, no chest to bury and no digs" {
  var round = buried_round()
  onlooker = each(burier("green"), partner("green"))
  expect round.visible_map(onlooker) is none and round.clue(onlooker, "red") is none
  expect round.write(onlooker, :shore) fails Refusal.not_burying
  expect not round.is_waiting_for(onlooker)

  round.sink()
  expect round.visible_map(onlooker) == later_cove()
  expect round.clue(onlooker, "red") == [:bearing(:west, :tower)]
  expect round.dig(onlooker, at("D4")) fails Refusal.not_digging
  expect not round.is_waiting_for(onlooker)
}
