import ./helpers { at, cove, squares }

const north_of_arch: Phrase = :bearing(:north, :arch)
const west_of_tower: Phrase = :bearing(:west, :tower)

test "a note that picks out the chest's square is accepted, and any line can be torn off" {
  note = [north_of_arch, west_of_tower]
  roll = each(0, 1)
  chest = bury(cove(), at("D4"), note, roll)
  expect chest.square == at("D4") and chest.torn_line == note[roll]
}

expect bury(cove(), at("D2"), [:halfway(:palm, :palm)], 7).torn_line == :halfway(:palm, :palm)

test "any other note is refused, with the reason" {
  expect bury(cove(), at("D4"), [], 0) fails :blank
  expect bury(cove(), at("D4"), [:shore, :inland], 0) fails :fits_nowhere
  expect refusal("D4", [north_of_arch]) == :fits_several(squares("D2 D3 D4"))
  expect refusal("D3", [north_of_arch, west_of_tower]) == :leads_elsewhere(at("D4"))
  expect refusal("D1", [:paced(4, :north, :arch)]) == :fits_nowhere
}

fn refusal(square: Str, note: [Phrase]) -> BadNote? {
  _ = bury(cove(), at(square), note, 0) catch reason { return reason }
  none
}
