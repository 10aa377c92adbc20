fn read_phrase(text: Str) -> Phrase? { parse(text.words().list()) }

test "every phrase reads back as itself" (phrase: Phrase) {
  expect read_phrase(say(phrase)) == phrase
}

test "each example in the guide is a phrase, worded as the server words it" {
  example = guide.lines()[each(1..=8)][..36].trim()
  expect read_phrase(example).map(phrase => say(phrase)) == example
}

expect read_phrase("north of an arch") == :bearing(:north, :arch)
expect read_phrase("1 pace from palm") == :ring(1, :palm)
expect read_phrase("halfway between two arches") == :halfway(:arch, :arch)
expect read_phrase("15 paces west of the ruin") == :paced(15, :west, :ruin)

test "nonsense isn't a phrase" {
  expect read_phrase(each("", "the", "north of the moon", "up of the arch", "inland too")) is none
  expect read_phrase("{each("0", "16", "-1", "99999999999999999999")} paces from the palm") is none
}
