import ./helpers { at, cove }

test "a mark follows its square, and hides nothing" {
  marks: Marks = Map.of_pairs([(at("D2"), "X"), (at("F4"), "*")])
  expect draw(cove(), marks).lines()[..6].join("\n") == """
       A B C D E F G H I J K L M N O P
     1 ~ ~ ~ ~ ~ ~ ~ ~ ~ ~ ~ ~ ~ ~ ~ ~
     2 ~ P . .X. P ~ ~ ~ ~ ~ ~ ~ ~ ~ ~
     3 ~ . . . . . ~ ~ ~ ~ ~ ~ ~ ~ ~ ~
     4 ~ . . . . T*~ ~ ~ ~ ~ ~ ~ ~ ~ ~
     5 ~ . . A . . ~ ~ ~ ~ ~ ~ ~ ~ ~ ~
    """
}

test "two maps and the legend each fit in 80 columns" {
  lines = side_by_side(draw(cove()), draw(cove())).lines().map(line => line.size)
  expect lines.size == 13 and lines.all(size => size <= 80)
  expect legend.size <= 80
}
