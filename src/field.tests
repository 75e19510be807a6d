fn field_with(
  trouble: Trouble,
  x: Coordinate,
  y: Coordinate,
  radius: Radius,
  level: Level,
) -> Field {
  Field.healthy(Grid { width: 5, height: 4 }).seeded(Patch { trouble, x, y, radius, level })
}

test "a patch is a disc, cut off at the field's edge" {
  field = field_with(:dry, 1, 0, radius: 2, level: 3)
  expect field.map(:dry) == ["3333.", "333..", ".3...", "....."]
  expect field.map(:weeds) == [".....", ".....", ".....", "....."]
}

test "where patches overlap, the worse one counts" {
  field = field_with(:dry, 0, 0, radius: 0, level: 7)
    .seeded(Patch { trouble: :dry, x: 1, y: 0, radius: 1, level: 2 })
  expect field.map(:dry) == ["722..", ".2...", ".....", "....."]
}

test "weeds spread from level 3, and dry ground from level 4" {
  weeds = field_with(:weeds, 2, 1, radius: 0, level: 2).grown()
  expect weeds.map(:weeds) == [".....", "..3..", ".....", "....."]
  expect weeds.grown().map(:weeds) == ["..1..", ".141.", "..1..", "....."]

  dry = field_with(:dry, 2, 1, radius: 0, level: 3).grown()
  expect dry.map(:dry) == [".....", "..4..", ".....", "....."]
  expect dry.grown().map(:dry) == ["..1..", ".151.", "..1..", "....."]
}

test "trouble stops at level 9, and doesn't wrap around the edge" {
  expect field_with(:weeds, 4, 0, radius: 0, level: 9).grown().map(:weeds)
    == ["...19", "....1", ".....", "....."]
}

test "a treatment clears only its own trouble, which can creep back from next door" {
  field = field_with(:weeds, 0, 0, radius: 1, level: 5)
    .treated(Set.of([Mark { trouble: :weeds, x: 1, y: 0 }, Mark { trouble: :dry, x: 0, y: 0 }]))
  expect field.map(:weeds) == ["5....", "5....", ".....", "....."]
  expect field.grown().map(:weeds) == ["61...", "61...", "1....", "....."]
}
