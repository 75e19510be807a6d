import ./flight { Height }

test "shots follow the leg with no gaps, and are the same on the way back" (
  from: Square,
  to: Square,
  height: Height,
) {
  shots = shots_along(Leg { from, to, height, start_meters: 0 })
  expect shots[0].square == from and shots[shots.size - 1].square == to
  expect shots.reversed() == shots_along(Leg { from: to, to: from, height, start_meters: 0 })

  (east, south) = (to.x - from.x, to.y - from.y)
  for i, shot in shots {
    (here, before) = (shot.square, shots[max(i - 1, 0)].square)
    expect shot.height == height
      and (here.x - before.x).abs() <= 1
      and (here.y - before.y).abs() <= 1

    // It's at most half a square from the line.
    cross_product = (here.x - from.x) * south - (here.y - from.y) * east
    expect 4 * cross_product * cross_product <= east * east + south * south
  }
}
