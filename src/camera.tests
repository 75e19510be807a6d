import ./field { Field }
import ./readings
import ./samples { shot_at, small_grid }

test "a higher shot covers more, in nine coarser readings" {
  grid = Grid { width: 20, height: 20 }
  expect Height.all.map(height => coverage(grid, [shot_at(9, 9, height)])) == [9, 36, 144]
  expect readings.of(Field.healthy(grid), [shot_at(9, 9, each(Height.all))]).size == 9
}

test "overlapping shots count a square once, and report a tile once" {
  shots = [shot_at(1, 1, :low), shot_at(2, 1, :low), shot_at(1, 1, :low)]
  expect coverage(small_grid, shots) == 12
    and readings.of(Field.healthy(small_grid), shots).size == 12
  expect coverage(small_grid, [shot_at(1, 1, :low), shot_at(1, 1, :high)]) == 64
  expect coverage(small_grid, []) == 0
}
