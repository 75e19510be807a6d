import ./field { Patch }
import ./grid { Grid }
import ./samples { shot_at, small_grid }

fn one_weed(x: Int, y: Int, level: Level) -> Field {
  Field.healthy(small_grid).seeded(Patch { trouble: :weeds, x, y, radius: 0, level })
}

fn weeds_found(field: Field, shot: Shot) -> List<Reading> {
  of(field, [shot]).filter(reading => reading.weeds > 0)
}

test "one weed is sharp from low down, and fades with height" {
  field = one_weed(5, 5, level: 7)
  expect weeds_found(field, shot_at(4, 4, :low))
    == [Reading { x: 5, y: 5, side: 1, dry: 0, weeds: 7 }]
  expect weeds_found(field, shot_at(4, 4, :medium))
    == [Reading { x: 4, y: 4, side: 2, dry: 0, weeds: 2 }]
  expect weeds_found(field, shot_at(4, 4, :high)).is_empty()
  expect weeds_found(one_weed(5, 5, level: 8), shot_at(4, 4, :high)).size == 1
}

test "a tile at the edge averages only the squares that it has" {
  corner = shot_at(13, 8, :high)
  expect weeds_found(one_weed(13, 8, level: 8), corner)
    == [Reading { x: 12, y: 8, side: 4, dry: 0, weeds: 4 }]
  expect camera.coverage(small_grid, [corner]) == 6 * 5
  expect of(Field.healthy(small_grid), [shot_at(0, 0, :low)]).size == 4
}

test "the readings cover just the squares that count as seen" (grid: Grid, shots: List<Shot>) {
  var covered = Set<(Int, Int)>()
  for reading in of(Field.healthy(grid), shots) {
    for y in reading.y..min(reading.y + reading.side, grid.height) {
      for x in reading.x..min(reading.x + reading.side, grid.width) { covered.add((x, y)) }
    }
  }

  expect covered.size == camera.coverage(grid, shots)
}
