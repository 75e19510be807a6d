import ./field { Patch }
import ./flight { Height }
import ./grid { Square }
import ./samples { dry_mark, shot_at, weeds_mark }

// Returns a map of the weeds that one shot rules out.
fn ruled_out(field: Field, shot: Shot) -> List<Text> {
  taken = readings.of(field, [shot])
  field.grid.draw(Square { x, y } => {
    mark = weeds_mark(x, y)
    if taken.any(reading => rules_out(reading, mark, field.grid)) { '.' } else { '?' }
  })
}

test "a low shot rules out trouble on each clean square in view" {
  field = Field.healthy(Grid { width: 5, height: 4 })
    .seeded(Patch { trouble: :weeds, x: 2, y: 1, radius: 0, level: 1 })
    .seeded(Patch { trouble: :dry, x: 1, y: 1, radius: 0, level: 9 })
  expect ruled_out(field, shot_at(1, 1, :low)) == ["...??", "..???", "...??", "?????"]
}

test "a higher shot rules out trouble only where the edge cuts a tile to one or two squares" {
  field = Field.healthy(Grid { width: 5, height: 5 })
  expect ruled_out(field, shot_at(2, 2, :medium)) == ["????.", "????.", "????.", "????.", "....."]
  expect ruled_out(field, shot_at(2, 2, :high)) == ["?????", "?????", "?????", "?????", "????."]
}

test "a reading of 0 rules out trouble just when the faintest would have shown" {
  grid = Grid { width: each(4..8), height: each(4..8) }
  shots = [shot_at(3, 3, each(Height.all))]
  for Square { x, y } in grid.squares() {
    (clean, mark) = (Field.healthy(grid), dry_mark(x, y))
    faint = clean.seeded(Patch { trouble: :dry, x, y, radius: 0, level: 1 })
    expect readings.of(clean, shots).any(reading => rules_out(reading, mark, grid))
      == (readings.of(faint, shots) != readings.of(clean, shots))
    expect not readings.of(faint, shots).any(reading => rules_out(reading, mark, grid))
  }
}
