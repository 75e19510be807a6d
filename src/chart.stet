// A flight's readings, laid out square by square. It's made from the readings alone.
import ./field { Level, Levels, Trouble }
import ./grid { Grid, Square }
import ./readings { Reading }

pub type Chart { grid: Grid, rows: List<List<Levels?>> }

// Where readings overlap, the finest is shown.
pub fn Chart.of(grid: Grid, readings: [Reading]) -> Chart {
  var rows: List<List<Levels?>> = grid.rows(_ => none)
  for Reading { x: left, y: top, side, dry, weeds } in readings.sorted_by(
    reading => -reading.side
  ) {
    for y in top..min(top + side, grid.height) {
      for x in left..min(left + side, grid.width) { rows[y][x] = Levels { dry, weeds } }
    }
  }

  Chart { grid, rows }
}

// Returns none for a square that was out of view.
pub fn Chart.level(self, square: Square, trouble: Trouble) -> Level? {
  @rows[square.y][square.x].map(levels => levels.of(trouble))
}

// Like a field's map, with a question mark for each square that was out of view.
pub fn Chart.map(self, trouble: Trouble) -> List<Text> {
  @grid.draw(square => @level(square, trouble).map(field.symbol) else '?')
}

test "a fine reading is drawn over a coarse one, and the edge cuts a tile short" {
  chart = Chart.of(Grid { width: 7, height: 4 }, [
    Reading { x: 4, y: 1, side: 1, dry: 0, weeds: 0 },
    Reading { x: 2, y: 2, side: 2, dry: 5, weeds: 0 },
    Reading { x: 4, y: 0, side: 4, dry: 1, weeds: 2 },
  ])
  expect chart.map(:dry) == ["????111", "????.11", "??55111", "??55111"]
  expect chart.map(:weeds) == ["????222", "????.22", "??..222", "??..222"]
}
