// The trouble in a field, and how it's seeded, treated and grows.
import json { Json }
import ./grid { Coordinate, Grid, Square }

pub const worst_level = 9

// How bad one kind of trouble is on one square. 0 is healthy.
pub type Level = Int where 0 <= it <= worst_level

// Trouble spreads to the four squares beside it once it has reached `spreads_at`.
pub table Trouble | spreads_at: Int {
  dry             | 4
  weeds           | 3
}

pub type Radius = Int where 0 <= it <= 8

// A disc of trouble.
pub data Patch is Json {
  trouble: Trouble,
  x: Coordinate,
  y: Coordinate,
  radius: Radius,
  level: Level,
}

pub fn Patch.center(self) -> Square { Square { x: @x, y: @y } }

pub fn Patch.covers(self, square: Square) -> Bool {
  (square.x - @x) * (square.x - @x) + (square.y - @y) * (square.y - @y) <= @radius * @radius
}

// The level that the patch seeds on a square, which is 0 outside its disc.
pub spec fn Patch.level_at(self, square: Square, trouble: Trouble) -> Int {
  (east, south) = (square.x - @x, square.y - @y)
  if trouble == @trouble and east * east + south * south <= @radius * @radius { @level } else { 0 }
}

// Asks for one square to be watered, if its trouble is dry, or sprayed, if it's weeds.
pub data Mark is Json { trouble: Trouble, x: Coordinate, y: Coordinate }

pub fn Mark.square(self) -> Square { Square { x: @x, y: @y } }

pub data Levels { dry: Level, weeds: Level }

pub fn Levels.of(self, trouble: Trouble) -> Level {
  match trouble {
    :dry => @dry
    :weeds => @weeds
  }
}

pub type Field { pub readonly grid: Grid, rows: List<List<Levels>> }
  claim @rows.size == @grid.height and every row in @rows { row.size == @grid.width }

pub fn Field.healthy(grid: Grid) -> Field {
  claim result.grid == grid
  claim every x: Int, y: Int, trouble: Trouble { result.level_xy(x, y, trouble) == 0 }

  field_from(grid, (_, _) => 0)
}

fn field_from(grid: Grid, level_at: fn(Square, Trouble) -> Level) -> Field {
  rows =
    grid.rows(square => Levels { dry: level_at(square, :dry), weeds: level_at(square, :weeds) })
  Field { grid, rows }
}

pub fn Field.level(self, square: Square, trouble: Trouble) -> Level {
  @level_xy(square.x, square.y, trouble)
}

// This can look beyond the field's edge, where there's no trouble.
fn Field.level_xy(self, x: Int, y: Int, trouble: Trouble) -> Level {
  if 0 <= x < @grid.width and 0 <= y < @grid.height { @rows[y][x].of(trouble) } else { 0 }
}

// The claims' own way to read a square, which is kept apart from the code's.
pub spec fn Field.at(self, square: Square, trouble: Trouble) -> Int {
  @level_xy(square.x, square.y, trouble)
}

// Where patches overlap, or there's trouble already, the worst level counts.
pub fn Field.seeded(self, patch: Patch) -> Field {
  claim result.grid == @grid
  claim every square: Square, trouble: Trouble {
    result.at(square, trouble) >= @at(square, trouble)
  }

  claim every square: Square, trouble: Trouble {
    if @grid.has(square) {
      result.at(square, trouble) == max(@at(square, trouble), patch.level_at(square, trouble))
    }
  }

  field_from(@grid, (square, trouble) => {
    level = @level(square, trouble)
    if trouble == patch.trouble and patch.covers(square) { max(level, patch.level) } else { level }
  })
}

pub fn Field.treated(self, marks: Set<Mark>) -> Field {
  claim result.grid == @grid
  claim every mark: Mark {
    result.at(mark.square(), mark.trouble)
      == if marks.has(mark) { 0 } else { @at(mark.square(), mark.trouble) }
  }

  var rows = copy @rows
  for mark in marks {
    if not @grid.has(mark.square()) { continue }
    match mark.trouble {
      :dry => rows[mark.y][mark.x].dry = 0
      :weeds => rows[mark.y][mark.x].weeds = 0
    }
  }

  Field { grid: @grid, rows }
}

// Returns the field one night later.
pub fn Field.grown(self) -> Field {
  claim result.grid == @grid
  claim every square: Square, trouble: Trouble {
    before = @at(square, trouble)
    after = result.at(square, trouble)
    if 0 < before < worst_level { after == before + 1 } else { before <= after <= before + 1 }
  }

  // A healthy square catches trouble just when one of the four beside it is bad enough.
  claim every square: Square, trouble: Trouble {
    Square { x, y } = square
    is_exposed = @level_xy(x - 1, y, trouble) >= trouble.spreads_at
      or @level_xy(x + 1, y, trouble) >= trouble.spreads_at
      or @level_xy(x, y - 1, trouble) >= trouble.spreads_at
      or @level_xy(x, y + 1, trouble) >= trouble.spreads_at
    if @grid.has(square) and @at(square, trouble) == 0 {
      (result.at(square, trouble) > 0) == is_exposed
    }
  }

  field_from(@grid, (Square { x, y }, trouble) => {
    level = @level_xy(x, y, trouble)
    if level > 0 { return min(level + 1, worst_level) }
    worst_beside = max(
      max(@level_xy(x - 1, y, trouble), @level_xy(x + 1, y, trouble)),
      max(@level_xy(x, y - 1, trouble), @level_xy(x, y + 1, trouble)),
    )
    if worst_beside >= trouble.spreads_at { 1 } else { 0 }
  })
}

// A map for each kind of trouble, as lines from north to south.
pub data Maps is Json { dry: List<Text>, weeds: List<Text> }

// Returns the level's digit, or a dot for a healthy square.
pub fn symbol(level: Level) -> u8 {
  if level == 0 { '.' } else { '0' + u8(level) }
}

pub fn Field.map(self, trouble: Trouble) -> List<Text> {
  @grid.draw(square => symbol(@level(square, trouble)))
}
