// Outbreaks, marks, shots and farms that several test files use. drawn.tests has random seasons.
import json { Json }
import ./camera { Shot }
import ./field { Level, Mark, Patch, Radius, Trouble }
import ./flight { Battery, Height, Wind }
import ./grid { Grid, Square }
import ./season { Day, Logbook, Outbreak, Outbreaks, Setup }

pub const calm = Wind { east: 0, south: 0 }

// Unless it's told otherwise, it covers one square and breaks out on the first day.
pub fn outbreak(
  trouble: Trouble,
  x: Int,
  y: Int,
  level: Level,
  radius: Radius = 0,
  day: Day = 1,
) -> Outbreak {
  Outbreak { day, patch: Patch { trouble, x, y, radius, level } }
}

pub fn weeds_mark(x: Int, y: Int) -> Mark { Mark { trouble: :weeds, x, y } }
pub fn dry_mark(x: Int, y: Int) -> Mark { Mark { trouble: :dry, x, y } }

pub fn add_mark(edit logbook: Logbook, day: Day, mark: Mark) {
  logbook.marks.get_or_insert(day, Set()).add(mark)
}

// Its edges cut some tiles short.
pub const small_grid = Grid { width: 14, height: 9 }

pub fn shot_at(x: Int, y: Int, height: Height) -> Shot { Shot { square: Square { x, y }, height } }

// What an instructor sends to create a farm.
pub data NewFarm is Json { name: Text, setup: Setup, outbreaks: Outbreaks }

// Three days, of which the second is windy.
pub const small_farm = NewFarm {
  name: "Home",
  setup: Setup {
    grid: Grid { width: 24, height: 16 },
    launch: Square { x: 1, y: 1 },
    days: 3,
    winds: [calm, Wind { east: 6, south: 0 }],
    battery: Battery { joules: 5_000, reserve: 1_000 },
    treatments_per_day: 3,
  },
  outbreaks: [outbreak(:weeds, 10, 1, level: 3), outbreak(:dry, 20, 12, level: 2, day: 2)],
}

// One day on 8 × 8 squares, with no wind and the default battery.
pub const calm_farm = NewFarm {
  name: "Calm",
  setup: Setup {
    grid: Grid { width: 8, height: 8 },
    launch: Square { x: 0, y: 0 },
    days: 1,
    winds: [calm],
  },
  outbreaks: [outbreak(:weeds, 3, 1, level: 3)],
}
