// Small values that several test files build by hand.
import ./field { Level, Mark, Patch, Radius, Trouble }
import ./flight { Wind }
import ./season { Day, Logbook, Outbreak }

pub const calm = Wind { east: 0, south: 0 }

// Unless it's told otherwise, it covers one square and breaks out on the first day.
pub fn outbreak(
  trouble: Trouble,
  x: Int,
  y: Int,
  level: Level,
  radius: Radius = 0,
  day: Day = 1,
) -> Outbreak {
  Outbreak { day, patch: Patch { trouble, x, y, radius, level } }
}

pub fn weeds_mark(x: Int, y: Int) -> Mark { Mark { trouble: :weeds, x, y } }
pub fn dry_mark(x: Int, y: Int) -> Mark { Mark { trouble: :dry, x, y } }

pub fn add_mark(edit logbook: Logbook, day: Day, mark: Mark) {
  logbook.marks.get_or_insert(day, Set()).add(mark)
}
