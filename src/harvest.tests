import ./field { Level, Mark, Patch, Trouble }
import ./model { Model }
import ./season { Day, Outbreak }

fn small_setup(days: Day) -> Setup {
  Setup { grid: Grid { width: 5, height: 5 }, launch: Square { x: 0, y: 0 }, days }
}

fn spot(trouble: Trouble, x: Int, y: Int, level: Level, day: Day = 1) -> Outbreak {
  Outbreak { day, patch: Patch { trouble, x, y, radius: 0, level } }
}

fn Logbook.mark(edit self, day: Day, mark: Mark) { @marks.get_or_insert(day, Set()).add(mark) }

test "a square loses its level each evening, and each treatment costs five points" {
  outbreaks: Outbreaks = [spot(:weeds, 2, 2, level: 2)]

  // The weeds reach 2, 3 and 4, and on the last day there's a 1 on each side of them.
  expect Harvest.of(Logbook {}, small_setup(3), outbreaks)
    == Harvest { score: 2_487, crop: 2_487, treatments: 0, untended_crop: 2_487, full_crop: 2_500 }

  var logbook = Logbook {}
  logbook.mark(2, Mark { trouble: :weeds, x: 2, y: 2 })
  logbook.mark(2, Mark { trouble: :dry, x: 0, y: 0 })
  expect Harvest.of(logbook, small_setup(3), outbreaks)
    == Harvest { score: 2_488, crop: 2_498, treatments: 2, untended_crop: 2_487, full_crop: 2_500 }
}

test "a ruined field yields nothing, and no less" {
  outbreaks: Outbreaks = [spot(:weeds, 2, 2, level: 9), spot(:dry, 2, 2, level: 9)]
  expect Harvest.of(Logbook {}, small_setup(30), outbreaks).crop == 0
}

type Small = Int where 0 <= it < 5
data Event { is_mark: Bool, trouble: Trouble, x: Small, y: Small, level: Level, days_in: Small }

test "one more treatment never lowers any square's crop" (events: List<Event>, last: Event) {
  var logbook = Logbook {}, outbreaks: Outbreaks = [spot(last.trouble, last.x, last.y, last.level)]
  for Event { is_mark, trouble, x, y, level, days_in } in events.first_items(49) {
    if is_mark {
      logbook.mark(1 + days_in, Mark { trouble, x, y })
    } else {
      outbreaks.push(spot(trouble, x, y, level, day: 1 + days_in))
    }
  }

  before = crop_rows(logbook, small_setup(9), outbreaks)
  logbook.mark(1 + last.days_in, Mark { trouble: last.trouble, x: last.x, y: last.y })
  for y, row in crop_rows(logbook, small_setup(9), outbreaks) {
    for x, crop in row { expect crop >= before[y][x] }
  }
}

test "a drawn season's harvest agrees with the model, square by square" (seed: u32, days: Day) {
  (logbook, setup, outbreaks) = model.draw_season(seed, days)
  expected = Model(logbook, setup, outbreaks)
  expect Harvest.of(logbook, setup, outbreaks) == expected.harvest()
  expect crop_rows(logbook, setup, outbreaks) == List.filled_by(
    setup.grid.height,
    y => List.filled_by(setup.grid.width, x => expected.crop_at(x, y)),
  )
}
