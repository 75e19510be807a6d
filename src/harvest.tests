import ./drawn { draw_season }
import ./field { Level, Mark, Trouble }
import ./model { Model }
import ./samples { add_mark, dry_mark, outbreak, weeds_mark }
import ./season { Day }

fn small_setup(days: Day) -> Setup {
  Setup { grid: Grid { width: 5, height: 5 }, launch: Square { x: 0, y: 0 }, days }
}

test "a square loses its level each evening, and each treatment costs five points" {
  outbreaks: Outbreaks = [outbreak(:weeds, 2, 2, level: 2)]

  // The weeds reach 2, 3 and 4, and on the last day there's a 1 on each side of them.
  expect Harvest.of(Logbook {}, small_setup(3), outbreaks)
    == Harvest { score: 2_487, crop: 2_487, treatments: 0, untended_crop: 2_487, full_crop: 2_500 }

  var logbook = Logbook {}
  add_mark(edit logbook, day: 2, weeds_mark(2, 2))
  add_mark(edit logbook, day: 2, dry_mark(0, 0))
  expect Harvest.of(logbook, small_setup(3), outbreaks)
    == Harvest { score: 2_488, crop: 2_498, treatments: 2, untended_crop: 2_487, full_crop: 2_500 }
}

test "a ruined field yields nothing, and no less" {
  outbreaks: Outbreaks = [outbreak(:weeds, 2, 2, level: 9), outbreak(:dry, 2, 2, level: 9)]
  expect Harvest.of(Logbook {}, small_setup(30), outbreaks).crop == 0
}

type Small = Int where 0 <= it < 5
data Event { is_mark: Bool, trouble: Trouble, x: Small, y: Small, level: Level, days_in: Small }

test "one more treatment never lowers any square's crop" (events: List<Event>, last: Event) {
  var logbook = Logbook {}
  var outbreaks: Outbreaks = [outbreak(last.trouble, last.x, last.y, last.level)]
  for Event { is_mark, trouble, x, y, level, days_in } in events.first_items(49) {
    if is_mark {
      add_mark(edit logbook, 1 + days_in, Mark { trouble, x, y })
    } else {
      outbreaks.push(outbreak(trouble, x, y, level, day: 1 + days_in))
    }
  }

  before = crop_rows(logbook, small_setup(9), outbreaks)
  add_mark(edit logbook, 1 + last.days_in, Mark { trouble: last.trouble, x: last.x, y: last.y })
  for y, row in crop_rows(logbook, small_setup(9), outbreaks) {
    for x, crop in row { expect crop >= before[y][x] }
  }
}

test "a drawn season's harvest agrees with the model, square by square" (seed: u32, days: Day) {
  (logbook, setup, outbreaks) = draw_season(seed, days)
  expected = Model(logbook, setup, outbreaks)
  expect Harvest.of(logbook, setup, outbreaks) == expected.harvest()
  expect crop_rows(logbook, setup, outbreaks) == List.filled_by(
    setup.grid.height,
    y => List.filled_by(setup.grid.width, x => expected.crop_at(x, y)),
  )
}
