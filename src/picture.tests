import ./field { Mark, Patch, Trouble }
import ./flight { Waypoint }
import ./season { Logbook, Outbreak }

const launch = Square { x: 0, y: 0 }

fn worst_at(trouble: Trouble, x: Int, y: Int) -> Outbreak {
  Outbreak { patch: Patch { trouble, x, y, radius: 0, level: 9 } }
}

// The drone sees the four northwest squares. It finds the weeds, and misses the dry ground.
fn sample_day() -> Frame {
  setup = Setup { grid: Grid { width: 6, height: 4 }, launch, days: 1 }
  var logbook = Logbook {}
  logbook.flights[1] = [Waypoint { x: 0, y: 0, height: :low }]
  logbook.marks[1] =
    Set.of([Mark { trouble: :weeds, x: 1, y: 0 }, Mark { trouble: :weeds, x: 4, y: 3 }])
  replay.frames(logbook, setup, [worst_at(:weeds, 1, 0), worst_at(:dry, 4, 3)])[0]
}

test "a day's panel shades what was out of view, and keeps missed trouble bright" {
  drawing = day_panel(sample_day(), launch).text()
  shaded = crop_green.toward(shade, 45)
  for (outline, color) in [
    ("M1 0h1v1H1", weed_purple),
    ("M0 1h2v1H0", crop_green),
    ("M2 1h4v1H2", shaded),
    ("M4 3h1v1H4", dry_amber),
  ] {
    expect drawing.contains("d='{outline}' fill='{color.hex()}'")
  }
}

test "a mark that hit is a ring, and one for the wrong trouble is a cross" {
  drawing = day_panel(sample_day(), launch).text()
  expect drawing.contains("M1.5 0.15a") and not drawing.contains("M1.2 0.2l")
  expect drawing.contains("M4.2 3.2l") and not drawing.contains("M4.5 3.15a")
}

test "the crop's panel is brown where the crop was lost" {
  grid = Grid { width: 6, height: 4 }
  crop_rows = grid.rows(square => if square.x == 3 and square.y == 1 { 0 } else { 100 })
  totals = Harvest {
    score: 2_300,
    crop: 2_300,
    treatments: 0,
    untended_crop: 2_300,
    full_crop: 2_400,
  }

  drawing = crop_panel(grid, crop_rows, totals).text()
  expect drawing.contains("d='M3 1h1v1H3' fill='{bare_soil.hex()}'")
  expect drawing.count(bare_soil.hex()) == 1 and drawing.contains(">100 points of crop lost")
}
