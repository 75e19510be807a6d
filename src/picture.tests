import ./drawn { draw_season }
import ./field { Trouble }
import ./flight { Waypoint }
import ./model { Model }
import ./samples { outbreak, weeds_mark }
import ./season { Logbook }

const launch = Square { x: 0, y: 0 }

// The drone sees the four northwest squares. It finds the weeds, and misses the dry ground.
fn sample_day() -> Frame {
  setup = Setup { grid: Grid { width: 6, height: 4 }, launch, days: 1 }
  var logbook = Logbook {}
  logbook.flights[1] = [Waypoint { x: 0, y: 0, height: :low }]
  logbook.marks[1] = Set.of([weeds_mark(1, 0), weeds_mark(4, 3)])
  replay.frames(logbook, setup, [
    outbreak(:weeds, 1, 0, level: 9),
    outbreak(:dry, 4, 3, level: 9),
  ])[0]
}

test "a day's panel shades what was out of view, and keeps missed trouble bright" {
  drawing = day_panel(sample_day(), launch).text()
  shaded = crop_green.toward(shade, 45)
  for (outline, color) in [
    ("M1 0h1v1H1", weed_purple),
    ("M0 1h2v1H0", crop_green),
    ("M2 1h4v1H2", shaded),
    ("M4 3h1v1H4", dry_amber),
  ] {
    expect drawing.contains("d='{outline}' fill='{color.hex()}'")
  }
}

test "a mark that hit is a ring, and one for the wrong trouble is a cross" {
  drawing = day_panel(sample_day(), launch).text()
  expect drawing.contains("M1.5 0.15a") and not drawing.contains("M1.2 0.2l")
  expect drawing.contains("M4.2 3.2l") and not drawing.contains("M4.5 3.15a")
}

test "the crop's panel is brown where the crop was lost" {
  grid = Grid { width: 6, height: 4 }
  crop_rows = grid.rows(square => if square.x == 3 and square.y == 1 { 0 } else { 100 })
  totals = Harvest {
    score: 2_300,
    crop: 2_300,
    treatments: 0,
    untended_crop: 2_300,
    full_crop: 2_400,
  }

  drawing = crop_panel(grid, crop_rows, totals).text()
  expect drawing.contains("d='M3 1h1v1H3' fill='{bare_soil.hex()}'")
  expect drawing.count(bare_soil.hex()) == 1 and drawing.contains(">100 points of crop lost")
}

fn between(text: Str, before: Str, after: Str) -> Text {
  rest = text.cut_text(before).1 else panic("the shape has no {before}")
  rest.cut_text(after).0
}

fn number_between(text: Str, before: Str, after: Str) -> F64 {
  between(text, before, after).to_float() else panic("the shape isn't a rectangle")
}

// It's measured in squares.
data Rectangle { left: F64, top: F64, width: F64, height: F64, fill: Text }

// Returns a panel's filled shapes, in the order that they're painted.
fn rectangles(drawing: Html) -> List<Rectangle> {
  shapes = drawing.text().split_text("<path ").filter(shape => shape.contains("fill='#"))
  shapes.map(shape => Rectangle {
    left: number_between(shape, "M", " "),
    top: number_between(shape, " ", "h"),
    width: number_between(shape, "h", "v"),
    height: number_between(shape, "v", "H"),
    fill: between(shape, "fill='", "'"),
  })
}

// Returns the colors that end up showing on a square, from its top to its bottom.
fn colors_on(painted: [Rectangle], square: Square) -> List<Text> {
  var colors = [0.1, 0.4, 0.6, 0.9].map(down => {
    (x, y) = (F64(square.x) + 0.5, F64(square.y) + down)
    uppermost =
      painted.last_where(it => it.left < x < it.left + it.width and it.top < y < it.top + it.height)
    uppermost?.fill else "bare"
  })

  colors.dedup()
  colors
}

// Each kind that's there has the color that it would have alone, whatever else is on the square.
fn colors_for(dry: Int, weeds: Int, was_seen: Bool) -> List<Text> {
  ground = if was_seen { crop_green } else { crop_green.toward(shade, 45) }
  stains = [(dry_amber, dry), (weed_purple, weeds)].filter(((_, level)) => level > 0)
  if stains.is_empty() { return [ground.hex()] }
  stains.map(((stain, level)) => ground.toward(stain, 45 + 55 * level / 9).hex())
}

test "each day's map shows each kind of trouble on each square, at its own level" (seed: u32) {
  (logbook, setup, outbreaks) = draw_season(seed, days: 4)
  expected = Model(logbook, setup, outbreaks)
  for frame in replay.frames(logbook, setup, outbreaks) {
    painted = rectangles(day_panel(frame, setup.launch))
    (levels, seen) = (expected.replay(frame.day).levels, expected.chart(frame.day).dry)
    for square in setup.grid.squares() {
      Square { x, y } = square
      (dry, weeds) = (levels.dry[y][x].to_digit(10) else 0, levels.weeds[y][x].to_digit(10) else 0)
      expect colors_on(painted, square) == colors_for(dry, weeds, was_seen: seen[y][x] != '?')
    }
  }
}

test "a patch within one of the other kind shows both on its five squares, at any two levels" {
  (outer, inner) = each((Trouble.weeds, Trouble.dry), (Trouble.dry, Trouble.weeds))
  (outer_level, inner_level) = (each(1..=9), each(1..=9))
  setup = Setup { grid: Grid { width: 8, height: 8 }, launch, days: 1 }
  frames = replay.frames(Logbook {}, setup, [
    outbreak(outer, 3, 3, outer_level, radius: 2),
    outbreak(inner, 3, 3, inner_level, radius: 1),
  ])

  painted = rectangles(day_panel(frames[0], launch))
  shared = [(3, 3), (2, 3), (4, 3), (3, 2), (3, 4)]
  around = [(1, 3), (5, 3), (3, 1), (3, 5), (2, 2), (4, 2), (2, 4), (4, 4)]
  for (x, y) in shared[..] + around {
    within = if shared.has((x, y)) { inner_level } else { 0 }
    (dry, weeds) = if inner is :dry { (within, outer_level) } else { (outer_level, within) }
    expect colors_on(painted, Square { x, y }) == colors_for(dry, weeds, was_seen: false)
  }
}
