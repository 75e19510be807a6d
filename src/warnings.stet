// Which of a trainee's marks they're warned of, and why a warning is never wrong.
import ./access { Seat }
import ./camera { Shot, Tile }
import ./field { Field, Levels, Mark }
import ./grid { Grid }
import ./readings { Reading }
import ./season { Day }
import ./state { State }

// Whether the reading shows that the mark's square has none of its trouble. A 0 isn't enough,
// since an average of three squares or more rounds one level of 1 down to 0.
fn rules_out(reading: Reading, mark: Mark, grid: Grid) -> Bool {
  Reading { x, y, side, dry, weeds } = reading
  (width, height) = (min(side, grid.width - x), min(side, grid.height - y))
  level = Levels { dry, weeds }.of(mark.trouble)
  x <= mark.x < x + width and y <= mark.y < y + height and level == 0 and width * height <= 2
}

// Returns the marks that the day's flight has shown to be wasted. It mustn't judge them by the real
// field, or marking would be a way to scout with no battery.
pub fn among(state: State, seat: Seat, day: Day, marks: [Mark]) -> List<Mark> {
  // The harm to rule out: a trainee is warned off a mark that would have cleared trouble.
  claim every mark in result {
    marks.has(mark) and seat.field_on(state, day).at(mark.square(), mark.trouble) == 0
  }

  // Each wasted mark on a square that was seen from low is warned of.
  spec shots = seat.trainee.logbook.shots_on(day, seat.farm.setup.launch)
  claim every mark in marks {
    square = mark.square()
    is_seen = any shot in shots { shot.height is :low and shot.sees(square) }
    if seat.farm.setup.grid.has(square) and is_seen {
      result.has(mark) == (seat.field_on(state, day).at(square, mark.trouble) == 0)
    }
  }

  if not seat.trainee.logbook.flights.has(day) { return [] }
  (grid, readings) = (seat.farm.setup.grid, access.readings(state, seat, day))
  spec field = seat.field_on(state, day)
  prove every mark in marks {
    square = mark.square()
    is_seen = any shot in shots { shot.height is :low and shot.sees(square) }
    is_clean = field.at(square, mark.trouble) == 0
    if readings.any(reading => rules_out(reading, mark, grid)) {
      is_clean
    } else {
      not (grid.has(square) and is_seen and is_clean)
    }
  } by {
    what_is_ruled_out_is_absent(field, shots, mark)
    a_low_shot_rules_out_what_is_absent(field, shots, mark)
  }

  marks.filter(mark => readings.any(reading => rules_out(reading, mark, grid)))
}

// Warnings tell a trainee nothing that their readings haven't. The two states may differ in all
// else, even in the levels that were in view.
pub proof fn warnings_show_only_the_readings(
  a: State,
  seat_a: Seat,
  b: State,
  seat_b: Seat,
  day: Day,
  marks: [Mark],
) {
  require seat_a.farm.setup.grid == seat_b.farm.setup.grid
  require seat_a.trainee.logbook.flights.has(day) == seat_b.trainee.logbook.flights.has(day)
  claim if access.readings(a, seat_a, day) == access.readings(b, seat_b, day) {
    among(a, seat_a, day, marks) == among(b, seat_b, day, marks)
  }
}

// The harm to rule out: a reading rules out trouble that's really there.
pub proof fn what_is_ruled_out_is_absent(field: Field, shots: [Shot], mark: Mark) {
  claim if readings.of(field, shots).any(reading => rules_out(reading, mark, field.grid)) {
    field.at(mark.square(), mark.trouble) == 0
  }

  square = mark.square()
  prove every tile in camera.tiles_seen(field.grid, shots) {
    if rules_out(readings.read_tile(field, tile), mark, field.grid) {
      field.at(square, mark.trouble) == 0
    }
  } by {
    one_tile_is_right(field, tile, mark)
  }
}

// This is why: the marked square is one of the tile's one or two, and a level of 1 on it would
// round their average up to 1.
proof fn one_tile_is_right(field: Field, tile: Tile, mark: Mark) {
  require tile.starts_on(field.grid)
  claim if rules_out(readings.read_tile(field, tile), mark, field.grid) {
    field.at(mark.square(), mark.trouble) == 0
  }

  if rules_out(readings.read_tile(field, tile), mark, field.grid) {
    squares = tile.squares(field.grid)
    prove squares.has(mark.square())
  }
}

// A low shot leaves no doubt about a clean square that it sees.
pub proof fn a_low_shot_rules_out_what_is_absent(field: Field, shots: [Shot], mark: Mark) {
  spec square = mark.square()
  spec is_seen = any shot in shots { shot.height is :low and shot.sees(square) }
  claim if field.grid.has(square) and is_seen and field.at(square, mark.trouble) == 0 {
    readings.of(field, shots).any(reading => rules_out(reading, mark, field.grid))
  }

  if field.grid.has(square) and is_seen and field.at(square, mark.trouble) == 0 {
    tile = camera.tile_at(square, :low)
    prove camera.tiles_seen(field.grid, shots).has(tile)
    prove tile.squares(field.grid) == [square]
    prove rules_out(readings.read_tile(field, tile), mark, field.grid)
  }
}
