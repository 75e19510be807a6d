import ./field { Patch }
import ./flight { Battery, Height }
import ./grid { Grid }
import ./samples { calm }

const strip = Conditions {
  grid: Grid { width: 12, height: 4 },
  launch: Square { x: 0, y: 0 },
  battery: Battery { joules: 5_000, reserve: 0 },
  wind: calm,
}

// There's trouble on the northern row, and both kinds are at its western end.
fn troubled_field() -> Field {
  var field = Field.healthy(strip.grid)
  for (trouble, x, level) in [(Trouble.weeds, 0, 8), (:dry, 0, 1), (:weeds, 5, 1), (:dry, 10, 9)] {
    field = field.seeded(Patch { trouble, x, y: 0, radius: 0, level })
  }

  field
}

fn hovering(heights: [Height]) -> Summary {
  path: FlightPath = heights.map(height => Waypoint { x: 0, y: 0, height })
  Survey.of(strip, troubled_field(), path).summary
}

fn Summary.counts(self) -> [Int; 4] { [@spotted, @too_faint, @unseen, @false_alarms] }

test "a square counts once for each kind of trouble, and a coarse reading raises false alarms" {
  expect hovering([:low]).counts() == [2, 0, 2, 0]
  expect hovering([:high]).counts() == [1, 2, 1, 15]
}

test "a square's finest reading counts, whichever was taken first" {
  both = hovering(each([Height.low, :high], [Height.high, :low]))
  expect both.counts() == [2, 1, 1, 12] and both.squares_seen == 32 and both.joules_used == 1_000
}

test "a drone on the ground uses and sees nothing" {
  summary = Survey.of(strip, troubled_field(), none).summary
  expect summary.path.is_empty() and summary.joules_used == 0 and summary.squares_seen == 0
  expect summary.counts() == [0, 0, 4, 0]
}
