import ./flight { Battery, Charge, Wind }
import ./grid { Grid, Square }
import ./samples { calm }

fn with_joules(joules: Charge, wind: Wind = calm) -> Conditions {
  Conditions {
    grid: Grid { width: 64, height: 64 },
    launch: Square { x: 0, y: 0 },
    battery: Battery { joules, reserve: 0 },
    wind,
  }
}

fn through(squares: [(Int, Int)], height: Height) -> FlightPath {
  squares.map(((x, y)) => Waypoint { x, y, height })
}

// Low down, the climb takes 200 joules, and so does each square in a calm.
fn low_trial(joules: Charge, squares: [(Int, Int)]) -> FlightPath? {
  path_at(with_joules(joules), through(squares, :high), :low)
}

test "a trial that would be accepted keeps every waypoint, all at its height" {
  flown: FlightPath = through([(2, 0)], :low) + through([(10, 3), (10, 3)], :high)
  height = each(Height.all)
  expect path_at(with_joules(9_000), flown, height) == through([(2, 0), (10, 3), (10, 3)], height)
}

test "a trial turns back at the farthest square that it can afford, to the joule" {
  expect low_trial(4_200, [(2, 0), (10, 0)]) == through([(2, 0), (10, 0)], :low)
  expect low_trial(4_199, [(2, 0), (10, 0)]) == through([(2, 0), (9, 0)], :low)
  expect low_trial(600, [(10, 0)]) == through([(1, 0)], :low)
}

test "a trial doesn't skip a waypoint that's too far to reach a later one" {
  expect low_trial(1_800, [(2, 0), (30, 0), (1, 0)]) == through([(2, 0), (4, 0)], :low)
}

test "a trial adds no waypoint if it can't get past the start of the next leg" {
  expect low_trial(1_399, [(2, 0), (2, 0), (10, 0)]) == through([(2, 0), (2, 0)], :low)
}

test "a trial stays on the ground unless it can reach a waypoint or leave the launch square" {
  expect low_trial(599, [(10, 0)]) is none
  expect low_trial(199, [(0, 0), (10, 0)]) is none
  expect low_trial(200, [(0, 0), (10, 0)]) == through([(0, 0)], :low)
}

test "a trial can have as many waypoints as a flight" {
  hovering = List.filled(99, (1, 0))
  expect low_trial(1_000, hovering + [(10, 0)]) == through(hovering + [(2, 0)], :low)
}

test "a trial goes past a square that it can't afford, if a farther one costs less" {
  // Turning back at (3, 1) would take 1,916 joules, and at (2, 1) it takes 1,896.
  expect low_trial(1_900, [(4, 0), (0, 2)]) == through([(4, 0), (2, 1)], :low)
}
