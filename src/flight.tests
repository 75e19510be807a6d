import ./samples { calm }

fn conditions(
  wind: Wind,
  battery: Battery = Battery { joules: 9_000, reserve: 1_000 },
) -> Conditions {
  Conditions { grid: Grid { width: 32, height: 16 }, launch: Square { x: 0, y: 0 }, battery, wind }
}

fn east_to(x: Coordinate, height: Height) -> FlightPath { [Waypoint { x, y: 0, height }] }

test "a flight pays for the climb, the way out and the way home" {
  // 120 m each way at 5 m/s is 48 s, and at 12 m/s it's 20 s.
  expect conditions(calm).joules(east_to(12, :low)) == 200 + 4_800
  expect conditions(calm).joules(east_to(12, :high)) == 1_000 + 2_000
  expect conditions(calm).joules(east_to(0, :medium)) == 500
}

test "each climb is paid for, and sinking is free" {
  path: FlightPath = east_to(0, :high) + east_to(0, :low) + east_to(0, :medium)
  expect conditions(calm).joules(path) == 1_000 + 0 + 300
}

test "a tailwind out doesn't pay for the headwind home" {
  // 180 m at 18 m/s, and then at 6 m/s.
  expect conditions(Wind { east: 6, south: 0 }).joules(east_to(18, :high)) == 1_000 + 1_000 + 3_000
}

test "a flight may land with exactly the reserve, and no less" {
  path = east_to(12, :low)
  expect conditions(calm, Battery { joules: 6_000, reserve: 1_000 }).refusal(path) is none
  expect conditions(calm, Battery { joules: 6_000, reserve: 1_001 }).refusal(path) == :low_battery
}

test "a waypoint off the field is refused" {
  expect conditions(calm).refusal(east_to(31, :high)) is none
  expect conditions(calm).refusal(east_to(32, :high)) == :off_field
}

// A pilot's wind triangle, in meters and seconds, with the figures from README.md.
fn seconds_by_wind_triangle(leg: Leg, wind: Wind) -> F64 {
  (airspeed, share) = match leg.height {
    :low => (5.0, 0.2)
    :medium => (8.0, 0.5)
    :high => (12.0, 1.0)
  }

  (east, south) = (F64(leg.to.x - leg.from.x) * 10.0, F64(leg.to.y - leg.from.y) * 10.0)
  distance = (east * east + south * south).sqrt()
  if distance == 0.0 { return 0.0 }
  tailwind = share * (F64(wind.east) * east + F64(wind.south) * south) / distance
  crosswind = share * (F64(wind.east) * south - F64(wind.south) * east) / distance
  distance / ((airspeed * airspeed - crosswind * crosswind).sqrt() + tailwind)
}

test "a leg costs what the wind triangle says, rounded up" (
  from: Square,
  to: Square,
  height: Height,
  wind: Wind,
) {
  leg = Leg { from, to, height, start_meters: height.meters }
  rounding = F64(leg.joules(wind)) - 100.0 * seconds_by_wind_triangle(leg, wind)
  expect -1e-6 < rounding < 1.0 + 1e-6
}

test "no wind makes a round trip cheaper than a calm" (to: Square, height: Height, wind: Wind) {
  path: FlightPath = [Waypoint { x: to.x, y: to.y, height }]
  expect conditions(wind).joules(path) >= conditions(calm).joules(path) - 1  // Each leg rounds up.
}
