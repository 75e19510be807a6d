// What a flight costs the battery, and whether it may be flown.
import json { Json }
import ./grid { Coordinate, Grid, Square }

// A higher drone is faster and its camera's pixels are wider, but it feels more of the wind.
// Airspeed is in decimeters a second, and a tile's side is in squares.
pub table Height | meters: Int | airspeed: Int | wind_tenths: Int | tile_side: Int {
  low            | 10          | 50            | 2                | 1
  medium         | 25          | 80            | 5                | 2
  high           | 50          | 120           | 10               | 4
}

const decimeters_per_square = 100
const watts = 100
const joules_per_meter_climbed = 20

// In meters a second, toward the east and toward the south. The strongest wind is a little under
// 10 m/s, so the drone can make headway at every height.
pub type WindSpeed = Int where -7 <= it <= 7
pub data Wind is Json { east: WindSpeed, south: WindSpeed }

pub type Charge = Int where 0 <= it <= 100_000
pub data Battery is Json { joules: Charge, reserve: Charge } where reserve < joules

pub data Waypoint is Json { x: Coordinate, y: Coordinate, height: Height }
pub type FlightPath = List<Waypoint> where 1 <= it.size <= 100

pub fn Waypoint.square(self) -> Square { Square { x: @x, y: @y } }

// The drone first climbs or sinks to `height`, and then flies straight. `start_meters` is how high
// it was before.
pub data Leg { from: Square, to: Square, height: Height, start_meters: Int }

// Returns a leg to each waypoint, and one more that flies home at the last waypoint's height.
pub fn round_trip(launch: Square, path: FlightPath) -> List<Leg> {
  claim result.size == path.size + 1
  claim result[0].from == launch and result[0].start_meters == 0 and result[path.size].to == launch
  claim result[path.size].height == path[path.size - 1].height
  claim every i in 0..path.size {
    result[i].to == path[i].square() and result[i].height == path[i].height
  }

  claim every i in 1..result.size {
    result[i].from == result[i - 1].to and result[i].start_meters == result[i - 1].height.meters
  }

  List.filled_by(path.size + 1, i => Leg {
    from: if i == 0 { launch } else { path[i - 1].square() },
    to: if i == path.size { launch } else { path[i].square() },
    height: path[min(i, path.size - 1)].height,
    start_meters: if i == 0 { 0 } else { path[i - 1].height.meters },
  })
}

// Whether flying for as long as `joules` last is enough for this leg: its end has to be within the
// drone's own range of where the wind would have carried it. Lengths are in decimeters times watts.
spec fn is_in_range(leg: Leg, wind: Wind, joules: Int) -> Bool {
  east = (leg.to.x - leg.from.x) * 10_000 - wind.east * leg.height.wind_tenths * joules
  south = (leg.to.y - leg.from.y) * 10_000 - wind.south * leg.height.wind_tenths * joules
  range = leg.height.airspeed * joules
  east * east + south * south <= range * range
}

fn Leg.cruise_joules(self, wind: Wind) -> Int {
  claim result >= 0 and is_in_range(self, wind, result)
  claim result == 0 or not is_in_range(self, wind, result - 1)

  east = (@to.x - @from.x) * decimeters_per_square * watts
  south = (@to.y - @from.y) * decimeters_per_square * watts
  (wind_east, wind_south) = (wind.east * @height.wind_tenths, wind.south * @height.wind_tenths)
  least_solution(
    @height.airspeed * @height.airspeed - wind_east * wind_east - wind_south * wind_south,
    east * wind_east + south * wind_south,
    east * east + south * south,
  )
}

// Returns the least n, from 0 up, for which a n² + 2 b n >= c.
fn least_solution(a: Int, b: Int, c: Int) -> Int {
  require a > 0, c > 0 or (c == 0 and b == 0)
  claim result >= 0 and a * result * result + 2 * b * result >= c
  claim result == 0 or a * (result - 1) * (result - 1) + 2 * b * (result - 1) < c

  discriminant = b * b + a * c
  root = root_rounded_up(discriminant)
  solution = (root - b).ceil_div(a)

  // Completing the square turns both claims into facts about the root.
  proof completed_square(a, b, c, solution)
  proof squares_keep_order(root, a * solution + b)
  proof squares_keep_order(a * (solution - 1) + b, root - 1)
  solution
}

fn root_rounded_up(n: Int) -> Int {
  require n >= 0
  claim result >= 0 and n <= result * result
  claim result == 0 or (result - 1) * (result - 1) < n

  floor = n.isqrt()
  if floor * floor == n { floor } else { floor + 1 }
}

proof fn squares_keep_order(a: Int, b: Int) {
  claim if -b <= a <= b or b <= a <= -b { a * a <= b * b }
}

proof fn completed_square(a: Int, b: Int, c: Int, n: Int) {
  require a > 0
  claim (a * n * n + 2 * b * n >= c) == ((a * n + b) * (a * n + b) >= b * b + a * c)
}

// A leg costs its climb, and then the fewest whole joules that reach its end. Sinking is free.
pub fn Leg.joules(self, wind: Wind) -> Int {
  spec climb = if @height.meters > @start_meters {
    20 * (@height.meters - @start_meters)
  } else {
    0
  }

  claim result >= climb and is_in_range(self, wind, result - climb)
  claim result == climb or not is_in_range(self, wind, result - climb - 1)

  max(@height.meters - @start_meters, 0) * joules_per_meter_climbed + @cruise_joules(wind)
}

// All that decides whether a path may be flown on one day.
pub data Conditions { grid: Grid, launch: Square, battery: Battery, wind: Wind }

pub fn Conditions.joules(self, path: FlightPath) -> Int {
  claim result == round_trip(@launch, path).sum(leg => leg.joules(@wind))

  round_trip(@launch, path).sum(leg => leg.joules(@wind))
}

pub type Refusal = off_field | low_battery

pub fn Conditions.refusal(self, path: FlightPath) -> Refusal? {
  spec is_on_field = every point in path { point.x < @grid.width and point.y < @grid.height }
  claim (result is none) == (is_on_field and @battery.joules - @joules(path) >= @battery.reserve)
  claim (result == :off_field) == not is_on_field

  if not path.all(point => @grid.has(point.square())) { return :off_field }
  if @joules(path) > @battery.joules - @battery.reserve { return :low_battery }
  none
}

// The harm to rule out: an accepted flight eats into the reserve somewhere along the way.
pub proof fn reserve_is_never_touched(conditions: Conditions, path: FlightPath, legs_flown: Int) {
  require conditions.refusal(path) is none, 0 <= legs_flown <= path.size + 1
  claim round_trip(conditions.launch, path)[..legs_flown].sum(leg => leg.joules(conditions.wind))
    <= conditions.battery.joules - conditions.battery.reserve

  legs = round_trip(conditions.launch, path)
  prove legs[legs_flown..].sum(leg => leg.joules(conditions.wind)) >= 0
}
