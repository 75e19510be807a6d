// The drone's track: the squares along a flight at which the camera takes a picture.
import ./camera { Shot }
import ./flight { FlightPath, Leg }
import ./grid { Coordinate, Square }

// Whether the shot is at the leg's height, between its ends, and within half a square of its line.
spec fn is_on(shot: Shot, leg: Leg) -> Bool {
  (east, south) = (leg.to.x - leg.from.x, leg.to.y - leg.from.y)
  cross_product = (shot.square.x - leg.from.x) * south - (shot.square.y - leg.from.y) * east
  shot.height == leg.height
    and min(leg.from.x, leg.to.x) <= shot.square.x <= max(leg.from.x, leg.to.x)
    and min(leg.from.y, leg.to.y) <= shot.square.y <= max(leg.from.y, leg.to.y)
    and 2 * cross_product.abs() <= max(east.abs(), south.abs())
}

// A step goes to any of the eight squares around.
spec fn steps_between(a: Square, b: Square) -> Int { max((a.x - b.x).abs(), (a.y - b.y).abs()) }

// The camera runs for the whole flight, including the way home.
pub fn shots_of(launch: Square, path: FlightPath) -> List<Shot> {
  claim every shot in result {
    any leg in flight.round_trip(launch, path) { is_on(shot, leg) }
  }

  claim every leg in flight.round_trip(launch, path) {
    result.has(Shot { square: leg.from, height: leg.height })
      and result.has(Shot { square: leg.to, height: leg.height })
  }

  // There are no gaps.
  claim every leg in flight.round_trip(launch, path) {
    every step in 0..=steps_between(leg.from, leg.to) {
      any shot in result {
        is_on(shot, leg) and steps_between(leg.from, shot.square) == step
      }
    }
  }

  flight.round_trip(launch, path).flat_map(shots_along)
}

// Returns a shot at each end of the leg, and at the nearest square in each column or row between.
pub fn shots_along(leg: Leg) -> List<Shot> {
  claim every shot in result { is_on(shot, leg) }
  claim result.size >= 2
    and result[0].square == leg.from
    and result[result.size - 1].square == leg.to

  claim result.size > steps_between(leg.from, leg.to)
  claim every step in 0..=steps_between(leg.from, leg.to) {
    steps_between(leg.from, result[step].square) == step
  }

  steps = max(max((leg.to.x - leg.from.x).abs(), (leg.to.y - leg.from.y).abs()), 1)
  List.filled_by(steps + 1, step => {
    x = part_way(leg.from.x, leg.to.x, step, steps)
    y = part_way(leg.from.y, leg.to.y, step, steps)
    proof rounding_stays_near(
      leg.to.x - leg.from.x,
      leg.to.y - leg.from.y,
      x - leg.from.x,
      y - leg.from.y,
      step,
      steps,
    )
    proof each_step_goes_one_square(
      leg.to.x - leg.from.x,
      leg.to.y - leg.from.y,
      x - leg.from.x,
      y - leg.from.y,
      step,
      steps,
    )
    Shot { square: Square { x, y }, height: leg.height }
  })
}

// Rounds a half up in either direction, so that the way home is over the same squares.
fn part_way(from: Coordinate, to: Coordinate, step: Int, steps: Int) -> Int {
  require steps > 0, 0 <= step <= steps
  claim min(from, to) <= result <= max(from, to)
  claim -steps < 2 * ((result - from) * steps - (to - from) * step) <= steps

  (2 * (from * steps + (to - from) * step) + steps) / (2 * steps)
}

// The longer direction needs no rounding, so only the shorter one takes a shot off the line.
proof fn rounding_stays_near(east: Int, south: Int, x: Int, y: Int, step: Int, steps: Int) {
  require steps == max(max(east.abs(), south.abs()), 1)
  require -steps < 2 * (x * steps - east * step) <= steps
  require -steps < 2 * (y * steps - south * step) <= steps
  claim 2 * (x * south - y * east).abs() <= max(east.abs(), south.abs())

  // Whichever way the leg mainly heads, it goes exactly one square that way in each step.
  if east == steps {
    prove x == step
  } else if east == -steps {
    prove x == -step
  } else if south == steps {
    prove y == step
  } else if south == -steps {
    prove y == -step
  }
}

// The longer direction goes one square in each step, and the shorter one never gets ahead of it.
proof fn each_step_goes_one_square(east: Int, south: Int, x: Int, y: Int, step: Int, steps: Int) {
  require steps == max(max(east.abs(), south.abs()), 1), step >= 0
  require -steps < 2 * (x * steps - east * step) <= steps
  require -steps < 2 * (y * steps - south * step) <= steps
  claim if east != 0 or south != 0 { max(x.abs(), y.abs()) == step }

  prove -steps * step <= east * step <= steps * step
}
