// The path that a flight would have taken if it had all been at one height.
import ./flight { Conditions, FlightPath, Height, Waypoint }
import ./track

// Returns the same waypoints at `height`, turning back early if they'd be refused. It's none if the
// drone has to stay on the ground.
pub fn path_at(conditions: Conditions, flown: FlightPath, height: Height) -> FlightPath? {
  // The harm to rule out: a trial shows a flight that wouldn't have been allowed.
  claim if result is some(path) {
    conditions.refusal(path) is none and every point in path { point.height == height }
  }

  // It keeps every run of waypoints, from the first, that would be accepted.
  spec same = all_at(flown, height)
  claim if conditions.refusal(same) is none { result == same }
  claim every count in 1..=same.size {
    if conditions.refusal(same[..count]) is none {
      result is some(path) and path.size >= count and path[..count] == same[..count]
    }
  }

  planned = all_at(flown, height)
  kept = most_accepted(conditions, planned)
  if kept == planned.size { return planned }

  // A leg's squares zigzag about its line, so a farther one can cost less than a nearer one.
  next_leg = flight.round_trip(conditions.launch, planned)[kept]
  for shot in reverse track.shots_along(next_leg) {
    path: FlightPath = planned[..kept] + [Waypoint { x: shot.square.x, y: shot.square.y, height }]
    if shot.square != next_leg.from and conditions.refusal(path) is none { return path }
  }

  if kept == 0 { none } else { planned[..kept] }
}

fn all_at(path: FlightPath, height: Height) -> FlightPath {
  claim result.size == path.size
  claim every i, point in result {
    point.square() == path[i].square() and point.height == height
  }

  path.map(point => Waypoint { ..point, height })
}

// Returns the most waypoints, from the first, that would be accepted as a flight.
fn most_accepted(conditions: Conditions, planned: FlightPath) -> Int {
  claim 0 <= result <= planned.size
  claim result == 0 or conditions.refusal(planned[..result]) is none
  claim every count in result + 1..=planned.size {
    conditions.refusal(planned[..count]) is not none
  }

  for count in reverse 1..planned.size + 1 {
    if conditions.refusal(copy planned[..count]) is none { return count }
  }

  0
}
