// The path that a flight would have taken if it had all been at one height.
import ./camera
import ./flight { Conditions, FlightPath, Height, Waypoint }

// Returns the same waypoints at `height`, turning back early if they'd be refused. It's none if the
// drone has to stay on the ground.
pub fn path_at(conditions: Conditions, flown: FlightPath, height: Height) -> FlightPath? {
  planned: FlightPath = flown.map(point => Waypoint { ..point, height })
  kept = most_accepted(conditions, planned)
  if kept == planned.size { return planned }

  // A leg's squares zigzag about its line, so a farther one can cost less than a nearer one.
  next_leg = flight.round_trip(conditions.launch, planned)[kept]
  for shot in reverse camera.shots_along(next_leg) {
    path: FlightPath = planned[..kept] + [Waypoint { x: shot.square.x, y: shot.square.y, height }]
    if shot.square != next_leg.from and conditions.refusal(path) is none { return path }
  }

  if kept == 0 { none } else { planned[..kept] }
}

// Returns the most waypoints, from the first, that would be accepted as a flight.
fn most_accepted(conditions: Conditions, planned: FlightPath) -> Int {
  for count in reverse 1..planned.size + 1 {
    if conditions.refusal(copy planned[..count]) is none { return count }
  }

  0
}
