// The routes that plan a flight, fly it and look back at it.
import error
import json { Json }
import server/http { Created, Reply, Request, Response, SignedIn }
import server/verbs { Verbs }
import ./access { Seat }
import ./camera
import ./chart { Chart }
import ./field { Maps, Trouble }
import ./flight { FlightPath, Refusal, Wind }
import ./grid { Square }
import ./readings { Reading }
import ./season { Day }
import ./state { database, State }
import ./track

pub fn add_routes(edit router: http.Router<Text>) {
  router.read("POST /farms/:farm/days/:day/quote", quote)
  router.write("POST /farms/:farm/days/:day/flight", fly)
  router.read("GET /farms/:farm/trainees/:trainee/flights/:day", show)
}

data Plan is Json { path: FlightPath }

// `joules_left` is negative for a path that would run the battery flat.
data Quote { joules_used: Int, joules_left: Int, squares_seen: Int, refusal: Refusal? }
Quote is Json { writes_null = true }

// A quote is free, for any day of the season, since it says nothing about what's in the field.
fn quote(caller: SignedIn<Text>, request: Request, farm: Str, day: Day, plan: Plan) -> Quote {
  database.read(request, state => {
    setup = access.viewer(state, caller.id, farm).farm.setup
    if day > setup.days { fail error.not_found() }
    conditions = setup.conditions(day)
    joules_used = conditions.joules(plan.path)
    Quote {
      joules_used,
      joules_left: setup.battery.joules - joules_used,
      squares_seen: camera.coverage(setup.grid, track.shots_of(setup.launch, plan.path)),
      refusal: conditions.refusal(plan.path),
    }
  })
}

fn fly(caller: SignedIn<Text>, request: Request, farm: Str, day: Day, plan: Plan) -> Response {
  database.write(request, caller, (state, tx) => {
    seat = access.own_seat(state, tx.user_id, farm)
    seat.farm.check_is_today(day)
    if state.has_flown_today(seat.key()) {
      fail error.conflict("You have already flown today.", code: "already_flown")
    }

    check_can_fly(seat.farm.setup.conditions(day), plan.path)
    var trainee = seat.trainee
    trainee.logbook.flights[day] = plan.path
    state.trainees.put(seat.key(), trainee)
    state.use_up_flight(seat.key())
    Created(report(state, access.own_seat(state, tx.user_id, farm), day)).respond()
  })
}

fn check_can_fly(conditions: flight.Conditions, path: FlightPath) {
  match conditions.refusal(path) else return {
    :off_field => fail error.bad_request("A waypoint is off the field.", code: "off_field")
    :low_battery => {
      (needed, usable) =
        (conditions.joules(path), conditions.battery.joules - conditions.battery.reserve)
      fail error.new(
        422,
        "Flying this and coming home takes {needed} joules, and you have {usable} above the reserve.",
        code: "low_battery",
      )
    }
  }
}

fn show(
  caller: SignedIn<Text>,
  request: Request,
  farm: Str,
  trainee: Str,
  day: Day,
) -> FlightReport {
  database.read(request, state => {
    report(state, access.seat(state, access.viewer(state, caller.id, farm), trainee), day)
  })
}

data FlightReport is Json {
  day: Day,
  wind: Wind,
  path: FlightPath,
  joules_used: Int,
  joules_left: Int,
  squares_seen: Int,
  maps: Maps,
  readings: List<Reading>,
}

fn report(state: State, seat: Seat, day: Day) -> FlightReport {
  // No refusal can give the field away.
  claim succeeds == seat.trainee.logbook.flights.has(day)

  // It's about that day's saved flight, in that day's wind, over that day's field.
  claim if succeeds {
    (rules, flown) = (seat.farm.setup, result.path)
    shots = track.shots_of(rules.launch, flown)
    seat.trainee.logbook.flights.get(day) == flown
      and result.joules_used == rules.conditions(day).joules(flown)
      and result.joules_used + result.joules_left == rules.battery.joules
      and result.squares_seen == camera.coverage(rules.grid, shots)
      and result.readings == readings.of(seat.field_on(state, day), shots)
  }

  setup = seat.farm.setup
  path = error.found(seat.trainee.logbook.flights.get(day))
  joules_used = setup.conditions(day).joules(path)
  readings = access.readings(state, seat, day)
  chart = Chart.of(setup.grid, readings)
  FlightReport {
    day,
    wind: setup.wind(day),
    path,
    joules_used,
    joules_left: setup.battery.joules - joules_used,
    squares_seen: camera.coverage(setup.grid, track.shots_of(setup.launch, path)),
    maps: Maps { dry: chart.map(:dry), weeds: chart.map(:weeds) },
    readings,
  }
}

// A whole report, with its maps and counts, depends only on the setup, the path and the levels that
// were in view. The two states may differ in all else, such as outbreaks and classmates' seasons.
pub proof fn a_report_ignores_the_unseen(
  a: State,
  seat_a: Seat,
  b: State,
  seat_b: Seat,
  day: Day,
  path: FlightPath,
) {
  require seat_a.farm.setup == seat_b.farm.setup
  require seat_a.trainee.logbook.flights.get(day) == path
  require seat_b.trainee.logbook.flights.get(day) == path
  require every square: Square, trouble: Trouble {
    if any shot in track.shots_of(seat_a.farm.setup.launch, path) { shot.sees(square) } {
      seat_a.field_on(a, day).at(square, trouble) == seat_b.field_on(b, day).at(square, trouble)
    }
  }

  claim if report(a, seat_a, day) returns first {
    if report(b, seat_b, day) returns second { first == second }
  }

  readings.readings_ignore_the_unseen(
    seat_a.field_on(a, day),
    seat_b.field_on(b, day),
    track.shots_of(seat_a.farm.setup.launch, path),
  )
}
