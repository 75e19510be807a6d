// The route that marks squares for treatment.
import error
import json { Json }
import server/http { Request, Response, SignedIn }
import server/verbs { Verbs }
import ./access { Seat }
import ./camera
import ./field { Mark }
import ./season { Day }
import ./state { database, State }

pub fn add_routes(edit router: http.Router<Text>) {
  router.write("PUT /farms/:farm/days/:day/marks", set_marks)
}

data Marks is Json { marks: List<Mark> }
data MarksReply is Json { marks: List<Mark>, warnings: List<Mark> }

// Replaces today's marks.
fn set_marks(
  caller: SignedIn<Text>,
  request: Request,
  farm: Str,
  day: Day,
  wanted: Marks,
) -> Response {
  marks = Set.of(wanted.marks)
  database.write(request, caller, (state, tx) => {
    seat = access.own_seat(state, tx.user_id, farm)
    seat.farm.check_is_today(day)
    (grid, limit) = (seat.farm.setup.grid, seat.farm.setup.treatments_per_day)
    is_on_field = marks.all(mark => grid.has(mark.square()))
    error.check(is_on_field, "A mark is off the field.", code: "off_field")
    if marks.size > limit {
      fail error.new(422, "This farm has {limit} treatments a day.", code: "too_many_marks")
    }

    var trainee = seat.trainee
    trainee.logbook.marks[day] = marks
    state.trainees.put(seat.key(), trainee)
    saved = marks.keys()
    http.json_of(200, MarksReply { marks: saved, warnings: warnings(state, seat, day, saved) })
  })
}

// Returns the marks that the day's flight has shown to be wasted. It mustn't judge them by the real
// field, or marking would be a way to scout with no battery.
fn warnings(state: State, seat: Seat, day: Day, marks: [Mark]) -> List<Mark> {
  // The harm to rule out: a trainee is warned off a mark that would have cleared trouble.
  claim every mark in result {
    marks.has(mark) and seat.field_on(state, day).at(mark.square(), mark.trouble) == 0
  }

  // Each wasted mark on a square that was seen from low is warned of.
  spec shots = seat.trainee.logbook.shots_on(day, seat.farm.setup.launch)
  claim every mark in marks {
    square = mark.square()
    is_seen = any shot in shots { shot.height is :low and shot.sees(square) }
    if seat.farm.setup.grid.has(square) and is_seen {
      result.has(mark) == (seat.field_on(state, day).at(square, mark.trouble) == 0)
    }
  }

  if not seat.trainee.logbook.flights.has(day) { return [] }
  (grid, readings) = (seat.farm.setup.grid, access.readings(state, seat, day))
  spec field = seat.field_on(state, day)
  prove every mark in marks {
    square = mark.square()
    is_seen = any shot in shots { shot.height is :low and shot.sees(square) }
    is_clean = field.at(square, mark.trouble) == 0
    if readings.any(reading => reading.rules_out(mark, grid)) {
      is_clean
    } else {
      not (grid.has(square) and is_seen and is_clean)
    }
  } by {
    camera.what_is_ruled_out_is_absent(field, shots, mark)
    camera.a_low_shot_rules_out_what_is_absent(field, shots, mark)
  }

  marks.filter(mark => readings.any(reading => reading.rules_out(mark, grid)))
}

// Warnings tell a trainee nothing that their readings haven't. The two states may differ in all
// else, even in the levels that were in view.
pub proof fn warnings_show_only_the_readings(
  a: State,
  seat_a: Seat,
  b: State,
  seat_b: Seat,
  day: Day,
  marks: [Mark],
) {
  require seat_a.farm.setup.grid == seat_b.farm.setup.grid
  require seat_a.trainee.logbook.flights.has(day) == seat_b.trainee.logbook.flights.has(day)
  claim if access.readings(a, seat_a, day) == access.readings(b, seat_b, day) {
    warnings(a, seat_a, day, marks) == warnings(b, seat_b, day, marks)
  }
}
