// The route that marks squares for treatment.
import error
import json { Json }
import server/http { Request, Response, SignedIn }
import server/verbs { Verbs }
import ./access
import ./field { Mark }
import ./season { Day }
import ./state { database }
import ./warnings

pub fn add_routes(edit router: http.Router<Text>) {
  router.write("PUT /farms/:farm/days/:day/marks", set_marks)
}

data Marks is Json { marks: List<Mark> }
data MarksReply is Json { marks: List<Mark>, warnings: List<Mark> }

// Replaces today's marks.
fn set_marks(
  caller: SignedIn<Text>,
  request: Request,
  farm: Str,
  day: Day,
  wanted: Marks,
) -> Response {
  marks = Set.of(wanted.marks)
  database.write(request, caller, (state, tx) => {
    seat = access.own_seat(state, tx.user_id, farm)
    seat.farm.check_is_today(day)
    (grid, limit) = (seat.farm.setup.grid, seat.farm.setup.treatments_per_day)
    is_on_field = marks.all(mark => grid.has(mark.square()))
    error.check(is_on_field, "A mark is off the field.", code: "off_field")
    if marks.size > limit {
      fail error.new(422, "This farm has {limit} treatments a day.", code: "too_many_marks")
    }

    var trainee = seat.trainee
    trainee.logbook.marks[day] = marks
    state.trainees.put(seat.key(), trainee)
    saved = marks.keys()
    http.json_of(200, MarksReply {
      marks: saved,
      warnings: warnings.among(state, seat, day, saved),
    })
  })
}
