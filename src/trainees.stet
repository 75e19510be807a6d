// The routes for a farm's class.
import error
import json { Json }
import server/http { Created, Reply, Request, Response, SignedIn }
import server/verbs { Verbs }
import ./access { Seat }
import ./field { Mark }
import ./season { Day }
import ./state { database, Trainee }

pub fn add_routes(edit router: http.Router<Text>) {
  router.write("POST /farms/:farm/trainees", enroll)
  router.read("GET /farms/:farm/trainees", list)
  router.read("GET /farms/:farm/trainees/:trainee", show)
  router.write("DELETE /farms/:farm/trainees/:trainee", remove)
}

// `squares_seen` is the coverage of all the season's flights together.
data Progress is Json { id: Text, name: Text, days_flown: List<Day>, squares_seen: Int }

fn progress(seat: Seat) -> Progress {
  Trainee { name, logbook } = seat.trainee
  squares_seen = logbook.coverage(seat.farm.setup)
  Progress { id: seat.trainee_id, name, days_flown: logbook.flights.keys(), squares_seen }
}

data NewTrainee is Json { name: Text }

fn enroll(caller: SignedIn<Text>, request: Request, farm: Str, new: NewTrainee) -> Response {
  database.write(request, caller, (state, tx) => {
    instructor = access.instructor(state, tx.user_id, farm)
    if instructor.farm.is_over() {
      fail error.conflict("The season is over.", code: "season_over")
    }

    // A name is only a label here, so one that looks like an email address needn't be confirmed.
    member = tx.members.any_by_name(new.name)
      else fail error.bad_request("Nobody has signed up with that name.", code: "unknown_name")
    if state.trainees.has((farm, member.id)) {
      fail error.conflict("They're already enrolled.", code: "already_enrolled")
    }

    state.trainees.insert((farm, member.id), Trainee { name: member.name })
    Created(progress(access.seat(state, instructor, member.id))).respond()
  })
}

data Roster is Json { trainees: List<Progress> }

fn list(caller: SignedIn<Text>, request: Request, farm: Str) -> Roster {
  database.read(request, state => {
    Roster {
      trainees: access.class(state, access.instructor(state, caller.id, farm)).map(progress),
    }
  })
}

data DayMarks is Json { day: Day, marks: List<Mark> }
data LogbookReply is Json { trainee: Progress, treatments: List<DayMarks> }

fn show(caller: SignedIn<Text>, request: Request, farm: Str, trainee: Str) -> LogbookReply {
  database.read(request, state => {
    seat = access.seat(state, access.viewer(state, caller.id, farm), trainee)
    treatments =
      seat.trainee.logbook.marks.map((day, marks) => DayMarks { day, marks: marks.keys() })
    LogbookReply { trainee: progress(seat), treatments }
  })
}

// An instructor may remove anyone, and a trainee may leave.
fn remove(caller: SignedIn<Text>, request: Request, farm: Str, trainee: Str) -> Response {
  database.write(request, caller, (state, tx) => {
    state.remove_trainee(access.seat(state, access.viewer(state, tx.user_id, farm), trainee).key())
    http.empty(204)
  })
}
