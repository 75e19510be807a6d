// The routes for a farm's class.
import error
import json { Json }
import server/http { Created, Reply, Request, Response, SignedIn }
import server/verbs { Verbs }
import ./access
import ./state { database, Trainee }

pub fn add_routes(edit router: http.Router<Text>) {
  router.write("POST /farms/:farm/trainees", enroll)
  router.read("GET /farms/:farm/trainees", list)
  router.write("DELETE /farms/:farm/trainees/:trainee", remove)
}

data NewTrainee is Json { name: Text }
data RosterLine is Json { id: Text, name: Text }

fn enroll(caller: SignedIn<Text>, request: Request, farm: Str, new: NewTrainee) -> Response {
  database.write(request, caller, (state, tx) => {
    if access.instructor(state, tx.user_id, farm).farm.is_over() {
      fail error.conflict("The season is over.", code: "season_over")
    }

    member = tx.members.by_name(new.name)
      else fail error.bad_request("Nobody has signed up with that name.", code: "unknown_name")
    if state.trainees.has((farm, member.id)) {
      fail error.conflict("They're already enrolled.", code: "already_enrolled")
    }

    state.trainees.insert((farm, member.id), Trainee { name: member.name })
    Created(RosterLine { id: member.id, name: member.name }).respond()
  })
}

data Roster is Json { trainees: List<RosterLine> }

fn list(caller: SignedIn<Text>, request: Request, farm: Str) -> Roster {
  database.read(request, state => {
    class = access.class(state, access.instructor(state, caller.id, farm))
    Roster {
      trainees: class.map(seat => RosterLine { id: seat.trainee_id, name: seat.trainee.name }),
    }
  })
}

// An instructor may remove anyone, and a trainee may leave.
fn remove(caller: SignedIn<Text>, request: Request, farm: Str, trainee: Str) -> Response {
  database.write(request, caller, (state, tx) => {
    state.trainees.remove(access.seat(state, access.viewer(state, tx.user_id, farm), trainee).key())
    http.empty(204)
  })
}
