// The routes that show how a season turned out, once it's over.
import error
import json { Json }
import server/http { Request, SignedIn }
import server/verbs { Verbs }
import ./access { Viewer }
import ./harvest { Harvest }
import ./replay { ReplayDay }
import ./season { Outbreaks }
import ./state { database, State }

pub fn add_routes(edit router: http.Router<Text>) {
  router.read("GET /farms/:farm/trainees/:trainee/harvest", show_harvest)
  router.read("GET /farms/:farm/standings", show_standings)
}

fn outbreaks_at_harvest(state: State, viewer: Viewer) -> Outbreaks {
  if not viewer.farm.is_over() {
    fail error.conflict("The season isn't over.", code: "still_growing")
  }

  access.outbreaks(state, viewer)
}

data HarvestReply is Json { harvest: Harvest, replay: List<ReplayDay> }

fn show_harvest(caller: SignedIn<Text>, request: Request, farm: Str, trainee: Str) -> HarvestReply {
  database.read(request, state => {
    viewer = access.viewer(state, caller.id, farm)
    logbook = access.seat(state, viewer, trainee).trainee.logbook
    outbreaks = outbreaks_at_harvest(state, viewer)
    HarvestReply {
      harvest: Harvest.of(logbook, viewer.farm.setup, outbreaks),
      replay: replay.frames(logbook, viewer.farm.setup, outbreaks).map(frame => frame.summary()),
    }
  })
}

data Standing is Json { id: Text, name: Text, score: Int }
data Standings is Json { trainees: List<Standing> }

fn show_standings(caller: SignedIn<Text>, request: Request, farm: Str) -> Standings {
  database.read(request, state => {
    instructor = access.instructor(state, caller.id, farm)
    outbreaks = outbreaks_at_harvest(state, instructor)
    standings = access.class(state, instructor).map(seat => Standing {
      id: seat.trainee_id,
      name: seat.trainee.name,
      score: Harvest.of(seat.trainee.logbook, seat.farm.setup, outbreaks).score,
    })

    Standings { trainees: standings.sorted_by(standing => (-standing.score, standing.name[..])) }
  })
}
