// The routes that show how a season turned out, once it's over.
import error
import json { Json }
import unicode
import server/http { Request, Response, SignedIn }
import server/verbs { Verbs }
import ./access { Viewer }
import ./debrief { Debrief }
import ./harvest { Harvest }
import ./picture
import ./replay { ReplayDay }
import ./season { Outbreaks }
import ./state { database, State, Trainee }

pub fn add_routes(edit router: http.Router<Text>) {
  router.read("GET /farms/:farm/trainees/:trainee/harvest", show_harvest)
  router.read("GET /farms/:farm/trainees/:trainee/harvest.svg", draw_harvest)
  router.read("GET /farms/:farm/trainees/:trainee/debrief", show_debrief)
  router.read("GET /farms/:farm/standings", show_standings)
}

fn outbreaks_at_harvest(state: State, viewer: Viewer) -> Outbreaks {
  if not viewer.farm.is_over() {
    fail error.conflict("The season isn't over.", code: "still_growing")
  }

  access.outbreaks(state, viewer)
}

data HarvestReply is Json { harvest: Harvest, replay: List<ReplayDay> }

fn show_harvest(caller: SignedIn<Text>, request: Request, farm: Str, trainee: Str) -> HarvestReply {
  database.read(request, state => {
    viewer = access.viewer(state, caller.id, farm)
    logbook = access.seat(state, viewer, trainee).trainee.logbook
    outbreaks = outbreaks_at_harvest(state, viewer)
    HarvestReply {
      harvest: Harvest.of(logbook, viewer.farm.setup, outbreaks),
      replay: replay.frames(logbook, viewer.farm.setup, outbreaks).map(frame => frame.summary()),
    }
  })
}

fn draw_harvest(caller: SignedIn<Text>, request: Request, farm: Str, trainee: Str) -> Response {
  svg = database.read(request, state => {
    viewer = access.viewer(state, caller.id, farm)
    Trainee { name, logbook } = access.seat(state, viewer, trainee).trainee
    (setup, outbreaks) = (viewer.farm.setup, outbreaks_at_harvest(state, viewer))
    picture.draw(
      name,
      setup,
      Harvest.of(logbook, setup, outbreaks),
      harvest.crop_rows(logbook, setup, outbreaks),
      replay.frames(logbook, setup, outbreaks),
    )
  })

  http.bytes(200, "image/svg+xml", svg.into_bytes())
}

fn show_debrief(caller: SignedIn<Text>, request: Request, farm: Str, trainee: Str) -> Debrief {
  database.read(request, state => {
    viewer = access.viewer(state, caller.id, farm)
    logbook = access.seat(state, viewer, trainee).trainee.logbook
    Debrief.of(logbook, viewer.farm.setup, outbreaks_at_harvest(state, viewer))
  })
}

data Standing is Json { id: Text, name: Text, score: Int }
data Standings is Json { trainees: List<Standing> }

fn show_standings(caller: SignedIn<Text>, request: Request, farm: Str) -> Standings {
  database.read(request, state => {
    instructor = access.instructor(state, caller.id, farm)
    outbreaks = outbreaks_at_harvest(state, instructor)
    standings = access.class(state, instructor).map(seat => Standing {
      id: seat.trainee_id,
      name: seat.trainee.name,
      score: Harvest.of(seat.trainee.logbook, seat.farm.setup, outbreaks).score,
    })

    Standings { trainees: standings.sorted_by(it => (-it.score, alphabetical_key(it.name))) }
  })
}

// Splitting an accent from its letter puts Émile among the names that begin with E.
fn alphabetical_key(name: Str) -> Text { unicode.nfd(unicode.name_key(name)) }
