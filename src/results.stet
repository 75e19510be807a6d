// The routes that show how a season turned out, once it's over.
import error
import json { Json }
import server/http { Request, Response, SignedIn }
import server/verbs { Verbs }
import ./access { Viewer }
import ./class_debrief { ClassDebrief }
import ./debrief { Debrief }
import ./harvest { Harvest }
import ./picture
import ./replay { ReplayDay }
import ./season { Logbook, Outbreaks, Setup }
import ./standings { Standings }
import ./state { database, State, Trainee }

pub fn add_routes(edit router: http.Router<Text>) {
  router.read("GET /farms/:farm/trainees/:trainee/harvest", show_harvest)
  router.read("GET /farms/:farm/trainees/:trainee/harvest.svg", draw_harvest)
  router.read("GET /farms/:farm/trainees/:trainee/debrief", show_debrief)
  router.read("GET /farms/:farm/standings", show_standings)
  router.read("GET /farms/:farm/debrief", show_class_debrief)
}

fn outbreaks_at_harvest(state: State, viewer: Viewer) -> Outbreaks {
  claim succeeds == (viewer.farm.days_ended >= viewer.farm.setup.days)

  if not viewer.farm.is_over() {
    fail error.conflict("The season isn't over.", code: "still_growing")
  }

  access.outbreaks(state, viewer)
}

// All that one trainee's results are worked out from.
data FinishedSeason { name: Text, logbook: Logbook, setup: Setup, outbreaks: Outbreaks }

// `who` is a trainee's id, or "me".
fn finished_season(state: State, member_id: Str, farm_id: Str, who: Str) -> FinishedSeason {
  claim succeeds == may_see_results(state, member_id, farm_id, who)

  viewer = access.viewer(state, member_id, farm_id)
  Trainee { name, logbook } = access.seat(state, viewer, who).trainee
  outbreaks = outbreaks_at_harvest(state, viewer)
  FinishedSeason { name, logbook, setup: viewer.farm.setup, outbreaks }
}

// Results go to the trainee and their instructor once the last day has ended, and to nobody else.
spec fn may_see_results(state: State, member_id: Str, farm_id: Str, who: Str) -> Bool {
  named = if who == "me" { member_id } else { who }
  state.farms.row(farm_id) is some(farm)
    and farm.days_ended >= farm.setup.days
    and state.trainees.row((farm_id, named)) is not none
    and (member_id == named or member_id == farm.instructor)
}

data HarvestReply is Json { harvest: Harvest, replay: List<ReplayDay> }

fn show_harvest(caller: SignedIn<Text>, request: Request, farm: Str, trainee: Str) -> HarvestReply {
  database.read(request, state => {
    FinishedSeason { logbook, setup, outbreaks, .. } =
      finished_season(state, caller.id, farm, trainee)
    HarvestReply {
      harvest: Harvest.of(logbook, setup, outbreaks),
      replay: replay.frames(logbook, setup, outbreaks).map(frame => frame.replay_day()),
    }
  })
}

fn draw_harvest(caller: SignedIn<Text>, request: Request, farm: Str, trainee: Str) -> Response {
  svg = database.read(request, state => {
    FinishedSeason { name, logbook, setup, outbreaks } =
      finished_season(state, caller.id, farm, trainee)
    picture.draw(
      name,
      setup,
      Harvest.of(logbook, setup, outbreaks),
      harvest.crop_rows(logbook, setup, outbreaks),
      replay.frames(logbook, setup, outbreaks),
    )
  })

  http.bytes(200, "image/svg+xml", svg.into_bytes())
}

fn show_debrief(caller: SignedIn<Text>, request: Request, farm: Str, trainee: Str) -> Debrief {
  database.read(request, state => trainee_debrief(state, caller.id, farm, trainee))
}

fn trainee_debrief(state: State, member_id: Str, farm_id: Str, who: Str) -> Debrief {
  claim succeeds == may_see_results(state, member_id, farm_id, who)

  FinishedSeason { logbook, setup, outbreaks, .. } = finished_season(state, member_id, farm_id, who)
  Debrief.of(logbook, setup, outbreaks)
}

fn show_standings(caller: SignedIn<Text>, request: Request, farm: Str) -> Standings {
  database.read(request, state => {
    instructor = access.instructor(state, caller.id, farm)
    outbreaks = outbreaks_at_harvest(state, instructor)
    Standings.of(standings.ranked(access.class(state, instructor), outbreaks))
  })
}

fn show_class_debrief(caller: SignedIn<Text>, request: Request, farm: Str) -> ClassDebrief {
  database.read(request, state => class_debrief(state, caller.id, farm))
}

fn class_debrief(state: State, member_id: Str, farm_id: Str) -> ClassDebrief {
  claim if succeeds {
    state.farms.row(farm_id) is some(farm)
      and farm.instructor == member_id
      and farm.days_ended >= farm.setup.days
  }

  instructor = access.instructor(state, member_id, farm_id)
  outbreaks = outbreaks_at_harvest(state, instructor)
  class = standings.ranked(access.class(state, instructor), outbreaks)
  ClassDebrief.of(class, instructor.farm.setup, outbreaks)
}
