// The routes that show how a season turned out, once it's over.
import error
import json { Json }
import server/http { Request, Response, SignedIn }
import server/verbs { Verbs }
import ./access { Viewer }
import ./alphabet
import ./debrief { BestCounts, Debrief }
import ./flight { Wind }
import ./harvest { Harvest }
import ./picture
import ./replay { ReplayDay }
import ./season { Day, Outbreaks }
import ./state { database, State, Trainee }

pub fn add_routes(edit router: http.Router<Text>) {
  router.read("GET /farms/:farm/trainees/:trainee/harvest", show_harvest)
  router.read("GET /farms/:farm/trainees/:trainee/harvest.svg", draw_harvest)
  router.read("GET /farms/:farm/trainees/:trainee/debrief", show_debrief)
  router.read("GET /farms/:farm/standings", show_standings)
  router.read("GET /farms/:farm/debrief", show_class_debrief)
}

fn outbreaks_at_harvest(state: State, viewer: Viewer) -> Outbreaks {
  claim succeeds == (viewer.farm.days_ended >= viewer.farm.setup.days)

  if not viewer.farm.is_over() {
    fail error.conflict("The season isn't over.", code: "still_growing")
  }

  access.outbreaks(state, viewer)
}

data HarvestReply is Json { harvest: Harvest, replay: List<ReplayDay> }

fn show_harvest(caller: SignedIn<Text>, request: Request, farm: Str, trainee: Str) -> HarvestReply {
  database.read(request, state => {
    viewer = access.viewer(state, caller.id, farm)
    logbook = access.seat(state, viewer, trainee).trainee.logbook
    outbreaks = outbreaks_at_harvest(state, viewer)
    HarvestReply {
      harvest: Harvest.of(logbook, viewer.farm.setup, outbreaks),
      replay: replay.frames(logbook, viewer.farm.setup, outbreaks).map(frame => frame.summary()),
    }
  })
}

fn draw_harvest(caller: SignedIn<Text>, request: Request, farm: Str, trainee: Str) -> Response {
  svg = database.read(request, state => {
    viewer = access.viewer(state, caller.id, farm)
    Trainee { name, logbook } = access.seat(state, viewer, trainee).trainee
    (setup, outbreaks) = (viewer.farm.setup, outbreaks_at_harvest(state, viewer))
    picture.draw(
      name,
      setup,
      Harvest.of(logbook, setup, outbreaks),
      harvest.crop_rows(logbook, setup, outbreaks),
      replay.frames(logbook, setup, outbreaks),
    )
  })

  http.bytes(200, "image/svg+xml", svg.into_bytes())
}

fn show_debrief(caller: SignedIn<Text>, request: Request, farm: Str, trainee: Str) -> Debrief {
  database.read(request, state => trainee_debrief(state, caller.id, farm, trainee))
}

fn trainee_debrief(state: State, member_id: Str, farm_id: Str, who: Str) -> Debrief {
  // It goes to the trainee and their instructor once the last day has ended, and to nobody else.
  spec named = if who == "me" { member_id } else { who }
  claim succeeds
    == (state.farms.row(farm_id) is some(farm)
      and farm.days_ended >= farm.setup.days
      and state.trainees.row((farm_id, named)) is not none
      and (member_id == named or member_id == farm.instructor))

  viewer = access.viewer(state, member_id, farm_id)
  logbook = access.seat(state, viewer, who).trainee.logbook
  Debrief.of(logbook, viewer.farm.setup, outbreaks_at_harvest(state, viewer))
}

data Standing is Json { id: Text, name: Text, score: Int }
data Standings is Json { trainees: List<Standing> }

fn show_standings(caller: SignedIn<Text>, request: Request, farm: Str) -> Standings {
  database.read(request, state => {
    instructor = access.instructor(state, caller.id, farm)
    outbreaks = outbreaks_at_harvest(state, instructor)
    standings = access.class(state, instructor).map(seat => Standing {
      id: seat.trainee_id,
      name: seat.trainee.name,
      score: Harvest.of(seat.trainee.logbook, seat.farm.setup, outbreaks).score,
    })

    Standings { trainees: standings.sorted_by(it => rank(it.score, it.name)) }
  })
}

data TraineeRow { id: Text, name: Text, score: Int, saved_percent: Int?, best: BestCounts }
TraineeRow is Json { writes_null = true }

data DayRow is Json { day: Day, wind: Wind, best: BestCounts }
data ClassDebrief is Json { trainees: List<TraineeRow>, days: List<DayRow> }

fn show_class_debrief(caller: SignedIn<Text>, request: Request, farm: Str) -> ClassDebrief {
  database.read(request, state => class_debrief(state, caller.id, farm))
}

fn class_debrief(state: State, member_id: Str, farm_id: Str) -> ClassDebrief {
  claim if succeeds {
    state.farms.row(farm_id) is some(farm)
      and farm.instructor == member_id
      and farm.days_ended >= farm.setup.days
  }

  instructor = access.instructor(state, member_id, farm_id)
  (setup, outbreaks) = (instructor.farm.setup, outbreaks_at_harvest(state, instructor))
  seats = access.class(state, instructor)
  bests = seats.map(seat => debrief.best_heights(seat.trainee.logbook, setup, outbreaks))
  trainees = List.filled_by(seats.size, i => {
    yielded = Harvest.of(seats[i].trainee.logbook, setup, outbreaks)
    TraineeRow {
      id: seats[i].trainee_id,
      name: seats[i].trainee.name,
      score: yielded.score,
      saved_percent: yielded.saved_percent(),
      best: BestCounts.of(bests[i].values()),
    }
  })

  days = List.filled_by(setup.days, i => {
    day = i + 1
    heights = bests.filter_map(by_day => by_day.get(day))
    DayRow { day, wind: setup.wind(day), best: BestCounts.of(heights) }
  })

  ClassDebrief { trainees: trainees.sorted_by(it => rank(it.score, it.name)), days }
}

// The order of the standings.
fn rank(score: Int, name: Str) -> (Int, alphabet.SortKey) { (-score, alphabet.sort_key(name)) }
