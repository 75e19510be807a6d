// The routes that create and run a farm.
import error
import json { Json }
import server/http { Created, Reply, Request, Response, SignedIn }
import server/private_rows { Private }
import server/verbs { Verbs }
import ./access { Viewer }
import ./flight { Wind }
import ./season { Day, Outbreaks, Setup }
import ./state { database, Farm, FarmName, Seeding }

pub fn add_routes(edit router: http.Router<Text>) {
  router.write("POST /farms", create)
  router.read("GET /farms", list_taught)
  router.read("GET /enrollments", list_enrolled)
  router.read("GET /farms/:farm", show)
  router.write("DELETE /farms/:farm", delete)
  router.read("GET /farms/:farm/outbreaks", show_outbreaks)
  router.write("POST /farms/:farm/days/:day/end", end_day)
}

// A farm as everyone on it sees it. Once the season is over, it has no `today` or `wind`.
data Briefing { id: Text, name: Text, is_instructor: Bool, today: Day?, wind: Wind?, setup: Setup }
Briefing is Json { writes_null = true }

fn briefing(viewer: Viewer) -> Briefing {
  Farm { name, setup, .. } = viewer.farm
  today = viewer.farm.today()
  wind = today.map(day => setup.wind(day))
  Briefing { id: viewer.farm_id, name, is_instructor: viewer.is_instructor(), today, wind, setup }
}

data NewFarm is Json { name: FarmName, setup: Setup, outbreaks: Outbreaks }

fn create(caller: SignedIn<Text>, request: Request, new: NewFarm) -> Response {
  for outbreak in new.outbreaks {
    is_on_field = new.setup.grid.has(outbreak.patch.center())
    error.check(is_on_field, "A patch is off the field.", code: "off_field")
    is_in_season = outbreak.day <= new.setup.days
    error.check(is_in_season, "An outbreak comes after the last day.", code: "out_of_season")
  }

  database.write(request, caller, (state, tx) => {
    id = tx.new_id()
    state.farms.insert(id, Farm { instructor: tx.user_id, name: new.name, setup: new.setup })
    state.seedings.insert(id, Private(id, Seeding { outbreaks: new.outbreaks }))
    Created(briefing(access.viewer(state, tx.user_id, id))).respond()
  })
}

data FarmList { farms: List<Briefing>, next: Text? = none }
FarmList is Json { writes_null = true }

fn list_taught(caller: SignedIn<Text>, request: Request) -> FarmList {
  database.read(request, state => {
    ids = state.farms.all_with_key(it => it.instructor, caller.id).keys()
    FarmList { farms: ids.map(id => briefing(access.viewer(state, caller.id, id))) }
  })
}

data PageWanted is http.Query { from: Text = "" }

// Any number of instructors may enroll one trainee, so this list comes in pages.
fn list_enrolled(caller: SignedIn<Text>, request: Request, wanted: PageWanted) -> FarmList {
  database.read(request, state => {
    page = state.trainees
      .all_with_key(it => it.member, caller.id)
      .page(wanted.from, 50, ((id, _), _) => id)
    FarmList {
      farms: page.items.map(id => briefing(access.viewer(state, caller.id, id))),
      next: page.next,
    }
  })
}

fn show(caller: SignedIn<Text>, request: Request, farm: Str) -> Briefing {
  database.read(request, state => briefing(access.viewer(state, caller.id, farm)))
}

fn delete(caller: SignedIn<Text>, request: Request, farm: Str) -> Response {
  database.write(request, caller, (state, tx) => {
    state.remove_farm(access.instructor(state, tx.user_id, farm).farm_id)
    http.empty(204)
  })
}

data OutbreakList is Json { outbreaks: Outbreaks }

fn show_outbreaks(caller: SignedIn<Text>, request: Request, farm: Str) -> OutbreakList {
  database.read(request, state => {
    OutbreakList { outbreaks: access.outbreaks(state, access.viewer(state, caller.id, farm)) }
  })
}

// The path names the day, so that sending this twice can't end two of them.
fn end_day(caller: SignedIn<Text>, request: Request, farm: Str, day: Day) -> Response {
  database.write(request, caller, (state, tx) => {
    instructor = access.instructor(state, tx.user_id, farm)
    instructor.farm.check_is_today(day)
    state.farms.put(farm, Farm { ..instructor.farm, days_ended: day })
    state.forget_who_flew(farm)
    http.json_of(200, briefing(access.viewer(state, tx.user_id, farm)))
  })
}
