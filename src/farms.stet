// The routes that create and run a farm.
import error
import json { Json }
import server/http { Created, Reply, Request, Response, SignedIn }
import server/verbs { Verbs }
import ./grid { Grid, Square }
import ./state { database, Farm, FarmName }

pub fn add_routes(edit router: http.Router<Text>) { router.write("POST /farms", create) }

data NewFarm is Json { name: FarmName, grid: Grid, launch: Square }

// A farm as everyone on it sees it.
data Briefing is Json { id: Text, name: Text, grid: Grid, launch: Square }

fn briefing(id: Str, farm: Farm) -> Briefing {
  Briefing { id, name: farm.name, grid: farm.grid, launch: farm.launch }
}

fn create(caller: SignedIn<Text>, request: Request, new: NewFarm) -> Response {
  error.check(new.grid.has(new.launch), "The launch point is off the field.", code: "off_field")
  database.write(request, caller, (state, tx) => {
    id = tx.new_id()
    farm = Farm { instructor: tx.user_id, name: new.name, grid: new.grid, launch: new.launch }
    state.farms.insert(id, farm)
    Created(briefing(id, farm)).respond()
  })
}
