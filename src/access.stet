// Who may see and do what. Handlers reach a farm only through these functions.
import error
import server/private_rows
import ./season { Outbreaks }
import ./state { Farm, State }

// Someone who belongs on a farm.
pub check Viewer { pub readonly id: Text, pub readonly farm_id: Text, pub readonly farm: Farm }

// A stranger gets 404, as if the farm didn't exist.
pub fn viewer(state: State, member_id: Str, farm_id: Str) -> Viewer {
  farm = error.found(state.farms.get(farm_id))
  if farm.instructor != member_id { fail error.not_found() }
  Viewer { id: member_id, farm_id, farm }
}

pub fn Viewer.is_instructor(self) -> Bool { @id == @farm.instructor }

// Like `viewer`, for what only the instructor may do.
pub fn instructor(state: State, member_id: Str, farm_id: Str) -> Viewer {
  found = viewer(state, member_id, farm_id)
  if not found.is_instructor() {
    fail error.forbidden("Only the instructor may do that.", code: "not_instructor")
  }

  found
}

// Returns what's really in the field.
pub fn outbreaks(state: State, viewer: Viewer) -> Outbreaks {
  claim if succeeds {
    viewer.id == viewer.farm.instructor or viewer.farm.days_ended >= viewer.farm.setup.days
  }

  if not viewer.is_instructor() and not viewer.farm.is_over() {
    fail error.forbidden("The field is hidden until the harvest.", code: "hidden")
  }

  hidden_outbreaks(state, viewer.farm_id)
}

fn hidden_outbreaks(state: State, farm_id: Str) -> Outbreaks {
  stored = state.seedings.get(farm_id) else panic("every farm is seeded")
  seeding = stored.read(private_rows.read_as(farm_id)) else panic("a farm owns its seeding")
  seeding.outbreaks
}
