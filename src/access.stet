// Who may see and do what. Handlers reach a farm only through these functions.
import error
import server/private_rows
import ./field { Field }
import ./readings { Reading }
import ./season { Day, Outbreaks }
import ./state { Farm, State, Trainee }

// Someone who belongs on a farm.
pub check Viewer { pub readonly id: Text, pub readonly farm_id: Text, pub readonly farm: Farm }

// A stranger gets 404, as if the farm didn't exist.
pub fn viewer(state: State, member_id: Str, farm_id: Str) -> Viewer {
  claim if succeeds {
    result.id == member_id and result.farm_id == farm_id and state.farms.row(farm_id) == result.farm
  }

  claim succeeds
    == (state.farms.row(farm_id) is some(stored)
      and (stored.instructor == member_id or state.trainees.row((farm_id, member_id)) is not none))

  farm = error.found(state.farms.get(farm_id))
  if farm.instructor != member_id and not state.trainees.has((farm_id, member_id)) {
    fail error.not_found()
  }

  Viewer { id: member_id, farm_id, farm }
}

pub fn Viewer.is_instructor(self) -> Bool { @id == @farm.instructor }

// Like `viewer`, for what only the instructor may do.
pub fn instructor(state: State, member_id: Str, farm_id: Str) -> Viewer {
  claim succeeds == (state.farms.row(farm_id)?.instructor == member_id)
  claim if succeeds {
    result.id == member_id and result.farm_id == farm_id and state.farms.row(farm_id) == result.farm
  }

  found = viewer(state, member_id, farm_id)
  if not found.is_instructor() {
    fail error.forbidden("Only the instructor may do that.", code: "not_instructor")
  }

  found
}

// One trainee's place on a farm.
pub check Seat {
  pub readonly farm_id: Text,
  pub readonly farm: Farm,
  pub readonly trainee_id: Text,
  pub readonly trainee: Trainee,
}

pub fn Seat.key(self) -> (Text, Text) { (@farm_id, @trainee_id) }

pub spec fn Seat.is_as_stored(self, state: State) -> Bool {
  state.trainees.row((@farm_id, @trainee_id)) is some(stored) and identical(stored, @trainee)
}

// `who` is a trainee's id, or "me". A classmate's seat gets 404, as if they weren't enrolled.
pub fn seat(state: State, viewer: Viewer, who: Str) -> Seat {
  claim if succeeds {
    result.trainee_id == viewer.id or viewer.id == viewer.farm.instructor
  }

  claim if succeeds {
    result.farm_id == viewer.farm_id and result.farm == viewer.farm
  }

  // The seat is the named trainee's, and they and their instructor are never refused it.
  spec named = if who == "me" { viewer.id[..] } else { who }
  claim if succeeds { result.trainee_id == named and result.is_as_stored(state) }
  claim succeeds
    == (state.trainees.row((viewer.farm_id, named)) is not none
      and (viewer.id == named or viewer.id == viewer.farm.instructor))

  trainee_id: Text = if who == "me" { viewer.id } else { who }
  if trainee_id != viewer.id and not viewer.is_instructor() { fail error.not_found() }
  trainee = error.found(state.trainees.get((viewer.farm_id, trainee_id)))
  Seat { farm_id: viewer.farm_id, farm: viewer.farm, trainee_id, trainee }
}

// Returns the seat that a member plays from.
pub fn own_seat(state: State, member_id: Str, farm_id: Str) -> Seat {
  claim if succeeds { result.trainee_id == member_id and result.farm_id == farm_id }
  claim if succeeds {
    state.farms.row(farm_id) == result.farm and result.is_as_stored(state)
  }

  seat(state, viewer(state, member_id, farm_id), "me")
}

pub fn class(state: State, instructor: Viewer) -> List<Seat> {
  state.trainees.all()
    .under(instructor.farm_id)
    .keys()
    .map(((_, id)) => seat(state, instructor, id))
}

// Returns what's really in the field.
pub fn outbreaks(state: State, viewer: Viewer) -> Outbreaks {
  claim succeeds
    == (viewer.id == viewer.farm.instructor or viewer.farm.days_ended >= viewer.farm.setup.days)
  claim if succeeds { result == hidden_outbreaks(state, viewer.farm_id) }

  if not viewer.is_instructor() and not viewer.farm.is_over() {
    fail error.forbidden("The field is hidden until the harvest.", code: "hidden")
  }

  hidden_outbreaks(state, viewer.farm_id)
}

// What's really in this trainee's field on that day.
pub spec fn Seat.field_on(self, state: State, day: Day) -> Field {
  @trainee.logbook.field_on(day, @farm.setup.grid, hidden_outbreaks(state, @farm_id))
}

// Returns what the trainee's saved flight saw on that day. It takes no path, so no route can get
// readings for a flight that wasn't flown.
pub fn readings(state: State, seat: Seat, day: Day) -> List<Reading> {
  claim result == readings.of(
    seat.field_on(state, day),
    seat.trainee.logbook.shots_on(day, seat.farm.setup.launch),
  )

  (setup, logbook) = (seat.farm.setup, seat.trainee.logbook)
  fields = logbook.fields_through(day, setup, hidden_outbreaks(state, seat.farm_id))
  readings.of(fields[day - 1], logbook.shots_on(day, setup.launch))
}

fn hidden_outbreaks(state: State, farm_id: Str) -> Outbreaks {
  claim state.seedings.row(farm_id) is some(row)
    and row.read(private_rows.read_as(farm_id))?.outbreaks == result

  stored = state.seedings.get(farm_id) else panic("every farm is seeded")
  seeding = stored.read(private_rows.read_as(farm_id)) else panic("a farm owns its seeding")
  seeding.outbreaks
}
