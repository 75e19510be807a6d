// These tests break each rule in `State.rules` on purpose. The routes never do, so nothing else
// would notice if a rule were weakened or removed.
import ./field { Mark }
import ./flight { FlightPath, Waypoint }
import ./grid { Grid, Square }
import ./samples { dry_mark, outbreak }

fn seeding(farm_id: Str, day: Day) -> Private<Seeding> {
  Private(farm_id, Seeding { outbreaks: [outbreak(:weeds, 3, 3, level: 1, day: day)] })
}

fn State.add_farm(edit self, id: Str, instructor: Str) {
  setup = Setup { grid: Grid { width: 48, height: 8 }, launch: Square { x: 0, y: 0 } }
  @farms.insert(id, Farm { instructor, name: "Home", setup, days_ended: 1 })
  @seedings.insert(id, seeding(id, day: 1))
}

fn State.edit_farm(edit self, make_edit: fn(edit Farm)) { expect @farms.update("f", make_edit) }

fn State.enroll(edit self, farm_id: Str, name: Str) {
  @trainees.insert((farm_id, name), Trainee { name })
}

fn State.edit_ann(edit self, make_edit: fn(edit Trainee)) {
  expect @trainees.update(("f", "ann"), make_edit)
}

fn State.fly_ann(edit self, day: Day, path: FlightPath) {
  @edit_ann(ann => ann.logbook.flights[day] = path)
  @flown_today.put(("f", "ann"), ())
}

fn low_to(x: Int) -> FlightPath { [Waypoint { x, y: 0, height: :low }] }

fn marks(count: Size) -> Set<Mark> { Set.of(List.filled_by(count, x => dry_mark(x, 0))) }

// Ida teaches Ann on the farm "f", where it's day 2. Ann flew and marked on day 1. Cy flew today,
// and then left.
fn sample_state() -> State {
  var state = State {}
  state.add_farm("f", "ida")
  state.enroll("f", "ann")
  state.edit_ann(ann => ann.logbook.flights[1] = low_to(5))
  state.edit_ann(ann => ann.logbook.marks[1] = marks(1))
  state.flown_today.insert(("f", "cy"), ())
  state
}

// Returns whether the rules let `user_id` make this edit to the sample.
fn is_allowed(user_id: Str, make_edit: fn(edit State)) -> Bool {
  is_allowed_after(sample_state(), user_id, make_edit)
}

fn is_allowed_after(before: State, user_id: Str, make_edit: fn(edit State)) -> Bool {
  var after = copy before, tx = saved_state.fake_tx(user_id, Moment.epoch())
  make_edit(edit after)
  saved_state.run_rules(before, after, edit tx)
  tx.broken_rule is none
}

test "only its instructor can change a farm" {
  expect is_allowed("ida", state => state.remove_farm("f"))
  expect not is_allowed("bo", state => state.remove_farm("f"))
  expect not is_allowed("bo", state => state.add_farm("g", "ida"))
}

test "a farm keeps its setup, and its days end in order" {
  expect is_allowed("ida", state => state.edit_farm(farm => farm.days_ended = 2))
  expect not is_allowed("ida", state => state.edit_farm(farm => farm.days_ended = each(0, 3)))
  expect not is_allowed("ida", state => state.edit_farm(farm => farm.setup.battery.reserve = 0))
}

test "a seeding comes and goes with its farm" {
  expect not is_allowed("ida", state => state.seedings.put(each("f", "g"), seeding("f", day: 2)))
  expect not is_allowed("ida", state => state.seedings.remove("f"))
  expect not is_allowed("ida", state => {
    state.farms.remove("f")
    state.trainees.remove(("f", "ann"))
  })
}

test "only an instructor enrolls, and only a trainee plays" {
  expect is_allowed("ida", state => state.enroll("f", "bo"))
  expect not is_allowed(each("ann", "bo"), state => state.enroll("f", "bo"))
  expect is_allowed(each("ann", "ida"), state => state.trainees.remove(("f", "ann")))
  expect not is_allowed("bo", state => state.trainees.remove(("f", "ann")))
  expect not is_allowed(each("ida", "bo"), state => state.edit_ann(ann => ann.name = "Anne"))
}

test "an instructor can't play for someone while enrolling them" {
  expect not is_allowed("ida", state => {
    state.trainees.insert(("f", "bo"), Trainee {
      name: "bo",
      logbook: Logbook { marks: Map.of_pairs([(2, marks(1))]) },
    })
  })

  expect not is_allowed("ida", state => {
    state.trainees.insert(("f", "bo"), Trainee {
      name: "bo",
      logbook: Logbook { flights: Map.of_pairs([(2, low_to(5))]) },
    })

    state.flown_today.insert(("f", "bo"), ())
  })
}

test "nobody can use up another's flight" {
  expect not is_allowed(each("ida", "bo"), state => state.flown_today.insert(("f", "ann"), ()))
}

test "every flight gets home with the reserve intact" {
  expect is_allowed("ann", state => state.fly_ann(2, low_to(28)))
  expect not is_allowed("ann", state => state.fly_ann(2, low_to(29)))
}

test "a flight is flown today, and is never changed" {
  expect not is_allowed("ann", state => state.fly_ann(each(1, 3), low_to(6)))
  expect not is_allowed("ann", state => state.edit_ann(ann => ann.logbook.flights = Map()))
}

test "a member who has flown can't fly again until the day ends" {
  expect not is_allowed("ann", state => state.edit_ann(ann => ann.logbook.flights[2] = low_to(5)))

  var returned = sample_state()
  returned.flown_today.insert(("f", "ann"), ())
  expect not is_allowed_after(returned, "ann", state => state.fly_ann(2, low_to(5)))

  expect not is_allowed(each("ida", "cy"), state => state.flown_today.remove(("f", "cy")))
  expect is_allowed("ida", state => {
    state.edit_farm(farm => farm.days_ended = 2)
    state.flown_today.remove(("f", "cy"))
  })
}

// Ann has flown today too, on a release that only kept that in her logbook.
fn upgraded_state() -> State {
  var state = sample_state()
  state.edit_ann(ann => ann.logbook.flights[2] = low_to(5))
  state
}

test "today's flight is remembered until the day ends" {
  remover = each("ann", "ida")
  expect not is_allowed_after(
    upgraded_state(),
    remover,
    state => state.trainees.remove(("f", "ann")),
  )
  expect is_allowed_after(upgraded_state(), remover, state => state.remove_trainee(("f", "ann")))
  expect is_allowed_after(upgraded_state(), "ida", state => state.remove_farm("f"))
}

test "only today's marks change, and they're within the limit" {
  expect is_allowed("ann", state => state.edit_ann(ann => ann.logbook.marks[2] = marks(16)))
  expect not is_allowed("ann", state => state.edit_ann(ann => ann.logbook.marks[2] = marks(17)))
  expect not is_allowed(
    "ann",
    state => state.edit_ann(ann => ann.logbook.marks[each(1, 3)] = marks(2)),
  )
  expect not is_allowed("ann", state => state.edit_ann(ann => ann.logbook.marks = Map()))
}

test "a class goes with its farm" {
  expect not is_allowed("ida", state => {
    state.farms.remove("f")
    state.seedings.remove("f")
  })
}

test "a farm has at most 100 trainees" {
  expect is_allowed("ida", state => for i in 1..100 { state.enroll("f", "{i}") })
  expect not is_allowed("ida", state => for i in 1..101 { state.enroll("f", "{i}") })
}

test "an instructor has at most 50 farms" {
  expect is_allowed("ida", state => for i in 1..50 { state.add_farm("{i}", "ida") })
  expect not is_allowed("ida", state => for i in 1..51 { state.add_farm("{i}", "ida") })
}

test "a removed member's farms and seasons are deleted, and nobody else's are" {
  var state = sample_state(), tx = saved_state.fake_tx("ida", Moment.epoch())
  state.add_farm("g", "bo")
  for name in ["ann", "ida"] { state.enroll("g", name) }
  state.remove_member(edit tx, "ida")
  expect state.trainees.all().keys() == [("g", "ann")]
  expect state.flown_today.all().keys().is_empty()
  expect state.farms.all().keys() == ["g"] and state.seedings.all().keys() == ["g"]
}
