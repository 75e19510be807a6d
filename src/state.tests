// These tests break each rule in `State.rules` on purpose. The routes never do, so nothing else
// would notice if a rule were weakened or removed.

fn farm_of(instructor: Str) -> Farm {
  Farm {
    instructor,
    name: "Home",
    grid: Grid { width: 8, height: 8 },
    launch: Square { x: 0, y: 0 },
  }
}

// Ida teaches on the farm "f".
fn sample_state() -> State {
  var state = State {}
  state.farms.insert("f", farm_of("ida"))
  state
}

// Returns whether the rules let `user_id` make this edit to the sample.
fn is_allowed(user_id: Str, make_edit: fn(edit State)) -> Bool {
  before = sample_state()
  var after = copy before, tx = saved_state.fake_tx(user_id, Moment.epoch())
  make_edit(edit after)
  saved_state.run_rules(before, after, edit tx)
  tx.broken_rule is none
}

test "only its instructor can change a farm" {
  expect is_allowed("ida", state => state.farms.remove("f"))
  expect not is_allowed("bo", state => state.farms.remove("f"))
  expect not is_allowed("bo", state => state.farms.insert("g", farm_of("ida")))
}

test "an instructor has at most 50 farms" {
  expect is_allowed("ida", state => for i in 1..50 { state.farms.insert("{i}", farm_of("ida")) })
  expect not is_allowed(
    "ida",
    state => for i in 1..51 { state.farms.insert("{i}", farm_of("ida")) },
  )
}

test "a removed member's farms are deleted, and nobody else's are" {
  var state = sample_state(), tx = saved_state.fake_tx("ida", Moment.epoch())
  state.farms.insert("g", farm_of("bo"))
  state.remove_member(edit tx, "ida")
  expect state.farms.all().keys() == ["g"]
}
