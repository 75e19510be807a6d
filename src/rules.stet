// What each of the rules in `State.rules` tests, given the tables before and after a change.
// The four that give one flight a day are in one_flight_a_day.stet.
//
// Those that are proved are `inline`, or the prover couldn't follow them through `remove_member`.
part of state

const max_farms_per_instructor = 50
const max_trainees_per_farm = 100

inline fn is_by_instructor(before: State, after: State, user_id: Str) -> Bool {
  after.farms.all_old_rows(before.farms, farm => farm.instructor == user_id)
    and after.farms.all_new_values(before.farms, farm => farm.instructor, id => id == user_id)
}

// Readings and harvests are worked out from the setup and the seeding, so changing either would
// rewrite the past.
inline fn only_days_pass(before: State, after: State) -> Bool {
  after.farms.all_changes(before.farms, (_, old_farm, new_farm) => {
    (some(was), some(now)) = (old_farm, new_farm) else return true
    now.setup == was.setup and was.days_ended <= now.days_ended <= was.days_ended + 1
  })
}

inline fn is_seeded_once(before: State, after: State) -> Bool {
  State { farms, seedings, .. } = after
  follows_farm =
    seedings.all_changes(before.seedings, (id, _, _) => farms.has(id) != before.farms.has(id))
  farm_brings_it = farms.all_changes(before.farms, (id, _, _) => {
    farms.has(id) == before.farms.has(id) or farms.has(id) == seedings.has(id)
  })

  follows_farm and farm_brings_it
}

inline fn leaves_no_class(before: State, after: State) -> Bool {
  after.farms.all_changes(before.farms, (id, _, _) => {
    after.farms.has(id) or after.trainees.count_under(id) == 0
  })
}

inline fn is_rightly_enrolled(before: State, after: State, user_id: Str) -> Bool {
  after.trainees.all_changes(before.trainees, ((farm_id, member), was, now) => {
    match (was, now) {
      (none, some(new)) => after.farms.get(farm_id)?.instructor == user_id
        and new.logbook == Logbook {}
      (_, none) => member == user_id or before.farms.get(farm_id)?.instructor == user_id
      else => member == user_id
    }
  })
}

inline fn keeps_the_reserve(before: State, after: State) -> Bool {
  all_logbook_changes(before, after, (farm, was, now) => {
    now.flights.all((day, path) => {
      was.flights.get(day) == path or farm.setup.conditions(day).refusal(path) is none
    })
  })
}

inline fn marks_only_today(before: State, after: State) -> Bool {
  all_logbook_changes(before, after, (farm, was, now) => {
    was.marks.all((day, _) => now.marks.has(day)) and now.marks.all((day, marks) => {
      was.marks.get(day) == marks
        or (farm.today() == day and marks.size <= farm.setup.treatments_per_day)
    })
  })
}

fn has_few_trainees(before: State, after: State) -> Bool {
  after.trainees.all_changes(before.trainees, ((farm_id, _), _, _) => {
    after.trainees.count_under(farm_id) <= max_trainees_per_farm
  })
}

fn has_few_farms(after: State, user_id: Str) -> Bool {
  after.farms.count_by(it => it.instructor, user_id) <= max_farms_per_instructor
}

// Tests each logbook that a change added or edited, as it was and as it is now.
fn all_logbook_changes(
  before: State,
  after: State,
  rule: fn(Farm, Logbook, Logbook) -> Bool,
) -> Bool {
  after.trainees.all_changes(before.trainees, ((farm_id, _), was, now) => {
    trainee = now else return true
    farm = after.farms.get(farm_id) else return false
    rule(farm, was?.logbook else Logbook {}, trainee.logbook)
  })
}
