// The stored data, and the rules that every change to it has to pass.
import error
import server/private_rows { Private }
import server/saved_state { Tx }
import server/store
import ./season { Day, Logbook, Outbreaks, Setup }

const max_farms_per_instructor = 50
const max_trainees_per_farm = 100

pub type FarmName = Text where 1 <= it.char_count() <= 80

// What everyone on a farm may know about it.
pub data Farm { instructor: Text, name: FarmName, setup: Setup, days_ended: Size = 0 }
  where days_ended <= setup.days

pub fn Farm.is_over(self) -> Bool { @days_ended == @setup.days }

pub fn Farm.today(self) -> Day? {
  // The rules rely on this: today is the first day that hasn't ended.
  claim every day: Day {
    (result == day) == (day - 1 == @days_ended and day <= @setup.days)
  }

  if @is_over() { none } else { @days_ended + 1 }
}

pub fn Farm.check_is_today(self, day: Day) {
  today = @today() else fail error.conflict("The season is over.", code: "season_over")
  if day != today {
    fail error.conflict("Today is day {today}.", code: "not_today")
  }
}

pub data FarmIndexes { instructor: store.Index<Text> }

pub FarmIndexes is store.Indexes<Text, Farm> {
  fn add_keys(edit self, _id: Text, farm: Farm) { @instructor.add(farm.instructor) }
}

pub data Seeding { outbreaks: Outbreaks }

pub data Trainee { name: Text, logbook: Logbook = Logbook {} }

pub data TraineeIndexes { member: store.Index<Text> }

pub TraineeIndexes is store.Indexes<(Text, Text), Trainee> {
  fn add_keys(edit self, key: (Text, Text), _trainee: Trainee) { @member.add(key.1) }
}

pub type State {
  pub farms: store.Table<Text, Farm, store.InMemory, FarmIndexes> = store.Table(),
  // By farm. Only access.stet can look inside one.
  pub seedings: store.Table<Text, Private<Seeding>> = store.Table(),
  // By farm and member.
  pub trainees: store.Table<(Text, Text), Trainee, store.InMemory, TraineeIndexes> = store.Table(),
  // By farm and member. It's apart from their season, which is deleted if they leave.
  pub flown_today: store.Table<(Text, Text), ()> = store.Table(),
}

pub State is store.Tables

pub const database = saved_state.Database<State>.new()

pub fn State.remove_farm(edit self, id: Str) {
  // A new table won't compile until it's listed here.
  State { farms: _, seedings: _, trainees: _, flown_today: _ } = self
  @farms.remove(id)
  @seedings.remove(id)
  _ = @trainees.remove_range(:under(id))
  _ = @flown_today.remove_range(:under(id))
}

// Deletes a season, but not the fact that its trainee has flown today.
pub fn State.remove_trainee(edit self, key: (Text, Text)) {
  if @has_flight_today(key) { @flown_today.put(key, ()) }
  @trainees.remove(key)
}

// A flight that an older release saved is only in the logbook, and not in `flown_today`.
fn State.has_flight_today(self, key: (Text, Text)) -> Bool {
  today = @farms.get(key.0)?.today() else return false
  @trainees.get(key)?.logbook.flights.has(today) == true
}

// Deletes a removed member's farms and seasons. The library calls it as that member.
pub fn State.remove_member(edit self, edit tx: Tx, _member_id: Str) {
  for id in @farms.all_with_key(it => it.instructor, tx.user_id).keys() { @remove_farm(id) }
  for key in @trainees.all_with_key(it => it.member, tx.user_id).keys() { @remove_trainee(key) }
}

// Tests each logbook that a change added or edited, as it was and as it is now.
fn all_logbook_changes(
  before: State,
  after: State,
  rule: fn(Farm, Logbook, Logbook) -> Bool,
) -> Bool {
  after.trainees.all_changes(before.trainees, ((farm_id, _), was, now) => {
    trainee = now else return true
    farm = after.farms.get(farm_id) else return false
    rule(farm, was?.logbook else Logbook {}, trainee.logbook)
  })
}

pub State is saved_state.Stored {
  keeps_members = true

  fn rules(before: State, after: State, edit tx: Tx) {
    // A new table won't compile until it's listed here.
    State { farms, seedings, trainees, flown_today } = after

    by_instructor = farms.all_old_rows(before.farms, farm => farm.instructor == tx.user_id)
      and farms.all_new_values(before.farms, farm => farm.instructor, id => id == tx.user_id)
    kept_by_instructor = tx.keeps_rule("only its instructor can change a farm", by_instructor)
    proved require kept_by_instructor

    // Readings and harvests are worked out from the setup and the seeding, so changing either would
    // rewrite the past.
    only_days_pass = farms.all_changes(before.farms, (_, old_farm, new_farm) => {
      (some(was), some(now)) = (old_farm, new_farm) else return true
      now.setup == was.setup and was.days_ended <= now.days_ended <= was.days_ended + 1
    })

    kept_only_days_pass =
      tx.keeps_rule("a farm keeps its setup, and its days end in order", only_days_pass)
    proved require kept_only_days_pass

    seeded_once = seedings.all_changes(
      before.seedings,
      (id, _, _) => farms.has(id) != before.farms.has(id),
    )
      and farms.all_changes(before.farms, (id, _, _) => {
        farms.has(id) == before.farms.has(id) or farms.has(id) == seedings.has(id)
      })

    kept_seeded_once = tx.keeps_rule("a seeding comes and goes with its farm", seeded_once)
    proved require kept_seeded_once

    rightly_enrolled = trainees.all_changes(before.trainees, ((farm_id, member), was, now) => {
      match (was, now) {
        (none, some(new)) => farms.get(farm_id)?.instructor == tx.user_id
          and new.logbook == Logbook {}
        (_, none) => member == tx.user_id or before.farms.get(farm_id)?.instructor == tx.user_id
        else => member == tx.user_id
      }
    })
      and flown_today.all_changes(before.flown_today, (key, _, now) => {
        now is none or key.1 == tx.user_id or before.has_flight_today(key)
      })

    kept_rightly_enrolled =
      tx.keeps_rule("only an instructor enrolls, and only a trainee plays", rightly_enrolled)
    proved require kept_rightly_enrolled

    reserve_intact = all_logbook_changes(before, after, (farm, was, now) => {
      now.flights.all(
        (day, path) => was.flights.get(day) == path
          or farm.setup.conditions(day).refusal(path) is none
      )
    })

    kept_reserve_intact =
      tx.keeps_rule("every flight gets home with the reserve intact", reserve_intact)
    proved require kept_reserve_intact

    one_flight_a_day = all_logbook_changes(before, after, (farm, was, now) => {
      was.flights.all((day, path) => now.flights.get(day) == path)
        and now.flights.all((day, _) => was.flights.has(day) or farm.today() == day)
    })

    kept_one_flight_a_day =
      tx.keeps_rule("a flight is flown today, and is never changed", one_flight_a_day)
    proved require kept_one_flight_a_day

    no_second_flight = trainees.all_changes(before.trainees, (key, was, now) => {
      trainee = now else return true
      trainee.logbook.flights.all((day, _) => {
        was?.logbook.flights.has(day) == true
          or (flown_today.has(key) and not before.flown_today.has(key))
      })
    })
      and flown_today.all_changes(before.flown_today, ((farm_id, _), _, now) => {
        now is not none or farms.get(farm_id)?.days_ended != before.farms.get(farm_id)?.days_ended
      })

    kept_no_second_flight =
      tx.keeps_rule("a member who has flown can't fly again until the day ends", no_second_flight)
    proved require kept_no_second_flight

    // The rule above can only refuse a second flight while there's a record of the first.
    flight_remembered = trainees.all_changes(before.trainees, (key, was, now) => {
      today = farms.get(key.0)?.today() else return true
      was?.logbook.flights.has(today) != true
        or now?.logbook.flights.has(today) == true
        or flown_today.has(key)
    })

    kept_flight_remembered =
      tx.keeps_rule("today's flight is remembered until the day ends", flight_remembered)
    proved require kept_flight_remembered

    marked_today = all_logbook_changes(before, after, (farm, was, now) => {
      was.marks.all((day, _) => now.marks.has(day)) and now.marks.all((day, marks) => {
        was.marks.get(day) == marks
          or (farm.today() == day and marks.size <= farm.setup.treatments_per_day)
      })
    })

    kept_marked_today =
      tx.keeps_rule("only today's marks change, and they're within the limit", marked_today)
    proved require kept_marked_today

    no_class_left =
      farms.all_changes(before.farms, (id, _, _) => farms.has(id) or trainees.count_under(id) == 0)
    kept_no_class_left = tx.keeps_rule("a class goes with its farm", no_class_left)
    proved require kept_no_class_left

    few_trainees = trainees.all_changes(
      before.trainees,
      ((farm_id, _), _, _) => trainees.count_under(farm_id) <= max_trainees_per_farm,
    )
    tx.guard_rule("a farm has at most 100 trainees", few_trainees, message: "The class is full.")

    few_farms = farms.count_by(it => it.instructor, tx.user_id) <= max_farms_per_instructor
    tx.guard_rule(
      "an instructor has at most 50 farms",
      few_farms,
      message: "You have too many farms.",
    )
  }
}
