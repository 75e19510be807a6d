// The stored data, and the rules that every change to it has to pass.
import error
import server/private_rows { Private }
import server/saved_state { Tx }
import server/store
import ./season { Day, Logbook, Outbreaks, Setup }

part one_flight_a_day, rules

pub type FarmName = Text where 1 <= it.char_count() <= 80

// What everyone on a farm may know about it.
pub data Farm { instructor: Text, name: FarmName, setup: Setup, days_ended: Size = 0 }
  where days_ended <= setup.days

pub fn Farm.is_over(self) -> Bool { @days_ended == @setup.days }

pub fn Farm.today(self) -> Day? {
  // The rules rely on this: today is the first day that hasn't ended.
  claim every day: Day {
    (result == day) == (day - 1 == @days_ended and day <= @setup.days)
  }

  if @is_over() { none } else { @days_ended + 1 }
}

pub fn Farm.check_is_today(self, day: Day) {
  today = @today() else fail error.conflict("The season is over.", code: "season_over")
  if day != today {
    fail error.conflict("Today is day {today}.", code: "not_today")
  }
}

pub data FarmIndexes { instructor: store.Index<Text> }

pub FarmIndexes is store.Indexes<Text, Farm> {
  fn add_keys(edit self, _id: Text, farm: Farm) { @instructor.add(farm.instructor) }
}

pub data Seeding { outbreaks: Outbreaks }

pub data Trainee { name: Text, logbook: Logbook = Logbook {} }

pub data TraineeIndexes { member: store.Index<Text> }

pub TraineeIndexes is store.Indexes<(Text, Text), Trainee> {
  fn add_keys(edit self, key: (Text, Text), _trainee: Trainee) { @member.add(key.1) }
}

pub type State {
  pub farms: store.Table<Text, Farm, store.InMemory, FarmIndexes> = store.Table(),
  // By farm. Only access.stet can look inside one.
  pub seedings: store.Table<Text, Private<Seeding>> = store.Table(),
  // By farm and member.
  pub trainees: store.Table<(Text, Text), Trainee, store.InMemory, TraineeIndexes> = store.Table(),
  // By farm and member. one_flight_a_day.stet says what it's for.
  flown_today: store.Table<(Text, Text), ()> = store.Table(),
}

pub State is store.Tables

pub const database = saved_state.Database<State>.new()

pub fn State.remove_farm(edit self, id: Str) {
  // A new table won't compile until it's listed here.
  State { farms: _, seedings: _, trainees: _, flown_today: _ } = self
  @farms.remove(id)
  @seedings.remove(id)
  _ = @trainees.remove_range(:under(id))
  @forget_who_flew(id)
}

// Deletes a season, but not the fact that its trainee has flown today.
pub fn State.remove_trainee(edit self, key: (Text, Text)) {
  @remember_flight(key)
  @trainees.remove(key)
}

// Deletes a removed member's farms and seasons. The library calls it as that member.
pub fn State.remove_member(edit self, edit tx: Tx, _member_id: Str) {
  for id in @farms.all_with_key(it => it.instructor, tx.user_id).keys() { @remove_farm(id) }
  for key in @trainees.all_with_key(it => it.member, tx.user_id).keys() { @remove_trainee(key) }
}

pub State is saved_state.Stored {
  keeps_members = true

  fn rules(before: State, after: State, edit tx: Tx) {
    // A new table won't compile until it's listed here.
    State { farms: _, seedings: _, trainees: _, flown_today: _ } = after

    // Farms
    by_instructor = tx.keeps_rule(
      "only its instructor can change a farm",
      is_by_instructor(before, after, tx.user_id),
    )
    proved require by_instructor

    days_pass = tx.keeps_rule(
      "a farm keeps its setup, and its days end in order",
      only_days_pass(before, after),
    )
    proved require days_pass

    seeded_once =
      tx.keeps_rule("a seeding comes and goes with its farm", is_seeded_once(before, after))
    proved require seeded_once

    no_class_left = tx.keeps_rule("a class goes with its farm", leaves_no_class(before, after))
    proved require no_class_left

    // Seasons
    rightly_enrolled = tx.keeps_rule(
      "only an instructor enrolls, and only a trainee plays",
      is_rightly_enrolled(before, after, tx.user_id),
    )
    proved require rightly_enrolled

    reserve_intact = tx.keeps_rule(
      "every flight gets home with the reserve intact",
      keeps_the_reserve(before, after),
    )
    proved require reserve_intact

    marked_today = tx.keeps_rule(
      "only today's marks change, and they're within the limit",
      marks_only_today(before, after),
    )
    proved require marked_today

    // One flight a day takes all four of these, as one_flight_a_day.stet explains.
    dated_today = tx.keeps_rule(
      "a flight is flown today, and is never changed",
      flies_only_today(before, after),
    )
    proved require dated_today

    no_second_flight = tx.keeps_rule(
      "a member who has flown can't fly again until the day ends",
      adds_no_second_flight(before, after),
    )
    proved require no_second_flight

    remembered = tx.keeps_rule(
      "today's flight is remembered until the day ends",
      remembers_todays_flight(before, after),
    )
    proved require remembered

    others_spared = tx.keeps_rule(
      "nobody can use up another's flight",
      spares_others_flights(before, after, tx.user_id),
    )
    proved require others_spared

    // The routes leave these limits to be checked here, and the client gets the `message`.
    tx.guard_rule(
      "a farm has at most 100 trainees",
      has_few_trainees(before, after),
      message: "The class is full.",
    )
    tx.guard_rule(
      "an instructor has at most 50 farms",
      has_few_farms(after, tx.user_id),
      message: "You have too many farms.",
    )
  }
}
