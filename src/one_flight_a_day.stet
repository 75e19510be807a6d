// How each member gets just one flight a day on a farm.
//
// A flight is saved in its trainee's logbook. That's deleted if they leave, and they could then be
// enrolled again, so they're also listed in `flown_today` until the day ends.
//
// An older release had no such table, so a flight that it saved is only in the logbook. That's why
// `has_flown_today` looks in both, and why a season isn't deleted until `remember_flight` has run.
part of state

// Here and below, `key` is a farm's id and a member's.
pub fn State.has_flown_today(self, key: (Text, Text)) -> Bool {
  @flown_today.has(key) or @logbook_has_todays_flight(key)
}

fn State.logbook_has_todays_flight(self, key: (Text, Text)) -> Bool {
  today = @farms.get(key.0)?.today() else return false
  @trainees.read(key, trainee => trainee.logbook.flights.has(today)) == true
}

// This goes with adding today's flight to a logbook.
pub fn State.use_up_flight(edit self, key: (Text, Text)) { @flown_today.insert(key, ()) }

fn State.remember_flight(edit self, key: (Text, Text)) {
  if @logbook_has_todays_flight(key) { @flown_today.put(key, ()) }
}

// This goes with ending a farm's day, or deleting the farm.
pub fn State.forget_who_flew(edit self, farm_id: Str) {
  _ = @flown_today.remove_range(:under(farm_id))
}

// The rest are the four rules that hold every route to this scheme. `State.rules` lists them.

// Each day has at most one flight in a logbook, which is added on that day and never changed.
inline fn flies_only_today(before: State, after: State) -> Bool {
  all_logbook_changes(before, after, (farm, was, now) => {
    was.flights.all((day, path) => now.flights.get(day) == path)
      and now.flights.all((day, _) => was.flights.has(day) or farm.today() == day)
  })
}

// Adding a flight has to add its member to `flown_today`, so they can't be there already. They stay
// there until the day ends.
inline fn adds_no_second_flight(before: State, after: State) -> Bool {
  is_first_flight = after.trainees.all_changes(before.trainees, (key, was, now) => {
    trainee = now else return true
    trainee.logbook.flights.all((day, _) => {
      was?.logbook.flights.has(day) == true
        or (after.flown_today.has(key) and not before.flown_today.has(key))
    })
  })

  lasts_all_day = after.flown_today.all_changes(before.flown_today, ((farm_id, _), _, now) => {
    now is not none or after.farms.get(farm_id)?.days_ended != before.farms.get(farm_id)?.days_ended
  })

  is_first_flight and lasts_all_day
}

// Deleting a season can't lose the only record of today's flight.
inline fn remembers_todays_flight(before: State, after: State) -> Bool {
  after.trainees.all_changes(before.trainees, (key, was, now) => {
    today = after.farms.get(key.0)?.today() else return true
    was?.logbook.flights.has(today) != true
      or now?.logbook.flights.has(today) == true
      or after.flown_today.has(key)
  })
}

// Whoever adds another member to `flown_today` has to be copying what their logbook shows.
inline fn spares_others_flights(before: State, after: State, user_id: Str) -> Bool {
  after.flown_today.all_changes(before.flown_today, (key, _, now) => {
    now is none or key.1 == user_id or before.logbook_has_todays_flight(key)
  })
}
