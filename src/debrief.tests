import random
import ./drawn { draw_tight_season }
import ./flight { Battery, Waypoint }
import ./model { Model }
import ./samples { add_mark, calm, dry_mark, outbreak, weeds_mark }

const calm_strip = Setup {
  grid: Grid { width: 12, height: 4 },
  launch: Square { x: 0, y: 0 },
  days: 3,
  winds: [calm],
  battery: Battery { joules: 9_000, reserve: 0 },
}

// Flies east to `x` each day.
fn daily_flights(x: Int) -> Logbook {
  var logbook = Logbook {}
  for day in 1..=3 { logbook.flights[day] = [Waypoint { x, y: 0, height: :low }] }

  logbook
}

test "days before an outbreak don't count, but a neighbor's trouble on its squares does" {
  var logbook = daily_flights(2)
  add_mark(edit logbook, day: 1, weeds_mark(2, 0))
  add_mark(edit logbook, day: 3, weeds_mark(2, 0))
  outbreaks: Outbreaks = [
    outbreak(:weeds, 2, 0, level: 0, day: 2),
    outbreak(:weeds, 2, 0, level: 9, radius: 1),
  ]
  [late, early] = Debrief.of(logbook, calm_strip, outbreaks).outbreaks else panic("there are two")
  expect late.spotted_on.flown == 2 and late.treated_on == 3
  expect early.spotted_on.flown == 1 and early.treated_on == 1
}

test "trouble that has spread past an outbreak's radius doesn't count for it" {
  var logbook = daily_flights(3)
  add_mark(edit logbook, day: 2, weeds_mark(4, 0))
  debrief = Debrief.of(logbook, calm_strip, [outbreak(:weeds, 5, 0, level: 9)])
  expect debrief.flights[1].flown.spotted == 1
  expect debrief.outbreaks[0].spotted_on.flown is none and debrief.outbreaks[0].treated_on is none
}

test "a false alarm spots nothing, and a wasted mark treats nothing" {
  var logbook = daily_flights(0)
  add_mark(edit logbook, day: 3, weeds_mark(3, 0))
  add_mark(edit logbook, day: 3, dry_mark(2, 0))
  outbreaks: Outbreaks = [
    outbreak(:weeds, 3, 0, level: 0, day: 3),
    outbreak(:weeds, 2, 0, level: 9, day: 3),
  ]
  debrief = Debrief.of(logbook, calm_strip, outbreaks)
  expect debrief.outbreaks.map(it => it.spotted_on.high) == [none, 3]
  expect debrief.outbreaks.all(it => it.treated_on is none)
}

// Each height is given its spotted, false alarms and joules.
fn best_of(figures: [(Int, Int, Int); 3]) -> Height? {
  grounded = Survey.of(calm_strip.conditions(1), Field.healthy(calm_strip.grid), none)
  surveys = figures.map(((spotted, false_alarms, joules_used)) => Survey {
    ..grounded,
    summary: Summary { ..grounded.summary, spotted, false_alarms, joules_used },
  })

  Trials { low: surveys[0], medium: surveys[1], high: surveys[2] }.best()
}

test "the best trial spots the most, and then has the fewest false alarms, joules and meters" {
  expect best_of([(1, 0, 100), (1, 0, 100), (2, 9, 900)]) == :high
  expect best_of([(2, 1, 100), (2, 0, 900), (2, 1, 100)]) == :medium
  expect best_of([(2, 1, 900), (2, 1, 900), (2, 1, 899)]) == :high
  expect best_of([(1, 1, 900), (2, 1, 900), (2, 1, 900)]) == :medium
  expect best_of([(2, 1, 900), (2, 1, 900), (2, 1, 900)]) == :low
  expect best_of([(0, 0, 100), (0, 3, 200), (0, 0, 0)]) is none
}

type FewDays = Int where 1 <= it <= 8

test "a drawn season's debrief agrees with the model" (seed: u32, days: FewDays) {
  set_time_limit(5m)
  var rng = random.new(seed)
  (logbook, setup, outbreaks) = draw_tight_season(edit rng, days)

  expected = Model(logbook, setup, outbreaks).debrief()
  expect Debrief.of(logbook, setup, outbreaks) == expected
  expect best_heights(logbook, setup, outbreaks)
    == Map.of_pairs(expected.flights.filter_map(it => (it.day, try it.best)))
}
