// A finished season, flown again at each height: what would that have cost, and found?
import json { Json }
import ./field { Field, Patch }
import ./flight { Conditions, FlightPath, Height }
import ./grid { Grid, Square }
import ./harvest { Harvest }
import ./season { Day, Logbook, Outbreak, Outbreaks, Setup }
import ./survey { Summary, Survey }
import ./trial

// One flight's waypoints, tried at each height.
data Trials { low: Survey, medium: Survey, high: Survey }

fn Trials.of(conditions: Conditions, field: Field, flown: FlightPath) -> Trials {
  Trials {
    low: Survey.of(conditions, field, trial.path_at(conditions, flown, :low)),
    medium: Survey.of(conditions, field, trial.path_at(conditions, flown, :medium)),
    high: Survey.of(conditions, field, trial.path_at(conditions, flown, :high)),
  }
}

fn Trials.at(self, height: Height) -> read Survey {
  match height {
    :low => @low
    :medium => @medium
    :high => @high
  }
}

// Judges finding trouble, and not the score.
fn Trials.best(self) -> Height? {
  Height.all.filter(height => @at(height).summary.spotted > 0).min_by(height => {
    summary = @at(height).summary
    (-summary.spotted, summary.false_alarms, summary.joules_used, height.meters)
  })
}

// A day that was flown, and the field as it really was that day.
data FlownDay { day: Day, field: Field, flown: Survey, trials: Trials }

fn FlownDay.of(day: Day, conditions: Conditions, field: Field, path: FlightPath) -> FlownDay {
  claim result.day == day and result.debrief().is_about(conditions, field, path)

  flown = Survey.of(conditions, field, path)
  FlownDay { day, field, flown, trials: Trials.of(conditions, field, path) }
}

// Surveys each day's flight and its trials, in the order of the days.
fn survey_flights(logbook: Logbook, setup: Setup, fields: [Field]) -> List<FlownDay> {
  claim every it in result {
    it.day <= fields.size
      and logbook.flights.get(it.day) is some(path)
      and it.debrief().is_about(setup.conditions(it.day), fields[it.day - 1], path)
  }

  var days = List<FlownDay>()
  for i, field in fields {
    day = i + 1
    path = logbook.flights.get(day) else continue
    days.push(FlownDay.of(day, setup.conditions(day), field, path))
  }

  days
}

pub data FlightDebrief {
  day: Day,
  flown: Summary,
  low: Summary,
  medium: Summary,
  high: Summary,
  best: Height?,
}

pub FlightDebrief is Json { writes_null = true }

// Whether all four count all the trouble, and each trial that took off would have been accepted and
// has the figures that really flying its path gives.
spec fn FlightDebrief.is_about(
  self,
  conditions: Conditions,
  field: Field,
  flown: FlightPath,
) -> Bool {
  @flown == Survey.of(conditions, field, flown).summary
    and (every it in [@flown, @low, @medium, @high] {
      it.spotted + it.too_faint + it.unseen == survey.all_trouble(field)
    })
    and every it in [@low, @medium, @high] {
      it.path.is_empty()
        or (it.path.size <= 100
          and conditions.refusal(it.path) is none
          and it == Survey.of(conditions, field, it.path).summary)
    }
}

fn FlownDay.debrief(self) -> FlightDebrief {
  FlightDebrief {
    day: @day,
    flown: @flown.summary,
    low: @trials.low.summary,
    medium: @trials.medium.summary,
    high: @trials.high.summary,
    best: @trials.best(),
  }
}

pub data SpottedOn { flown: Day?, low: Day?, medium: Day?, high: Day? }
pub SpottedOn is Json { writes_null = true }

pub data OutbreakDebrief { day: Day, patch: Patch, spotted_on: SpottedOn, treated_on: Day? }
pub OutbreakDebrief is Json { writes_null = true }

fn spotted_on(outbreak: Outbreak, days: [FlownDay], grid: Grid) -> SpottedOn {
  squares = grid.squares().filter(square => outbreak.patch.covers(square))
  SpottedOn {
    flown: first_spotted(outbreak, squares, days, trial_height: none),
    low: first_spotted(outbreak, squares, days, :low),
    medium: first_spotted(outbreak, squares, days, :medium),
    high: first_spotted(outbreak, squares, days, :high),
  }
}

// `squares` are the outbreak's own. With no `trial_height`, it's about the real flights.
fn first_spotted(
  outbreak: Outbreak,
  squares: [Square],
  days: [FlownDay],
  trial_height: Height?,
) -> Day? {
  for FlownDay { day, field, flown, trials } in days {
    survey = if trial_height is some(height) { trials.at(height) } else { flown }
    if day >= outbreak.day and survey.spots(field, squares, outbreak.patch.trouble) { return day }
  }

  none
}

// A mark on a square that didn't have the trouble cleared nothing.
fn first_treated(outbreak: Outbreak, logbook: Logbook, fields: [Field]) -> Day? {
  patch = outbreak.patch
  for day in outbreak.day..=fields.size {
    for mark in logbook.marks_on(day) {
      is_on_patch = mark.trouble == patch.trouble and patch.covers(mark.square())
      if is_on_patch and fields[day - 1].level(mark.square(), mark.trouble) > 0 { return day }
    }
  }

  none
}

pub data Debrief {
  saved_percent: Int?,
  flights: List<FlightDebrief>,
  outbreaks: List<OutbreakDebrief>,
}

pub Debrief is Json { writes_null = true }

pub fn Debrief.of(logbook: Logbook, setup: Setup, outbreaks: Outbreaks) -> Debrief {
  // Each entry is about that day's saved flight, in that day's wind, over that day's field.
  claim every entry in result.flights {
    logbook.flights.get(entry.day) is some(path)
      and entry.is_about(
        setup.conditions(entry.day),
        logbook.field_on(entry.day, setup.grid, outbreaks),
        path,
      )
  }

  fields = logbook.fields_through(setup.days, setup, outbreaks)
  days = survey_flights(logbook, setup, fields)
  Debrief {
    saved_percent: Harvest.of(logbook, setup, outbreaks).saved_percent(),
    flights: days.map(day => day.debrief()),
    outbreaks: outbreaks.map(outbreak => OutbreakDebrief {
      day: outbreak.day,
      patch: outbreak.patch,
      spotted_on: spotted_on(outbreak, days, setup.grid),
      treated_on: first_treated(outbreak, logbook, fields),
    }),
  }
}

// Returns the best height for each day's flight that has one.
pub fn best_heights(logbook: Logbook, setup: Setup, outbreaks: Outbreaks) -> Map<Day, Height> {
  fields = logbook.fields_through(setup.days, setup, outbreaks)
  var heights = Map<Day, Height>()
  for day, path in logbook.flights {
    heights[day] = Trials.of(setup.conditions(day), fields[day - 1], path).best() else continue
  }

  heights
}
