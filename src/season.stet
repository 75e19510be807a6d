// How a season is set up, and how it unfolds from day to day.
import json { Json }
import ./camera { Shot }
import ./field { Field, Mark, Patch, Trouble }
import ./flight { Battery, Conditions, FlightPath, Wind }
import ./grid { Grid, Square }
import ./track

pub const max_days = 30

pub type Day = Int where 1 <= it <= max_days
pub type Winds = List<Wind> where 1 <= it.size <= max_days
pub type TreatmentLimit = Int where 1 <= it <= 200

const breezy_week: Winds = [
  Wind { east: 2, south: 0 },
  Wind { east: 4, south: 1 },
  Wind { east: 7, south: 4 },
  Wind { east: 1, south: 5 },
  Wind { east: 0, south: 0 },
  Wind { east: -3, south: -2 },
  Wind { east: -2, south: -7 },
]

// The part of an instructor's choices that trainees may know.
pub data Setup is Json {
  grid: Grid,
  launch: Square,
  days: Day = 14,
  winds: Winds = breezy_week,  // These repeat if the season is longer.
  battery: Battery = Battery { joules: 15_000, reserve: 3_000 },
  treatments_per_day: TreatmentLimit = 16,
} where grid.has(launch), "has its launch point off the field"

pub fn Setup.wind(self, day: Day) -> Wind {
  // The first wind blows on day 1, and each one comes again after all the others.
  claim every i, wind in @winds {
    if (day - 1) % @winds.size == i { result == wind }
  }

  @winds[(day - 1) % @winds.size]
}

pub fn Setup.conditions(self, day: Day) -> Conditions {
  claim result.grid == @grid and result.launch == @launch and result.battery == @battery
  claim result.wind == @wind(day)

  Conditions { grid: @grid, launch: @launch, battery: @battery, wind: @wind(day) }
}

// A patch, and the morning on which it breaks out.
pub data Outbreak is Json { day: Day = 1, patch: Patch }
pub type Outbreaks = List<Outbreak> where 1 <= it.size <= 50

// All that one trainee has done in a season.
pub data Logbook { flights: Map<Day, FlightPath> = Map(), marks: Map<Day, Set<Mark>> = Map() }

// Returns no shots for a day without a flight.
pub fn Logbook.shots_on(self, day: Day, launch: Square) -> List<Shot> {
  claim if @flights.get(day) is some(flown) {
    result == track.shots_of(launch, flown)
  } else {
    result.is_empty()
  }

  path = @flights.get(day) else return []
  track.shots_of(launch, path)
}

// Returns how many different squares the season's flights have seen.
pub fn Logbook.coverage(self, setup: Setup) -> Int {
  claim result == setup.grid.squares().count(square => {
    any day in @flights.keys() {
      any shot in @shots_on(day, setup.launch) { shot.sees(square) }
    }
  })

  // The harm to rule out: more ground is covered than the field has.
  claim 0 <= result <= setup.grid.width * setup.grid.height

  shots = @flights.keys().flat_map(day => @shots_on(day, setup.launch))
  prove every square: Square {
    (any shot in shots { shot.sees(square) }) == any day in @flights.keys() {
      any shot in @shots_on(day, setup.launch) { shot.sees(square) }
    }
  }

  camera.coverage(setup.grid, shots)
}

pub fn Logbook.marks_on(self, day: Day) -> Set<Mark> {
  claim every mark: Mark {
    result.has(mark) == (@marks.get(day) is some(marked) and marked.has(mark))
  }

  @marks.get(day) else Set()
}

// Returns the field once that day's patches have broken out.
fn with_outbreaks(take field: Field, outbreaks: Outbreaks, day: Day) -> Field {
  claim result.grid == old field.grid
  claim every square: Square, trouble: Trouble {
    result.at(square, trouble) >= (old field).at(square, trouble)
  }

  // Each of the day's patches shows, and nothing else is new.
  claim every outbreak in outbreaks {
    every square: Square, trouble: Trouble {
      if outbreak.day == day and result.grid.has(square) {
        result.at(square, trouble) >= outbreak.patch.level_at(square, trouble)
      }
    }
  }

  claim every square: Square, trouble: Trouble {
    result.at(square, trouble) == (old field).at(square, trouble) or any outbreak in outbreaks {
      outbreak.day == day and result.at(square, trouble) == outbreak.patch.level_at(square, trouble)
    }
  }

  for outbreak in outbreaks {
    if outbreak.day == day { field = field.seeded(outbreak.patch) }
  }

  field
}

// The definition of "that day's field" that the claims are about. Patches break out in the morning,
// marks are treated in the evening, and trouble grows at night.
pub spec fn Logbook.field_on(self, day: Day, grid: Grid, outbreaks: Outbreaks) -> Field {
  decreases day
  claim result.grid == grid

  at_dawn = if day == 1 {
    Field.healthy(grid)
  } else {
    @field_on(day - 1, grid, outbreaks).treated(@marks_on(day - 1)).grown()
  }

  with_outbreaks(at_dawn, outbreaks, day)
}

// Returns this trainee's field on each day from the first to `last`, as a flight would find it.
pub fn Logbook.fields_through(self, last: Day, setup: Setup, outbreaks: Outbreaks) -> List<Field> {
  claim result.size == last
  claim every i in 0..last { result[i] == @field_on(i + 1, setup.grid, outbreaks) }

  var fields = List<Field>(), field = Field.healthy(setup.grid)
  for day in 1..=last {
    invariant field
      == if day == 1 {
        Field.healthy(setup.grid)
      } else {
        @field_on(day - 1, setup.grid, outbreaks).treated(@marks_on(day - 1)).grown()
      }

    field = with_outbreaks(field, outbreaks, day)
    fields.push(field)
    field = field.treated(@marks_on(day)).grown()
  }

  fields
}

// The harm to rule out: trouble that a trainee never treats stands still or fades away.
pub proof fn neglected_trouble_keeps_growing(
  logbook: Logbook,
  grid: Grid,
  outbreaks: Outbreaks,
  spot: Mark,
  first: Day,
  last: Day,
) {
  require first <= last
  require every day in first..last { not logbook.marks_on(day).has(spot) }

  spec before = logbook.field_on(first, grid, outbreaks).at(spot.square(), spot.trouble)
  spec after = logbook.field_on(last, grid, outbreaks).at(spot.square(), spot.trouble)
  claim if before > 0 { after >= min(before + last - first, 9) }

  if first < last {
    neglected_trouble_keeps_growing(logbook, grid, outbreaks, spot, first, last - 1)
  }
}

// The other harm: a treatment that doesn't take. Unless a patch breaks out there, the most that a
// treated square has the next morning is a level that crept back from next door.
pub proof fn treated_trouble_starts_over(
  logbook: Logbook,
  grid: Grid,
  outbreaks: Outbreaks,
  mark: Mark,
  day: Day,
) {
  require day < max_days, logbook.marks_on(day).has(mark)
  require every outbreak in outbreaks {
    outbreak.day != day + 1 or outbreak.patch.level_at(mark.square(), mark.trouble) == 0
  }

  claim logbook.field_on(day + 1, grid, outbreaks).at(mark.square(), mark.trouble) <= 1
}
