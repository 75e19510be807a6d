// How a season is set up, and how it unfolds from day to day.
import json { Json }
import ./camera { Shot }
import ./field { Field, Mark, Patch }
import ./flight { Battery, Conditions, FlightPath, Wind }
import ./grid { Grid, Square }

pub const max_days = 30

pub type Day = Int where 1 <= it <= max_days
pub type Winds = List<Wind> where 1 <= it.size <= max_days
pub type TreatmentLimit = Int where 1 <= it <= 200

const breezy_week: Winds = [
  Wind { east: 2, south: 0 },
  Wind { east: 4, south: 1 },
  Wind { east: 7, south: 4 },
  Wind { east: 1, south: 5 },
  Wind { east: 0, south: 0 },
  Wind { east: -3, south: -2 },
  Wind { east: -2, south: -7 },
]

// The part of an instructor's choices that trainees may know.
pub data Setup is Json {
  grid: Grid,
  launch: Square,
  days: Day = 14,
  winds: Winds = breezy_week,  // These repeat if the season is longer.
  battery: Battery = Battery { joules: 15_000, reserve: 3_000 },
  treatments_per_day: TreatmentLimit = 16,
} where grid.has(launch), "has its launch point off the field"

pub fn Setup.wind(self, day: Day) -> Wind {
  // The first wind blows on day 1, and each one comes again after all the others.
  claim every i, wind in @winds {
    if (day - 1) % @winds.size == i { result == wind }
  }

  @winds[(day - 1) % @winds.size]
}

pub fn Setup.conditions(self, day: Day) -> Conditions {
  claim result.grid == @grid and result.launch == @launch and result.battery == @battery
  claim result.wind == @wind(day)

  Conditions { grid: @grid, launch: @launch, battery: @battery, wind: @wind(day) }
}

// A patch, and the morning on which it breaks out.
pub data Outbreak is Json { day: Day = 1, patch: Patch }
pub type Outbreaks = List<Outbreak> where 1 <= it.size <= 50

// All that one trainee has done in a season.
pub data Logbook { flights: Map<Day, FlightPath> = Map(), marks: Map<Day, Set<Mark>> = Map() }

// Returns no shots for a day without a flight.
pub fn Logbook.shots_on(self, day: Day, launch: Square) -> List<Shot> {
  claim if @flights.get(day) is some(flown) {
    result == camera.shots_of(launch, flown)
  } else {
    result.is_empty()
  }

  path = @flights.get(day) else return []
  camera.shots_of(launch, path)
}

// Returns how many different squares the season's flights have seen.
pub fn Logbook.coverage(self, setup: Setup) -> Int {
  claim result == setup.grid.squares().count(square => {
    any day in @flights.keys() {
      any shot in @shots_on(day, setup.launch) { shot.sees(square) }
    }
  })

  // The harm to rule out: more ground is covered than the field has.
  claim 0 <= result <= setup.grid.width * setup.grid.height

  camera.coverage(setup.grid, @flights.keys().flat_map(day => @shots_on(day, setup.launch)))
}

pub fn Logbook.marks_on(self, day: Day) -> Set<Mark> { @marks.get(day) else Set() }

// Returns this trainee's field on each day from the first to `last`, as a flight would find it.
// Patches break out in the morning, marks are treated in the evening, and trouble grows at night.
pub fn Logbook.fields_through(self, last: Day, setup: Setup, outbreaks: Outbreaks) -> List<Field> {
  var fields = List<Field>(), field = Field.healthy(setup.grid)
  for day in 1..=last {
    for outbreak in outbreaks {
      if outbreak.day == day { field = field.seeded(outbreak.patch) }
    }

    fields.push(field)
    field = field.treated(@marks_on(day)).grown()
  }

  fields
}
