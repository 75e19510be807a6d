// Draws seasons at random, for the tests that compare the program with model.tests. Fields are
// small, so that patches, flights and marks often overlap.
import random { Rng }
import ./field { Mark, Patch, Trouble }
import ./flight { Battery, Height, Waypoint, Wind }
import ./grid { Grid, Square }
import ./model
import ./season { Logbook, Outbreak, Outbreaks, Setup }

// Its flights may need more than its battery has.
pub fn draw_season(seed: u32, days: Int) -> (Logbook, Setup, Outbreaks) {
  var rng = random.new(seed)
  setup = draw_setup(edit rng, days)
  (draw_logbook(edit rng, setup), setup, draw_outbreaks(edit rng, setup))
}

// Its winds are drawn too, and its battery is just enough for one of the flights, so that trials
// often turn back. The flights that would be refused are taken out.
pub fn draw_tight_season(edit rng: Rng, days: Int) -> (Logbook, Setup, Outbreaks) {
  var setup = draw_setup(edit rng, days)
  var logbook = draw_logbook(edit rng, setup)
  setup.winds = List.filled_by(3, _ => Wind { east: rng.below(15) - 7, south: rng.below(15) - 7 })
  costs = logbook.flights.map((day, path) => model.cost(setup, day, path))
  reserve = rng.below(1_000)
  if rng.choice(costs) is some(cost) { setup.battery = Battery { joules: reserve + cost, reserve } }
  logbook.flights.retain((day, path) => model.is_accepted(setup, day, path))
  (logbook, setup, draw_outbreaks(edit rng, setup))
}

// Its battery is enough for any drawn logbook's flights.
pub fn draw_farm(edit rng: Rng, days: Int) -> (Setup, Outbreaks) {
  var setup = draw_setup(edit rng, days)
  setup.battery.joules = 100_000
  (setup, draw_outbreaks(edit rng, setup))
}

fn draw_setup(edit rng: Rng, days: Int) -> Setup {
  grid = Grid { width: 4 + rng.below(14), height: 4 + rng.below(14) }
  Setup { grid, launch: draw_square(edit rng, grid), days }
}

fn draw_square(edit rng: Rng, grid: Grid) -> Square {
  Square { x: rng.below(grid.width), y: rng.below(grid.height) }
}

// They aren't in order of their days.
fn draw_outbreaks(edit rng: Rng, setup: Setup) -> Outbreaks {
  List.filled_by(1 + rng.below(6), _ => {
    Square { x, y } = draw_square(edit rng, setup.grid)
    patch = Patch {
      trouble: Trouble.all[rng.below(2)],
      x,
      y,
      radius: rng.below(1 + rng.below(9)),
      level: rng.below(10),
    }

    Outbreak { day: 1 + rng.below(setup.days), patch }
  })
}

pub fn draw_logbook(edit rng: Rng, setup: Setup) -> Logbook {
  var logbook = Logbook {}
  for day in 1..=setup.days {
    if rng.below(4) > 0 {
      logbook.flights[day] = List.filled_by(1 + rng.below(4), _ => {
        Square { x, y } = draw_square(edit rng, setup.grid)
        Waypoint { x, y, height: Height.all[rng.below(3)] }
      })
    }

    if rng.below(4) > 0 {
      logbook.marks[day] = Set.of(List.filled_by(rng.below(setup.treatments_per_day + 1), _ => {
        Square { x, y } = draw_square(edit rng, setup.grid)
        Mark { trouble: Trouble.all[rng.below(2)], x, y }
      }))
    }
  }

  logbook
}
