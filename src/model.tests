// A slow, plain version of the game, written from README.md. It uses the program's records but none
// of its functions or figures, so that one slip can't change both.
import random { Rng }
import ./camera { Reading }
import ./field { Maps, Mark, Patch, Trouble }
import ./flight { Height, Waypoint }
import ./grid { Grid, Square }
import ./harvest { Harvest }
import ./replay { ReplayDay, Tally }
import ./season { Logbook, Outbreak, Outbreaks, Setup }

// A level for each kind of trouble on each square, by trouble, x and y.
type Ground = Map<(Trouble, Int, Int), Int>

// One trainee's season. `mornings` has the ground that each day's flight would find.
pub type Model { setup: Setup, outbreaks: Outbreaks, logbook: Logbook, mornings: List<Ground> }

pub fn Model.new(logbook: Logbook, setup: Setup, outbreaks: Outbreaks) -> Model {
  var ground: Ground = Map(), mornings = List<Ground>()
  for trouble in Trouble.all {
    for (x, y) in squares(setup.grid) { ground[(trouble, x, y)] = 0 }
  }

  for day in 1..=setup.days {
    for Outbreak { patch, .. } in outbreaks.filter(outbreak => outbreak.day == day) {
      for (x, y) in squares(setup.grid) {
        if (x - patch.x).pow(2) + (y - patch.y).pow(2) <= patch.radius.pow(2) {
          ground[(patch.trouble, x, y)] = max(level(ground, patch.trouble, x, y), patch.level)
        }
      }
    }

    mornings.push(ground)
    for mark in marks_on(logbook, day) { ground[(mark.trouble, mark.x, mark.y)] = 0 }
    ground = after_a_night(ground)
  }

  Model { setup, outbreaks, logbook, mornings }
}

fn squares(grid: Grid) -> List<(Int, Int)> {
  List.filled_by(grid.width * grid.height, i => (i / grid.height, i % grid.height))
}

fn level(ground: Ground, trouble: Trouble, x: Int, y: Int) -> Int {
  ground.get((trouble, x, y)) else 0
}

fn marks_on(logbook: Logbook, day: Int) -> List<Mark> {
  logbook.marks.get(day).map(marks => marks.keys()) else []
}

fn after_a_night(evening: Ground) -> Ground {
  var morning: Ground = Map()
  for (trouble, x, y), was in evening {
    threshold = if trouble is :weeds { 3 } else { 4 }
    is_exposed = [(x - 1, y), (x + 1, y), (x, y - 1), (x, y + 1)].any(
      beside => level(evening, trouble, beside.0, beside.1) >= threshold
    )
    morning[(trouble, x, y)] = if was > 0 or is_exposed { min(was + 1, 9) } else { 0 }
  }

  morning
}

fn Model.is_marked(self, day: Int, trouble: Trouble, x: Int, y: Int) -> Bool {
  @logbook.marks.get(day) is some(marks) and marks.has(Mark { trouble, x, y })
}

pub fn Model.crop_at(self, x: Int, y: Int) -> Int {
  var crop = 100
  for i, ground in @mornings {
    for trouble in Trouble.all {
      if not @is_marked(i + 1, trouble, x, y) { crop -= min(level(ground, trouble, x, y), crop) }
    }
  }

  crop
}

fn Model.crop(self) -> Int { squares(@setup.grid).sum(((x, y)) => @crop_at(x, y)) }

pub fn Model.harvest(self) -> Harvest {
  treatments = List.filled_by(@setup.days, i => marks_on(@logbook, i + 1)).sum(marks => marks.size)
  Harvest {
    score: @crop() - 5 * treatments,
    crop: @crop(),
    treatments,
    untended_crop: Model(Logbook {}, @setup, @outbreaks).crop(),
    full_crop: 100 * squares(@setup.grid).size,
  }
}

table side_of(height: Height) -> Int {
  :low    => 1
  :medium => 2
  :high   => 4
}

fn Model.path(self, day: Int) -> List<Waypoint> {
  if @logbook.flights.get(day) is some(path) { path } else { [] }
}

// Returns each square that the drone passes over, with its height there.
fn Model.track(self, day: Int) -> List<Waypoint> {
  path = @path(day)
  last = path.last() else return []
  home = Waypoint { x: @setup.launch.x, y: @setup.launch.y, height: last.height }
  var track = List<Waypoint>(), from = home
  for to in path + [home] {
    steps = max((to.x - from.x).abs(), (to.y - from.y).abs())
    for step in 0..steps {
      x = from.x + nearest(F64((to.x - from.x) * step) / F64(steps))
      y = from.y + nearest(F64((to.y - from.y) * step) / F64(steps))
      track.push(Waypoint { x, y, height: to.height })
    }

    track.push(to)
    from = to
  }

  track
}

fn nearest(number: F64) -> Int { (number + 0.5).floor().to_int() else panic("it's small") }

pub fn Model.readings(self, day: Int) -> List<Reading> {
  (track, ground) = (@track(day), @mornings[day - 1])
  var readings = List<Reading>()
  for height in Height.all {
    side = side_of(height)
    passed = track.filter(point => point.height == height)
    for y in 0..@setup.grid.height by side {
      for x in 0..@setup.grid.width by side {
        if not passed.any(
          point => x - side <= point.x < x + 2 * side and y - side <= point.y < y + 2 * side
        ) {
          continue
        }

        readings.push(Reading {
          x,
          y,
          side,
          dry: mean(ground, :dry, x, y, side),
          weeds: mean(ground, :weeds, x, y, side),
        })
      }
    }
  }

  readings
}

fn mean(ground: Ground, trouble: Trouble, left: Int, top: Int, side: Int) -> Int {
  levels = List
    .filled_by(side * side, i => (trouble, left + i % side, top + i / side))
    .filter_map(key => ground.get(key))
  nearest(F64(levels.sum()) / F64(levels.size))
}

fn finest(readings: [Reading], trouble: Trouble, x: Int, y: Int) -> Int? {
  over_square =
    readings.filter(tile => tile.x <= x < tile.x + tile.side and tile.y <= y < tile.y + tile.side)
  reading = try over_square.min_by(tile => tile.side)
  if trouble is :dry { reading.dry } else { reading.weeds }
}

pub fn Model.squares_seen(self, days: [Int]) -> Int {
  readings = days.flat_map(day => @readings(day))
  squares(@setup.grid).count(((x, y)) => finest(readings, :dry, x, y) is not none)
}

fn Model.maps(self, symbol_at: fn(Trouble, Int, Int) -> Text) -> Maps {
  Grid { width, height } = @setup.grid
  Maps {
    dry: List.filled_by(height, y => List.filled_by(width, x => symbol_at(:dry, x, y)).join("")),
    weeds: List.filled_by(
      height,
      y => List.filled_by(width, x => symbol_at(:weeds, x, y)).join(""),
    ),
  }
}

fn digit(number: Int) -> Text {
  if number == 0 { "." } else { "{number}" }
}

pub fn Model.chart(self, day: Int) -> Maps {
  readings = @readings(day)
  @maps((trouble, x, y) => finest(readings, trouble, x, y).map(digit) else "?")
}

pub fn Model.replay(self, day: Int) -> ReplayDay {
  (ground, readings) = (@mornings[day - 1], @readings(day))
  outcomes = @maps(
    (trouble, x, y) => outcome(
      level(ground, trouble, x, y) > 0,
      @is_marked(day, trouble, x, y),
      finest(readings, trouble, x, y),
    )
  )
  letters = (outcomes.dry + outcomes.weeds).join("")
  ReplayDay {
    day,
    path: @path(day),
    tally: Tally {
      treated: letters.count("T"),
      wasted: letters.count("w"),
      spotted: letters.count("S"),
      too_faint: letters.count("F"),
      unseen: letters.count("U"),
    },
    levels: @maps((trouble, x, y) => digit(level(ground, trouble, x, y))),
    outcomes,
  }
}

table outcome(has_trouble: Bool, is_marked: Bool, reading: Int?) -> Str {
  false | false | _       => "."
  false | true  | _       => "w"
  true  | true  | _       => "T"
  true  | false | none    => "U"
  true  | false | some(0) => "F"
  true  | false | _       => "S"
}

// The rest draws seasons. Fields are small, so that patches, flights and marks often overlap.

pub fn draw_setup(edit rng: Rng, days: Int) -> Setup {
  grid = Grid { width: 4 + rng.below(14), height: 4 + rng.below(14) }
  Setup { grid, launch: draw_square(edit rng, grid), days }
}

fn draw_square(edit rng: Rng, grid: Grid) -> Square {
  Square { x: rng.below(grid.width), y: rng.below(grid.height) }
}

// They aren't in order of their days.
pub fn draw_outbreaks(edit rng: Rng, setup: Setup) -> Outbreaks {
  List.filled_by(1 + rng.below(6), _ => {
    Square { x, y } = draw_square(edit rng, setup.grid)
    patch = Patch {
      trouble: Trouble.all[rng.below(2)],
      x,
      y,
      radius: rng.below(1 + rng.below(9)),
      level: rng.below(10),
    }

    Outbreak { day: 1 + rng.below(setup.days), patch }
  })
}

pub fn draw_logbook(edit rng: Rng, setup: Setup) -> Logbook {
  var logbook = Logbook {}
  for day in 1..=setup.days {
    if rng.below(4) > 0 {
      logbook.flights[day] = List.filled_by(1 + rng.below(4), _ => {
        Square { x, y } = draw_square(edit rng, setup.grid)
        Waypoint { x, y, height: Height.all[rng.below(3)] }
      })
    }

    if rng.below(4) > 0 {
      logbook.marks[day] = Set.of(List.filled_by(rng.below(setup.treatments_per_day + 1), _ => {
        Square { x, y } = draw_square(edit rng, setup.grid)
        Mark { trouble: Trouble.all[rng.below(2)], x, y }
      }))
    }
  }

  logbook
}

pub fn draw_season(seed: u32, days: Int) -> (Logbook, Setup, Outbreaks) {
  var rng = random.new(seed)
  setup = draw_setup(edit rng, days)
  (draw_logbook(edit rng, setup), setup, draw_outbreaks(edit rng, setup))
}
