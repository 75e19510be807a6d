// A slow, plain version of the game, written from README.md. It uses the program's records but none
// of its functions or figures, so that one slip can't change both.
import ./debrief { Debrief, FlightDebrief, OutbreakDebrief, SpottedOn }
import ./field { Maps, Mark, Trouble }
import ./flight { Height, Waypoint, Wind }
import ./grid { Grid }
import ./harvest { Harvest }
import ./readings { Reading }
import ./replay { ReplayDay, Tally }
import ./season { Logbook, Outbreak, Outbreaks, Setup }
import ./survey { Summary }

// A level for each kind of trouble on each square, by trouble, x and y.
type Ground = Map<(Trouble, Int, Int), Int>

// One trainee's season. `mornings` has the ground that each day's flight would find.
pub type Model { setup: Setup, outbreaks: Outbreaks, logbook: Logbook, mornings: List<Ground> }

pub fn Model.new(logbook: Logbook, setup: Setup, outbreaks: Outbreaks) -> Model {
  var ground: Ground = Map(), mornings = List<Ground>()
  for trouble in Trouble.all {
    for (x, y) in squares(setup.grid) { ground[(trouble, x, y)] = 0 }
  }

  for day in 1..=setup.days {
    for Outbreak { patch, .. } in outbreaks.filter(outbreak => outbreak.day == day) {
      for (x, y) in squares(setup.grid) {
        if (x - patch.x).pow(2) + (y - patch.y).pow(2) <= patch.radius.pow(2) {
          ground[(patch.trouble, x, y)] = max(level(ground, patch.trouble, x, y), patch.level)
        }
      }
    }

    mornings.push(ground)
    for mark in marks_on(logbook, day) { ground[(mark.trouble, mark.x, mark.y)] = 0 }
    ground = after_a_night(ground)
  }

  Model { setup, outbreaks, logbook, mornings }
}

fn squares(grid: Grid) -> List<(Int, Int)> {
  List.filled_by(grid.width * grid.height, i => (i / grid.height, i % grid.height))
}

fn level(ground: Ground, trouble: Trouble, x: Int, y: Int) -> Int {
  ground.get((trouble, x, y)) else 0
}

fn marks_on(logbook: Logbook, day: Int) -> List<Mark> {
  logbook.marks.get(day).map(marks => marks.keys()) else []
}

fn after_a_night(evening: Ground) -> Ground {
  var morning: Ground = Map()
  for (trouble, x, y), was in evening {
    threshold = if trouble is :weeds { 3 } else { 4 }
    is_exposed = [(x - 1, y), (x + 1, y), (x, y - 1), (x, y + 1)].any(
      beside => level(evening, trouble, beside.0, beside.1) >= threshold
    )
    morning[(trouble, x, y)] = if was > 0 or is_exposed { min(was + 1, 9) } else { 0 }
  }

  morning
}

fn Model.is_marked(self, day: Int, trouble: Trouble, x: Int, y: Int) -> Bool {
  @logbook.marks.get(day) is some(marks) and marks.has(Mark { trouble, x, y })
}

pub fn Model.crop_at(self, x: Int, y: Int) -> Int {
  var crop = 100
  for i, ground in @mornings {
    for trouble in Trouble.all {
      if not @is_marked(i + 1, trouble, x, y) { crop -= min(level(ground, trouble, x, y), crop) }
    }
  }

  crop
}

fn Model.crop(self) -> Int { squares(@setup.grid).sum(((x, y)) => @crop_at(x, y)) }

pub fn Model.harvest(self) -> Harvest {
  treatments = List.filled_by(@setup.days, i => marks_on(@logbook, i + 1)).sum(marks => marks.size)
  Harvest {
    score: @crop() - 5 * treatments,
    crop: @crop(),
    treatments,
    untended_crop: Model(Logbook {}, @setup, @outbreaks).crop(),
    full_crop: 100 * squares(@setup.grid).size,
  }
}

table side_of(height: Height) -> Int {
  :low    => 1
  :medium => 2
  :high   => 4
}

fn Model.path(self, day: Int) -> List<Waypoint> {
  if @logbook.flights.get(day) is some(path) { path } else { [] }
}

// Returns each square that the drone passes over, with its height there.
fn Model.track(self, day: Int) -> List<Waypoint> {
  legs(@setup, @path(day)).flat_map(((from, to)) => line(from, to))
}

// Returns where each leg starts and ends. It's flown at the height of its end.
fn legs(setup: Setup, path: List<Waypoint>) -> List<(Waypoint, Waypoint)> {
  last = path.last() else return []
  home = Waypoint { x: setup.launch.x, y: setup.launch.y, height: last.height }
  stops = [home] + path + [home]
  List.filled_by(stops.size - 1, i => (stops[i], stops[i + 1]))
}

fn line(from: Waypoint, to: Waypoint) -> List<Waypoint> {
  steps = max((to.x - from.x).abs(), (to.y - from.y).abs())
  List.filled_by(steps, step => Waypoint {
    x: from.x + nearest(F64((to.x - from.x) * step) / F64(steps)),
    y: from.y + nearest(F64((to.y - from.y) * step) / F64(steps)),
    height: to.height,
  }) + [to]
}

fn nearest(number: F64) -> Int { (number + 0.5).floor().to_int() else panic("it's small") }

pub fn Model.readings(self, day: Int) -> List<Reading> {
  (track, ground) = (@track(day), @mornings[day - 1])
  var readings = List<Reading>()
  for height in Height.all {
    side = side_of(height)
    passed = track.filter(point => point.height == height)
    for y in 0..@setup.grid.height by side {
      for x in 0..@setup.grid.width by side {
        if not passed.any(
          point => x - side <= point.x < x + 2 * side and y - side <= point.y < y + 2 * side
        ) {
          continue
        }

        readings.push(Reading {
          x,
          y,
          side,
          dry: mean(ground, :dry, x, y, side),
          weeds: mean(ground, :weeds, x, y, side),
        })
      }
    }
  }

  readings
}

fn mean(ground: Ground, trouble: Trouble, left: Int, top: Int, side: Int) -> Int {
  levels = List
    .filled_by(side * side, i => (trouble, left + i % side, top + i / side))
    .filter_map(key => ground.get(key))
  nearest(F64(levels.sum()) / F64(levels.size))
}

fn finest(readings: [Reading], trouble: Trouble, x: Int, y: Int) -> Int? {
  over_square =
    readings.filter(tile => tile.x <= x < tile.x + tile.side and tile.y <= y < tile.y + tile.side)
  reading = try over_square.min_by(tile => tile.side)
  if trouble is :dry { reading.dry } else { reading.weeds }
}

// Returns the day's marks that will be wasted, of those that the flight leaves in no doubt: a tile
// there reads 0, and wouldn't if the marked square had the faintest trouble.
pub fn Model.warnings(self, day: Int) -> List<Mark> {
  (ground, readings) = (@mornings[day - 1], @readings(day))
  marks_on(@logbook, day).filter(Mark { trouble, x, y } => {
    var faintest = ground
    for _, edit actual in faintest { actual = 0 }
    faintest[(trouble, x, y)] = 1
    level(ground, trouble, x, y) == 0 and readings.any(tile => {
      mean(ground, trouble, tile.x, tile.y, tile.side) == 0
        and mean(faintest, trouble, tile.x, tile.y, tile.side) > 0
    })
  })
}

pub fn Model.squares_seen(self, days: [Int]) -> Int {
  readings = days.flat_map(day => @readings(day))
  squares(@setup.grid).count(((x, y)) => finest(readings, :dry, x, y) is not none)
}

fn Model.maps(self, symbol_at: fn(Trouble, Int, Int) -> Text) -> Maps {
  Grid { width, height } = @setup.grid
  Maps {
    dry: List.filled_by(height, y => List.filled_by(width, x => symbol_at(:dry, x, y)).join("")),
    weeds: List.filled_by(
      height,
      y => List.filled_by(width, x => symbol_at(:weeds, x, y)).join(""),
    ),
  }
}

fn digit(number: Int) -> Text {
  if number == 0 { "." } else { "{number}" }
}

pub fn Model.chart(self, day: Int) -> Maps {
  readings = @readings(day)
  @maps((trouble, x, y) => finest(readings, trouble, x, y).map(digit) else "?")
}

pub fn Model.replay(self, day: Int) -> ReplayDay {
  (ground, readings) = (@mornings[day - 1], @readings(day))
  outcomes = @maps(
    (trouble, x, y) => outcome(
      level(ground, trouble, x, y) > 0,
      @is_marked(day, trouble, x, y),
      finest(readings, trouble, x, y),
    )
  )
  letters = (outcomes.dry + outcomes.weeds).join("")
  ReplayDay {
    day,
    path: @path(day),
    tally: Tally {
      treated: letters.count("T"),
      wasted: letters.count("w"),
      spotted: letters.count("S"),
      too_faint: letters.count("F"),
      unseen: letters.count("U"),
    },
    levels: @maps((trouble, x, y) => digit(level(ground, trouble, x, y))),
    outcomes,
  }
}

table outcome(has_trouble: Bool, is_marked: Bool, reading: Int?) -> Str {
  false | false | _       => "."
  false | true  | _       => "w"
  true  | true  | _       => "T"
  true  | false | none    => "U"
  true  | false | some(0) => "F"
  true  | false | _       => "S"
}

// Returns the meters, the airspeed in m/s and the percent of the wind that's felt.
table figures_of(height: Height) -> (Int, Int, Int) {
  :low    => (10, 5, 20)
  :medium => (25, 8, 50)
  :high   => (50, 12, 100)
}

// Finds the last joule that isn't enough, by halving. A joule is a hundredth of a second, and
// lengths are in tenths of a millimeter.
fn cruise(from: Waypoint, to: Waypoint, wind: Wind) -> Int {
  (_, airspeed, percent) = figures_of(to.height)
  var too_few = -1
  for bit in reverse 0..16 {
    joules = too_few + (1 << bit)
    east = 100_000 * (to.x - from.x) - wind.east * percent * joules
    south = 100_000 * (to.y - from.y) - wind.south * percent * joules
    if east.pow(2) + south.pow(2) > (100 * airspeed * joules).pow(2) { too_few = joules }
  }

  too_few + 1
}

fn wind_on(setup: Setup, day: Int) -> Wind { setup.winds[(day - 1) % setup.winds.size] }

pub fn cost(setup: Setup, day: Int, path: List<Waypoint>) -> Int {
  var joules = 0, meters = 0
  for (from, to) in legs(setup, path) {
    joules += 20 * max(figures_of(to.height).0 - meters, 0) + cruise(from, to, wind_on(setup, day))
    meters = figures_of(to.height).0
  }

  joules
}

pub fn is_accepted(setup: Setup, day: Int, path: List<Waypoint>) -> Bool {
  setup.battery.joules - cost(setup, day, path) >= setup.battery.reserve
}

fn Model.trial_path(self, day: Int, height: Height) -> List<Waypoint> {
  planned = @path(day).map(point => Waypoint { x: point.x, y: point.y, height })
  var kept = List<Waypoint>()
  for count in 1..=planned.size {
    if is_accepted(@setup, day, copy planned[..count]) { kept = copy planned[..count] }
  }

  if kept == planned { return kept }
  (from, to) = legs(@setup, planned)[kept.size]
  further = line(from, to)[1..].filter(point => is_accepted(@setup, day, kept + [point]))
  if further.last() is some(farthest) { kept + [farthest] } else { kept }
}

// The same season, if that day's trial had really been flown.
fn Model.trial(self, day: Int, height: Height) -> Model {
  var flights = @logbook.flights
  path = @trial_path(day, height)
  if path.is_empty() { _ = flights.swap_remove(day) } else { flights[day] = path }
  Model { ..self, logbook: Logbook { flights, marks: @logbook.marks } }
}

// Returns the replay's letter for each trouble and square, as if nothing were marked. A false alarm
// is an exclamation mark.
fn Model.letters(self, day: Int) -> Map<(Trouble, Int, Int), Text> {
  readings = @readings(day)
  Map.of_pairs(@mornings[day - 1].map(((trouble, x, y), actual) => {
    reading = finest(readings, trouble, x, y)
    is_false_alarm = actual == 0 and reading is some(shown) and shown > 0
    letter: Text = if is_false_alarm { "!" } else { outcome(actual > 0, false, reading) }
    ((trouble, x, y), letter)
  }))
}

fn Model.summary(self, day: Int) -> Summary {
  letters = @letters(day).values().join("")
  Summary {
    path: @path(day),
    joules_used: cost(@setup, day, @path(day)),
    squares_seen: @squares_seen([day]),
    spotted: letters.count("S"),
    too_faint: letters.count("F"),
    unseen: letters.count("U"),
    false_alarms: letters.count("!"),
  }
}

fn beats(a: Summary, b: Summary) -> Bool {
  if a.spotted != b.spotted { return a.spotted > b.spotted }
  if a.false_alarms != b.false_alarms { return a.false_alarms < b.false_alarms }
  a.joules_used < b.joules_used
}

fn Model.flight_debrief(self, day: Int) -> FlightDebrief {
  trials = Height.all.map(height => @trial(day, height).summary(day))
  var winner = 0
  for i in [1, 2] {
    if beats(trials[i], trials[winner]) { winner = i }
  }

  best: Height? = if trials[winner].spotted > 0 { Height.all[winner] } else { none }
  FlightDebrief {
    day,
    flown: @summary(day),
    low: trials[0],
    medium: trials[1],
    high: trials[2],
    best,
  }
}

// Returns the first day, from the outbreak's, on which `counts` is true of one of its squares.
fn Model.first_day(
  self,
  outbreak: Outbreak,
  counts: fn(Int, [(Trouble, Int, Int)]) -> Bool,
) -> Int? {
  patch = outbreak.patch
  spots = squares(@setup.grid)
    .filter(((x, y)) => (x - patch.x).pow(2) + (y - patch.y).pow(2) <= patch.radius.pow(2))
    .map(((x, y)) => (patch.trouble, x, y))
  for day in outbreak.day..=@setup.days {
    if counts(day, spots) { return day }
  }

  none
}

// With no height, it's about the real flights.
fn Model.spotted_on(self, outbreak: Outbreak, height: Height?) -> Int? {
  @first_day(outbreak, (day, spots) => {
    letters = if height is some(tried) { @trial(day, tried).letters(day) } else { @letters(day) }
    spots.any(spot => letters[spot] == "S")
  })
}

fn Model.outbreak_debrief(self, outbreak: Outbreak) -> OutbreakDebrief {
  OutbreakDebrief {
    day: outbreak.day,
    patch: outbreak.patch,
    spotted_on: SpottedOn {
      flown: @spotted_on(outbreak, none),
      low: @spotted_on(outbreak, :low),
      medium: @spotted_on(outbreak, :medium),
      high: @spotted_on(outbreak, :high),
    },
    treated_on: @first_day(outbreak, (day, spots) => spots.any(((trouble, x, y)) => {
      @is_marked(day, trouble, x, y) and level(@mornings[day - 1], trouble, x, y) > 0
    })),
  }
}

pub fn Model.debrief(self) -> Debrief {
  Harvest { score, untended_crop, full_crop, .. } = @harvest()
  percent = F64(100 * (score - untended_crop)) / F64(full_crop - untended_crop)
  Debrief {
    saved_percent: if untended_crop == full_crop { none } else { percent.floor().to_int() },
    flights: @logbook.flights.keys().sorted().map(day => @flight_debrief(day)),
    outbreaks: @outbreaks.map(outbreak => @outbreak_debrief(outbreak)),
  }
}
