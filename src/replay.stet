// A finished season, day by day: what was really there, and what the trainee made of it.
import json { Json }
import ./chart { Chart }
import ./field { Field, Maps, Mark, Trouble }
import ./finding { Finding, finding_at }
import ./flight { Waypoint }
import ./grid { Square }
import ./readings
import ./season { Day, Logbook, Outbreaks, Setup }

// What became of one kind of trouble on one square, on one day.
pub table Outcome | symbol: u8 {
  healthy         | '.'
  wasted          | 'w'
  treated         | 'T'
  spotted         | 'S'
  too_faint       | 'F'
  unseen          | 'U'
}

table outcome_of(finding: Finding, is_marked: Bool) -> Outcome {
  :nothing or :false_alarm | false => :healthy
  :nothing or :false_alarm | true  => :wasted
  _                        | true  => :treated
  :spotted                 | false => :spotted
  :too_faint               | false => :too_faint
  :unseen                  | false => :unseen
}

pub data Frame { day: Day, path: List<Waypoint>, field: Field, chart: Chart, marks: Set<Mark> }

pub fn frames(logbook: Logbook, setup: Setup, outbreaks: Outbreaks) -> List<Frame> {
  fields = logbook.fields_through(setup.days, setup, outbreaks)
  List.filled_by(setup.days, i => {
    (day, field) = (i + 1, fields[i])
    chart = Chart.of(setup.grid, readings.of(field, logbook.shots_on(day, setup.launch)))
    path: List<Waypoint> = if logbook.flights.get(day) is some(flown) { flown } else { [] }
    Frame { day, path, field, chart, marks: logbook.marks_on(day) }
  })
}

pub fn Frame.outcome(self, square: Square, trouble: Trouble) -> Outcome {
  outcome_of(
    finding_at(@field, @chart, square, trouble),
    @marks.has(Mark { trouble, x: square.x, y: square.y }),
  )
}

// How often each outcome came up. A square with both kinds of trouble has two outcomes.
pub data Tally is Json { treated: Int, wasted: Int, spotted: Int, too_faint: Int, unseen: Int }

pub fn Frame.tally(self) -> Tally {
  outcomes =
    @field.grid.squares().flat_map(square => Trouble.all.map(trouble => @outcome(square, trouble)))
  Tally {
    treated: outcomes.count(outcome => outcome is :treated),
    wasted: outcomes.count(outcome => outcome is :wasted),
    spotted: outcomes.count(outcome => outcome is :spotted),
    too_faint: outcomes.count(outcome => outcome is :too_faint),
    unseen: outcomes.count(outcome => outcome is :unseen),
  }
}

// `path` is empty on a day without a flight.
pub data ReplayDay is Json {
  day: Day,
  path: List<Waypoint>,
  tally: Tally,
  levels: Maps,
  outcomes: Maps,
}

pub fn Frame.replay_day(self) -> ReplayDay {
  ReplayDay {
    day: @day,
    path: @path,
    tally: @tally(),
    levels: Maps { dry: @field.map(:dry), weeds: @field.map(:weeds) },
    outcomes: Maps { dry: @outcome_map(:dry), weeds: @outcome_map(:weeds) },
  }
}

fn Frame.outcome_map(self, trouble: Trouble) -> List<Text> {
  @field.grid.draw(square => @outcome(square, trouble).symbol)
}
