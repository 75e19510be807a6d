// What one flight, real or on trial, finds of the trouble that's really in a field.
import json { Json }
import ./camera { Shot }
import ./chart { Chart }
import ./field { Field, Trouble }
import ./finding { finding_at }
import ./flight { Conditions, FlightPath, Waypoint }
import ./grid { Square }
import ./readings
import ./track

// `path` is empty for a trial that stayed on the ground.
pub data Summary is Json {
  path: List<Waypoint>,
  joules_used: Int,
  squares_seen: Int,
  spotted: Int,
  too_faint: Int,
  unseen: Int,
  false_alarms: Int,
}

// Counts a square once for each kind of trouble that it has.
pub spec fn all_trouble(field: Field) -> Int {
  squares = field.grid.squares()
  squares.count(square => field.at(square, :dry) > 0)
    + squares.count(square => field.at(square, :weeds) > 0)
}

pub data Survey { chart: Chart, summary: Summary }

// Flies `path` over the field, or stays on the ground if there's none.
pub fn Survey.of(conditions: Conditions, field: Field, path: FlightPath?) -> Survey {
  // These are the figures and readings that a flight's report claims to have.
  claim if path is some(flown) {
    taken = track.shots_of(conditions.launch, flown)
    result.summary.path == flown
      and result.summary.joules_used == conditions.joules(flown)
      and result.summary.squares_seen == camera.coverage(field.grid, taken)
      and result.chart == Chart.of(field.grid, readings.of(field, taken))
  } else {
    result.summary.path.is_empty()
      and result.summary.joules_used == 0
      and result.summary.squares_seen == 0
  }

  // The harm to rule out: trouble goes uncounted, or is counted twice.
  claim result.summary.spotted + result.summary.too_faint + result.summary.unseen
    == all_trouble(field)

  shots: List<Shot> = path.map(flown => track.shots_of(conditions.launch, flown)) else []
  chart = Chart.of(field.grid, readings.of(field, shots))
  var spotted = 0, too_faint = 0, unseen = 0, false_alarms = 0
  squares = field.grid.squares()
  for i, square in squares {
    invariant spotted + too_faint + unseen
      == squares[..i].count(it => field.at(it, :dry) > 0)
        + squares[..i].count(it => field.at(it, :weeds) > 0)

    spec counted = spotted + too_faint + unseen
    for j, trouble in Trouble.all {
      invariant spotted + too_faint + unseen
        == counted + Trouble.all[..j].count(it => field.at(square, it) > 0)

      match finding_at(field, chart, square, trouble) {
        :spotted => spotted += 1
        :too_faint => too_faint += 1
        :unseen => unseen += 1
        :false_alarm => false_alarms += 1
        :nothing => {}
      }
    }
  }

  summary = Summary {
    path: if path is some(flown) { flown } else { [] },
    joules_used: path.map(flown => conditions.joules(flown)) else 0,
    squares_seen: camera.coverage(field.grid, shots),
    spotted,
    too_faint,
    unseen,
    false_alarms,
  }

  Survey { chart, summary }
}

// Whether it spotted that trouble on any of these squares of the field that it was flown over.
pub fn Survey.spots(self, field: Field, squares: [Square], trouble: Trouble) -> Bool {
  squares.any(square => finding_at(field, @chart, square, trouble) is :spotted)
}
