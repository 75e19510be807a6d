// The class's debrief, which counts how often each height was best, by trainee and by day.
import json { Json }
import ./debrief
import ./flight { Height, Wind }
import ./season { Day, Outbreaks, Setup }
import ./standings { Scored }

// How many flights had each height as their best.
pub data BestCounts is Json { low: Int, medium: Int, high: Int }

fn BestCounts.of(heights: [Height]) -> BestCounts {
  BestCounts {
    low: heights.count(height => height is :low),
    medium: heights.count(height => height is :medium),
    high: heights.count(height => height is :high),
  }
}

pub data TraineeRow { id: Text, name: Text, score: Int, saved_percent: Int?, best: BestCounts }
pub TraineeRow is Json { writes_null = true }

pub data DayRow is Json { day: Day, wind: Wind, best: BestCounts }
pub data ClassDebrief is Json { trainees: List<TraineeRow>, days: List<DayRow> }

// It lists the trainees in the order that they're given.
pub fn ClassDebrief.of(class: [Scored], setup: Setup, outbreaks: Outbreaks) -> ClassDebrief {
  var trainees = List<TraineeRow>(), everyones_bests = List<Map<Day, Height>>()
  for Scored { seat, harvest } in class {
    bests = debrief.best_heights(seat.trainee.logbook, setup, outbreaks)
    trainees.push(TraineeRow {
      id: seat.trainee_id,
      name: seat.trainee.name,
      score: harvest.score,
      saved_percent: harvest.saved_percent(),
      best: BestCounts.of(bests.values()),
    })

    everyones_bests.push(bests)
  }

  days = List.filled_by(setup.days, i => {
    day = i + 1
    heights = everyones_bests.filter_map(bests => bests.get(day))
    DayRow { day, wind: setup.wind(day), best: BestCounts.of(heights) }
  })

  ClassDebrief { trainees, days }
}
