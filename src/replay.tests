import ./drawn { draw_season }
import ./grid { Grid }
import ./model { Model }
import ./samples { outbreak, weeds_mark }

// On the first day, the drone rises high over the launch point and sees the eight western columns.
fn sample_days() -> List<ReplayDay> {
  setup = Setup { grid: Grid { width: 12, height: 4 }, launch: Square { x: 0, y: 0 }, days: 2 }
  var logbook = Logbook {}
  logbook.flights[1] = [Waypoint { x: 0, y: 0, height: :high }]
  logbook.marks[1] = Set.of([weeds_mark(0, 0), weeds_mark(1, 0)])
  outbreaks: Outbreaks = [
    outbreak(:weeds, 0, 0, level: 2),
    outbreak(:weeds, 2, 0, level: 8),
    outbreak(:weeds, 5, 0, level: 1),
    outbreak(:weeds, 10, 0, level: 1),
  ]
  frames(logbook, setup, outbreaks).map(frame => frame.replay_day())
}

test "the replay says why each square was missed" {
  first = sample_days()[0]
  expect first.levels.weeds[0] == "2.8..1....1."
  expect first.outcomes.weeds[0] == "TwS..F....U."
  expect first.outcomes.dry[0] == "............"
  expect first.tally == Tally { treated: 1, wasted: 1, spotted: 1, too_faint: 1, unseen: 1 }
}

test "on a day without a flight, all the trouble is unseen" {
  second = sample_days()[1]
  expect second.path.is_empty() and second.outcomes.weeds[0] == ".UUU.U....U."
  expect second.tally == Tally { treated: 0, wasted: 0, spotted: 0, too_faint: 0, unseen: 6 }
}

test "a drawn season's replay agrees with the model, day by day" (seed: u32, days: Day) {
  (logbook, setup, outbreaks) = draw_season(seed, days)
  (played, expected) = (frames(logbook, setup, outbreaks), Model(logbook, setup, outbreaks))
  expect played.size == days
  for i, frame in played { expect frame.replay_day() == expected.replay(i + 1) }
}
