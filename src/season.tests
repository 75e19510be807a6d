import ./samples { outbreak, weeds_mark }

const tiny = Setup { grid: Grid { width: 5, height: 4 }, launch: Square { x: 0, y: 0 }, days: 4 }

fn sprayed(x: Int, y: Int, day: Day) -> Logbook {
  Logbook { marks: Map.of_pairs([(day, Set.of([weeds_mark(x, y)]))]) }
}

// Returns the northern row of weeds on each morning.
fn mornings(logbook: Logbook, outbreaks: Outbreaks) -> List<Text> {
  logbook.fields_through(4, tiny, outbreaks).map(field => field.map(:weeds)[0])
}

test "a patch breaks out on its morning, and grows from that night" {
  expect mornings(Logbook {}, [outbreak(:weeds, 2, 0, level: 2, day: 2)])
    == [".....", "..2..", "..3..", ".141."]
}

test "a mark is treated that evening, before the trouble can spread" {
  outbreaks: Outbreaks = [outbreak(:weeds, 2, 0, level: 2, day: 1)]
  expect mornings(sprayed(2, 0, day: 2), outbreaks) == ["..2..", "..3..", ".....", "....."]
  expect mornings(sprayed(2, 0, day: 3), outbreaks) == ["..2..", "..3..", ".141.", ".2.2."]
}

test "a treatment doesn't prevent a later outbreak" {
  expect mornings(sprayed(2, 0, day: 3), [outbreak(:weeds, 2, 0, level: 1, day: 4)])[3] == "..1.."
}
