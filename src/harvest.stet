// What a season's field yields.
import json { Json }
import ./field { Field }
import ./grid { Grid, Square }
import ./season { Logbook, Outbreaks, Setup }

pub const full_crop_per_square = 100
const cost_per_treatment = 5

// `score` is the crop less what the treatments cost. It can be set beside `untended_crop`, which
// is what doing nothing would have yielded, and `full_crop`, which a field with no trouble yields.
pub data Harvest is Json {
  score: Int,
  crop: Int,
  treatments: Int,
  untended_crop: Int,
  full_crop: Int,
}

pub fn Harvest.of(logbook: Logbook, setup: Setup, outbreaks: Outbreaks) -> Harvest {
  crop = total_crop(logbook, setup, outbreaks)
  treatments = logbook.marks.values().sum(marks => marks.size)
  Harvest {
    score: crop - treatments * cost_per_treatment,
    crop,
    treatments,
    untended_crop: total_crop(Logbook {}, setup, outbreaks),
    full_crop: setup.grid.width * setup.grid.height * full_crop_per_square,
  }
}

// How much of the loss that doing nothing brings was won back, after paying for the treatments.
// It's none if there was nothing to save.
pub fn Harvest.saved_percent(self) -> Int? {
  claim (result is none) == (@untended_crop == @full_crop)
  claim if result is some(percent) and @untended_crop < @full_crop {
    (won, lost) = (@score - @untended_crop, @full_crop - @untended_crop)
    percent * lost <= 100 * won < (percent + 1) * lost
  }

  at_stake = @full_crop - @untended_crop
  if at_stake == 0 { none } else { (100 * (@score - @untended_crop)).floor_div(at_stake) }
}

fn total_crop(logbook: Logbook, setup: Setup, outbreaks: Outbreaks) -> Int {
  crop_rows(logbook, setup, outbreaks).sum(row => row.sum())
}

// Returns each square's crop, as rows from north to south.
pub fn crop_rows(logbook: Logbook, setup: Setup, outbreaks: Outbreaks) -> List<List<Int>> {
  mornings = logbook.fields_through(setup.days, setup, outbreaks)
  evenings = List.filled_by(setup.days, i => mornings[i].treated(logbook.marks_on(i + 1)))
  setup.grid.rows(square => crop_at(square, evenings))
}

// Each evening, a square loses a point for each level of trouble that's left on it, until it has
// nothing left to lose.
fn crop_at(square: Square, evenings: [Field]) -> Int {
  claim 0 <= result <= full_crop_per_square

  lost = evenings.sum(field => { Int(field.level(square, :dry)) + field.level(square, :weeds) })

  max(full_crop_per_square - lost, 0)
}
