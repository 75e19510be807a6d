// What a flight made of one kind of trouble on one square. The debrief counts these as they are,
// and the replay sets each beside the trainee's marks.
import ./chart { Chart }
import ./field { Field, Level, Trouble }
import ./grid { Square }

pub type Finding = spotted | too_faint | unseen | false_alarm | nothing

// `reading` is the finest that the flight took of the square, if it took any.
table finding_of(level: Level, reading: Level?) -> Finding {
  0 | none or some(0) => :nothing
  0 | _               => :false_alarm
  _ | none            => :unseen
  _ | some(0)         => :too_faint
  _ | _               => :spotted
}

// `chart` has the readings of a flight over `field`.
pub fn finding_at(field: Field, chart: Chart, square: Square, trouble: Trouble) -> Finding {
  finding_of(field.level(square, trouble), chart.level(square, trouble))
}
