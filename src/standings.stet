// Scores a class, and ranks it.
import json { Json }
import ./access { Seat }
import ./alphabet
import ./harvest { Harvest }
import ./season { Outbreaks }

pub data Scored { seat: Seat, harvest: Harvest }

// Returns the class with the highest score first. Equal scores go by name.
pub fn ranked(take class: List<Seat>, outbreaks: Outbreaks) -> List<Scored> {
  var scored = List<Scored>()
  for seat in take class {
    harvest = Harvest.of(seat.trainee.logbook, seat.farm.setup, outbreaks)
    scored.push(Scored { seat, harvest })
  }

  scored.sort_by(it => (-it.harvest.score, alphabet.sort_key(it.seat.trainee.name)))
  scored
}

pub data Standing is Json { id: Text, name: Text, score: Int }
pub data Standings is Json { trainees: List<Standing> }

pub fn Standings.of(class: [Scored]) -> Standings {
  trainees = class.map(Scored { seat, harvest } => Standing {
    id: seat.trainee_id,
    name: seat.trainee.name,
    score: harvest.score,
  })

  Standings { trainees }
}
