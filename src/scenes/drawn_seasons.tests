// Whole drawn seasons, played through the routes and compared with the model.
import json
import random
import tasks
import server/scenarios { kill, start }
import ../drawn { draw_farm, draw_logbook, draw_tight_season }
import ../flight { Height }
import ../main { with_server }
import ../model { Model }
import ../samples { NewFarm }
import ../season { Logbook }
import ./steps { best_counts, create_farm, debrief_of, end_days, enroll, play_day, sign_up }

with scenarios

test "two trainees who play a drawn season side by side each get what the model says" (seed: u32) {
  set_time_limit(5m)
  var rng = random.new(seed)
  (setup, outbreaks) = draw_farm(edit rng, days: 4)
  logbooks = List.filled_by(2, _ => draw_logbook(edit rng, setup))
  models = logbooks.map(logbook => Model(logbook, setup, outbreaks))
  days = [1, 2, 3, 4]

  with_server(() => {
    (ida, class) = (sign_up("ida"), [sign_up("ann"), sign_up("bo")])
    _ = create_farm(ida)  // Its patches must stay off the other farm.
    farm = create_farm(ida, NewFarm { name: "Drawn", setup, outbreaks })
    seasons = class.map(trainee => enroll(ida, farm, trainee.name))
    for on_day in days {
      _ = tasks.map_index(2, i => play_day(class[i], farm, on_day, logbooks[i], models[i]))
      end_days(ida, farm, [on_day])
    }

    kill()
    start([])
    (standings, debriefed) = (ida.get("{farm}/standings"), ida.get("{farm}/debrief"))
    for i, expected in models {
      expect ida.get(seasons[i]).int_at("trainee.squares_seen") == expected.squares_seen(days)
      reply = class[i].get("{farm}/trainees/me/harvest")
      expect reply.json_at("harvest") == json.encode(expected.harvest())
      expect reply.json_at("replay") == json.encode(days.map(on_day => expected.replay(on_day)))
      expect ida.get("{seasons[i]}/harvest").body == reply.body
      place = if standings.text_at("trainees.0.name") == class[i].name { 0 } else { 1 }
      expect standings.int_at("trainees.{place}.score") == expected.harvest().score

      debrief = expected.debrief()
      expect debrief_of(class[i], farm).body == json.encode(debrief)
      expect debriefed.int_at("trainees.{place}.score") == expected.harvest().score
      expect best_counts(debriefed, "trainees")[place]
        == Height.all.map(height => debrief.flights.count(it => it.best == height))
    }
  })
}

test "each trial that takes off can really be flown that day, and gives the same" (seed: u32) {
  set_time_limit(5m)
  var rng = random.new(seed)
  (logbook, setup, outbreaks) = draw_tight_season(edit rng, days: 4)
  expected = Model(logbook, setup, outbreaks)
  height = Height.all[rng.below(3)]

  with_server(() => {
    (ida, ann, bo) = (sign_up("ida"), sign_up("ann"), sign_up("bo"))
    farm = create_farm(ida, NewFarm { name: "Drawn", setup, outbreaks })
    for name in ["ann", "bo"] { _ = enroll(ida, farm, name) }

    // Bo marks what Ann does, and flies her trials.
    var copied = Logbook { marks: logbook.marks }
    for flight in expected.debrief().flights {
      tried = [flight.low, flight.medium, flight.high][Int(height)].path
      if not tried.is_empty() { copied.flights[flight.day] = tried }
    }

    for on_day in 1..=setup.days {
      play_day(ann, farm, on_day, logbook, expected)
      play_day(bo, farm, on_day, copied, Model(copied, setup, outbreaks))
      end_days(ida, farm, [on_day])
    }

    (anns, bos) = (debrief_of(ann, farm), debrief_of(bo, farm))
    trials = List.filled_by(logbook.flights.size, i => "flights.{i}.{height.name}")
    expect trials.filter(at => anns.int_at("{at}.path.size") > 0).map(at => anns.json_at(at))
      == List.filled_by(copied.flights.size, i => bos.json_at("flights.{i}.flown"))
  })
}
