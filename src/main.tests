// These tests run the real server on a simulated network, disk and clock.
import json
import random
import tasks
import server/access_test { Customer }
import server/request_search
import server/scenarios { kill, Reply, start, TestClient }
import server/two_worlds
import ./drawn { draw_farm, draw_logbook, draw_tight_season }
import ./flight { Height }
import ./model { Model }
import ./samples { NewFarm, outbreak, small_farm }
import ./season { Logbook, Outbreaks }
import ./scenes/steps {
  best_counts, create_farm, debrief_of, end_days, enroll, expect_marked, fly, id_of, is_refusal,
  plan, put_marks, sign_up, spray, try_create_farm, with_class,
}

with scenarios

pub fn with_server(scenario: fn()) { scenarios.run(main, scenario) }

// The scenario has to `start` the server itself.
pub fn with_stopped_server(scenario: fn()) { scenarios.run(main, autostart: false, scenario) }

test "a trainee can't do the instructor's work, or see the outbreaks before the harvest" {
  with_class((ida, ann, farm) => {
    for reply in [
      ann.post("{farm}/days/1/end", ""),
      ann.post("{farm}/trainees", `{"name":"ida"}`),
      ann.get("{farm}/trainees"),
      ann.delete(farm),
    ] {
      expect is_refusal(reply, 403, "not_instructor")
    }

    end_days(ida, farm, [1, 2])
    expect is_refusal(ann.get("{farm}/outbreaks"), 403, "hidden")
    end_days(ida, farm, [3])
    expect ann.get("{farm}/outbreaks").int_at("outbreaks.size") == 2
  })
}

test "a season is shown to its trainee and the instructor, and not to a classmate" {
  with_class((ida, ann, farm) => {
    bo = sign_up("bo")
    season = enroll(ida, farm, "bo")
    expect fly(bo, farm, 1, x: 9, y: 1, "low").status() == 201
    expect spray(bo, farm, 1, [(10, 1)]).status() == 200
    expect bo.get(season).int_at("treatments.0.marks.0.x") == 10
    for path in [season, "{season}/flights/1"] {
      expect [bo, ida, ann].map(client => client.get(path).status()) == [200, 200, 404]
    }
  })
}

// Sends that day's marks and flight from the logbook, and checks the flight's report. It then sends
// the marks again, and checks their warnings.
fn play_day(trainee: TestClient, farm: Str, on_day: Int, logbook: Logbook, expected: Model) {
  if logbook.marks.get(on_day) is some(marks) {
    expect_marked(put_marks(trainee, farm, on_day, marks.keys()), marks.keys(), warnings: [])
  }

  path = logbook.flights.get(on_day) else return
  body = json.object().put("path", path).finish()
  quote = trainee.post("{farm}/days/{on_day}/quote", body)
  report = trainee.post("{farm}/days/{on_day}/flight", body)
  expect report.json_at("readings") == json.encode(expected.readings(on_day))
  expect report.json_at("maps") == json.encode(expected.chart(on_day))
  expect report.int_at("squares_seen") == expected.squares_seen([on_day])
  for figure in ["joules_used", "joules_left", "squares_seen"] {
    expect quote.int_at(figure) == report.int_at(figure)
  }

  marks = logbook.marks.get(on_day)?.keys() else return
  expect_marked(put_marks(trainee, farm, on_day, marks), marks, expected.warnings(on_day))
}

test "two trainees who play a drawn season side by side each get what the model says" (seed: u32) {
  set_time_limit(5m)
  var rng = random.new(seed)
  (setup, outbreaks) = draw_farm(edit rng, days: 4)
  logbooks = List.filled_by(2, _ => draw_logbook(edit rng, setup))
  models = logbooks.map(logbook => Model(logbook, setup, outbreaks))
  days = [1, 2, 3, 4]

  with_server(() => {
    (ida, class) = (sign_up("ida"), [sign_up("ann"), sign_up("bo")])
    _ = create_farm(ida)  // Its patches must stay off the other farm.
    farm = create_farm(ida, NewFarm { name: "Drawn", setup, outbreaks })
    seasons = class.map(trainee => enroll(ida, farm, trainee.name))
    for on_day in days {
      _ = tasks.map_index(2, i => play_day(class[i], farm, on_day, logbooks[i], models[i]))
      end_days(ida, farm, [on_day])
    }

    kill()
    start([])
    (standings, debriefed) = (ida.get("{farm}/standings"), ida.get("{farm}/debrief"))
    for i, expected in models {
      expect ida.get(seasons[i]).int_at("trainee.squares_seen") == expected.squares_seen(days)
      reply = class[i].get("{farm}/trainees/me/harvest")
      expect reply.json_at("harvest") == json.encode(expected.harvest())
      expect reply.json_at("replay") == json.encode(days.map(on_day => expected.replay(on_day)))
      expect ida.get("{seasons[i]}/harvest").body == reply.body
      place = if standings.text_at("trainees.0.name") == class[i].name { 0 } else { 1 }
      expect standings.int_at("trainees.{place}.score") == expected.harvest().score

      debrief = expected.debrief()
      expect debrief_of(class[i], farm).body == json.encode(debrief)
      expect debriefed.int_at("trainees.{place}.score") == expected.harvest().score
      expect best_counts(debriefed, "trainees")[place]
        == Height.all.map(height => debrief.flights.count(it => it.best == height))
    }
  })
}

test "each trial that takes off can really be flown that day, and gives the same" (seed: u32) {
  set_time_limit(5m)
  var rng = random.new(seed)
  (logbook, setup, outbreaks) = draw_tight_season(edit rng, days: 4)
  expected = Model(logbook, setup, outbreaks)
  height = Height.all[rng.below(3)]

  with_server(() => {
    (ida, ann, bo) = (sign_up("ida"), sign_up("ann"), sign_up("bo"))
    farm = create_farm(ida, NewFarm { name: "Drawn", setup, outbreaks })
    for name in ["ann", "bo"] { _ = enroll(ida, farm, name) }

    // Bo marks what Ann does, and flies her trials.
    var copied = Logbook { marks: logbook.marks }
    for flight in expected.debrief().flights {
      tried = [flight.low, flight.medium, flight.high][Int(height)].path
      if not tried.is_empty() { copied.flights[flight.day] = tried }
    }

    for on_day in 1..=setup.days {
      play_day(ann, farm, on_day, logbook, expected)
      play_day(bo, farm, on_day, copied, Model(copied, setup, outbreaks))
      end_days(ida, farm, [on_day])
    }

    (anns, bos) = (debrief_of(ann, farm), debrief_of(bo, farm))
    trials = List.filled_by(logbook.flights.size, i => "flights.{i}.{height.name}")
    expect trials.filter(at => anns.int_at("{at}.path.size") > 0).map(at => anns.json_at(at))
      == List.filled_by(copied.flights.size, i => bos.json_at("flights.{i}.flown"))
  })
}

test "a stranger sees nothing of a farm, even after the harvest" {
  with_class((ida, ann, farm) => {
    expect fly(ann, farm, 1, x: 9, y: 1, "medium").status() == 201
    end_days(ida, farm, [1, 2, 3])
    season = "{farm}/trainees/{id_of(ann, farm)}"
    eve = sign_up("eve")
    expect eve.get("/enrollments").int_at("farms.size") == 0
    for path in [
      "{farm}/outbreaks",
      "{season}/flights/1",
      "{season}/harvest",
      "{season}/harvest.svg",
      "{season}/debrief",
    ] {
      expect ann.get(path).status() == 200 and eve.get(path).status() == 404
    }
  })
}

test "no route tells a trainee about a patch that's out of view" {
  set_time_limit(10m)
  var weedier_farm = small_farm
  weedier_farm.outbreaks[1].patch.trouble = :weeds
  two_worlds.run(with_server, worlds => {
    (ida, ann) = (sign_up("ida"), sign_up("ann"))
    created = worlds.secretly_either(
      owner: ida,
      outsiders: [ann],
      () => try_create_farm(ida),
      () => try_create_farm(ida, weedier_farm),
    )
    farm = "/farms/" + created.text_at("id")
    _ = enroll(ida, farm, "ann")
    end_days(ida, farm, [1])
    expect fly(ann, farm, 2, x: 12, y: 7, "high").status() == 201
    expect spray(ann, farm, 2, [(20, 12)]).status() == 200
  })
}

test "no route tells a trainee about patches just out of view, or about a classmate's day" {
  set_time_limit(15m)
  hidden: Outbreaks = [
    outbreak(:dry, 11, 1, level: 9, day: 1),    // just east of the low flight's view
    outbreak(:weeds, 6, 3, level: 9, day: 1),   // just south of it
    outbreak(:dry, 7, 1, level: 9, day: 2),     // beneath it, a day later
    outbreak(:dry, 4, 8, level: 9, day: 2),     // just east of the medium flight's view
    outbreak(:weeds, 1, 12, level: 9, day: 2),  // just south of it
    outbreak(:weeds, 1, 1, level: 9, day: 3),   // on the launch point, tomorrow
  ]
  worse_farm = NewFarm { ..small_farm, outbreaks: hidden + small_farm.outbreaks }
  two_worlds.run(with_server, worlds => {
    // Ida is the classmate too. Every name and id is tried in every part of each path, and a third
    // member makes that more than a simulation can hold.
    (ida, ann) = (sign_up("ida"), sign_up("ann"))
    created = worlds.secretly_either(
      owner: ida,
      outsiders: [ann],
      () => try_create_farm(ida),
      () => {
        reply = try_create_farm(ida, worse_farm)
        played = "/farms/" + reply.text_at("id")
        _ = enroll(ida, played, "ida")
        expect fly(ida, played, 1, x: 12, y: 7, "high").status() == 201
        expect spray(ida, played, 1, [(10, 1), (6, 3), (1, 1)]).status() == 200
        reply
      },
    )
    farm = "/farms/" + created.text_at("id")
    _ = enroll(ida, farm, "ann")
    expect fly(ann, farm, 1, x: 9, y: 1, "low").status() == 201
    expect spray(ann, farm, 1, [(6, 3)]).status() == 200
    end_days(ida, farm, [1])
    expect fly(ann, farm, 2, x: 1, y: 9, "medium").status() == 201
  })
}

fn expect_same(first: Reply, second: Reply) {
  expect first.status() == second.status() and first.body == second.body
}

test "whatever a classmate flies or marks, a trainee gets the same replies all season" (seed: u32) {
  set_time_limit(5m)
  var rng = random.new(seed)
  (setup, outbreaks) = draw_farm(edit rng, days: 4)
  (anns, bos) = (draw_logbook(edit rng, setup), draw_logbook(edit rng, setup))
  with_server(() => {
    (ida, ann, bo) = (sign_up("ida"), sign_up("ann"), sign_up("bo"))

    // The two farms are alike, but Bo only plays on the second.
    drawn_farm = NewFarm { name: "Drawn", setup, outbreaks }
    (idle, busy) = (create_farm(ida, drawn_farm), create_farm(ida, drawn_farm))
    for farm in [idle, busy] {
      for name in ["ann", "bo"] { _ = enroll(ida, farm, name) }
    }

    var paths: List<Text> = ["outbreaks", "trainees", "standings", "debrief"]
    for who in ["me", id_of(bo, busy)] {
      for page in ["", "/harvest", "/harvest.svg", "/debrief"] {
        paths.push("trainees/{who}{page}")
      }

      for on_day in 1..=setup.days { paths.push("trainees/{who}/flights/{on_day}") }
    }

    for on_day in 1..=setup.days {
      play_day(bo, busy, on_day, bos, Model(bos, setup, outbreaks))
      for farm in [idle, busy] {
        play_day(ann, farm, on_day, anns, Model(anns, setup, outbreaks))
        end_days(ida, farm, [on_day])
      }

      for path in paths {
        expect_same(ann.get("{idle}/{path}"), ann.get("{busy}/{path}"))
      }
    }
  })
}

// The next two tests find each route by themselves, starting from what this sets up.
fn set_up_class(name: Str) -> Customer {
  (instructor, trainee, spare) = (sign_up(name), sign_up("{name}-1"), sign_up("{name}-2"))
  farm = create_farm(instructor, NewFarm { ..small_farm, name })
  _ = enroll(instructor, farm, "{name}-1")
  spare_season = enroll(instructor, farm, "{name}-2")
  expect trainee.post("{farm}/days/1/quote", plan(9, 1, "low")).status() == 200
  expect fly(trainee, farm, 1, x: 9, y: 1, "low").status() == 201
  expect spray(trainee, farm, 1, [(10, 1)]).status() == 200
  end_days(instructor, farm, [1])

  finished = create_farm(instructor, NewFarm { ..small_farm, name: "{name} last year" })
  finished_season = enroll(instructor, finished, "{name}-1")
  for i, height in ["medium", "high", "low"] {
    expect fly(trainee, finished, i + 1, x: 9, y: 1, height).status() == 201
    end_days(instructor, finished, [i + 1])
  }

  expect trainee.get("{finished_season}/harvest").status() == 200
  expect trainee.get("{finished_season}/harvest.svg").status() == 200
  expect trainee.get("{finished_season}/debrief").status() == 200
  expect instructor.get("{finished}/standings").status() == 200
  expect instructor.get("{finished}/debrief").status() == 200
  Customer {
    people: [instructor, trainee],
    leavers: [(spare, instructor.new_request("DELETE", spare_season, ""))],
  }
}

test "each route keeps classes apart" {
  set_time_limit(5m)

  // An instructor may enroll any member whose name they know.
  access_test.run(with_server, set_up_class, [:shared_input("POST /farms/:farm/trainees", "name")])
}

test "no sequence of requests breaks a rule" (seed: request_search.Seed) {
  request_search.run(with_server, seed, set_up_class)
}
