// These tests run the real server on a simulated network, disk and clock.
import json
import random
import tasks
import server/access_test { Customer }
import server/request_search
import server/scenarios { kill, Reply, start, TestClient }
import server/two_worlds
import ./drawn { draw_farm, draw_logbook, draw_tight_season }
import ./flight { Battery, Height, Wind }
import ./grid { Grid, Square }
import ./model { Model }
import ./samples { calm, calm_farm, NewFarm, outbreak, small_farm }
import ./season { Logbook, Outbreaks, Setup }
import ./scenes/steps {
  best_counts, Class, create_farm, debrief_of, end_days, enroll, expect_marked, fly, id_of,
  is_refusal, names_in, plan, put_marks, sign_up, spray, try_create_farm, water, with_class,
}

with scenarios

pub fn with_server(scenario: fn()) { scenarios.run(main, scenario) }

// The scenario has to `start` the server itself.
pub fn with_stopped_server(scenario: fn()) { scenarios.run(main, autostart: false, scenario) }

test "a trainee can't do the instructor's work, or see the outbreaks before the harvest" {
  with_class((ida, ann, farm) => {
    for reply in [
      ann.post("{farm}/days/1/end", ""),
      ann.post("{farm}/trainees", `{"name":"ida"}`),
      ann.get("{farm}/trainees"),
      ann.delete(farm),
    ] {
      expect is_refusal(reply, 403, "not_instructor")
    }

    end_days(ida, farm, [1, 2])
    expect is_refusal(ann.get("{farm}/outbreaks"), 403, "hidden")
    end_days(ida, farm, [3])
    expect ann.get("{farm}/outbreaks").int_at("outbreaks.size") == 2
  })
}

test "a season is shown to its trainee and the instructor, and not to a classmate" {
  with_class((ida, ann, farm) => {
    bo = sign_up("bo")
    season = enroll(ida, farm, "bo")
    expect fly(bo, farm, 1, x: 9, y: 1, "low").status() == 201
    expect spray(bo, farm, 1, [(10, 1)]).status() == 200
    expect bo.get(season).int_at("treatments.0.marks.0.x") == 10
    for path in [season, "{season}/flights/1"] {
      expect [bo, ida, ann].map(client => client.get(path).status()) == [200, 200, 404]
    }
  })
}

test "the harvest comes when the season is over, and rewards an early treatment" {
  with_class((ida, ann, farm) => {
    bo = sign_up("bo")
    bo_season = enroll(ida, farm, "bo")
    expect spray(bo, farm, 1, [(10, 1)]).status() == 200
    end_days(ida, farm, [1, 2])
    expect is_refusal(bo.get("{bo_season}/harvest"), 409, "still_growing")
    expect is_refusal(ida.get("{farm}/standings"), 409, "still_growing")
    end_days(ida, farm, [3])
    expect is_refusal(spray(ann, farm, 3, [(10, 1)]), 409, "season_over")

    // Left alone, the weeds take 3 + 8 + 13 points, and the dry ground takes 2 + 3.
    expect bo.get("{bo_season}/harvest").json_at("harvest")
      == `{"score":38390,"crop":38395,"treatments":1,"untended_crop":38371,"full_crop":38400}`
    expect bo.get("{bo_season}/harvest").text_at("replay.0.outcomes.weeds.1")
      == "..........T............."
    expect ann.get("{farm}/trainees/me/harvest").int_at("replay.2.tally.unseen") == 6
    standings = ida.get("{farm}/standings")
    expect standings.text_at("trainees.0.name") == "bo"
      and standings.int_at("trainees.1.score") == 38_371
    expect ann.get("{bo_season}/harvest").status() == 404
      and ann.get("{farm}/standings").status() == 403
  })
}

// Sends that day's marks and flight from the logbook, and checks the flight's report. It then sends
// the marks again, and checks their warnings.
fn play_day(trainee: TestClient, farm: Str, on_day: Int, logbook: Logbook, expected: Model) {
  if logbook.marks.get(on_day) is some(marks) {
    expect_marked(put_marks(trainee, farm, on_day, marks.keys()), marks.keys(), warnings: [])
  }

  path = logbook.flights.get(on_day) else return
  body = json.object().put("path", path).finish()
  quote = trainee.post("{farm}/days/{on_day}/quote", body)
  report = trainee.post("{farm}/days/{on_day}/flight", body)
  expect report.json_at("readings") == json.encode(expected.readings(on_day))
  expect report.json_at("maps") == json.encode(expected.chart(on_day))
  expect report.int_at("squares_seen") == expected.squares_seen([on_day])
  for figure in ["joules_used", "joules_left", "squares_seen"] {
    expect quote.int_at(figure) == report.int_at(figure)
  }

  marks = logbook.marks.get(on_day)?.keys() else return
  expect_marked(put_marks(trainee, farm, on_day, marks), marks, expected.warnings(on_day))
}

test "two trainees who play a drawn season side by side each get what the model says" (seed: u32) {
  set_time_limit(5m)
  var rng = random.new(seed)
  (setup, outbreaks) = draw_farm(edit rng, days: 4)
  logbooks = List.filled_by(2, _ => draw_logbook(edit rng, setup))
  models = logbooks.map(logbook => Model(logbook, setup, outbreaks))
  days = [1, 2, 3, 4]

  with_server(() => {
    (ida, class) = (sign_up("ida"), [sign_up("ann"), sign_up("bo")])
    _ = create_farm(ida)  // Its patches must stay off the other farm.
    farm = create_farm(ida, NewFarm { name: "Drawn", setup, outbreaks })
    seasons = class.map(trainee => enroll(ida, farm, trainee.name))
    for on_day in days {
      _ = tasks.map_index(2, i => play_day(class[i], farm, on_day, logbooks[i], models[i]))
      end_days(ida, farm, [on_day])
    }

    kill()
    start([])
    (standings, debriefed) = (ida.get("{farm}/standings"), ida.get("{farm}/debrief"))
    for i, expected in models {
      expect ida.get(seasons[i]).int_at("trainee.squares_seen") == expected.squares_seen(days)
      reply = class[i].get("{farm}/trainees/me/harvest")
      expect reply.json_at("harvest") == json.encode(expected.harvest())
      expect reply.json_at("replay") == json.encode(days.map(on_day => expected.replay(on_day)))
      expect ida.get("{seasons[i]}/harvest").body == reply.body
      place = if standings.text_at("trainees.0.name") == class[i].name { 0 } else { 1 }
      expect standings.int_at("trainees.{place}.score") == expected.harvest().score

      debrief = expected.debrief()
      expect debrief_of(class[i], farm).body == json.encode(debrief)
      expect debriefed.int_at("trainees.{place}.score") == expected.harvest().score
      expect best_counts(debriefed, "trainees")[place]
        == Height.all.map(height => debrief.flights.count(it => it.best == height))
    }
  })
}

// Enrolls some names, in order, for a season in which only `winner` treats anything. The standings
// and the class's debrief both have to list them as `listed`.
fn expect_order(enrolled: Str, listed: Str, winner: Str = "") {
  with_server(() => {
    ida = sign_up("ida")
    farm = create_farm(ida)
    for name in enrolled.words() {
      trainee = sign_up(name)
      _ = enroll(ida, farm, name)
      if name == winner { expect spray(trainee, farm, 1, [(10, 1)]).status() == 200 }
    }

    end_days(ida, farm, [1, 2, 3])
    for page in ["standings", "debrief"] {
      expect names_in(ida.get("{farm}/{page}")).join(" ") == listed
    }
  })
}

test "the standings go by score, and equal scores are listed by name" {
  // Neither the order of signing up nor its reverse is the order of the names.
  expect_order("ann dee bo zed cy", listed: "zed ann bo cy dee", winner: "zed")
}

test "equal scores go by the letters of a name, with or without capitals and accents" {
  expect_order("ann Zed Émile cy Bo", listed: "ann Bo cy Émile Zed")
}

test "on equal scores, a letter with a stroke comes just after its plain one" {
  (enrolled, listed) = each(
    ("Zoe Łukasz Lars Mia Đặng Dan Øystein Émile", "Dan Đặng Émile Lars Łukasz Mia Øystein Zoe"),
    ("Stig Søren Sophie łucja Lyn Ivo Ħanna Hugo", "Hugo Ħanna Ivo Lyn łucja Sophie Søren Stig"),
    ("Uma Łukasz Ŧom Lukasz Tyra Øystein O’Brien", "Lukasz Łukasz O’Brien Øystein Tyra Ŧom Uma"),
    ("Þóra Ægir Zoe Ðór Øystein Adam", "Adam Øystein Zoe Ægir Ðór Þóra"),
  )

  expect_order(enrolled, listed)
}

test "the harvest is drawn beside each day, but not before the season is over" {
  with_class((ida, ann, farm) => {
    expect fly(ann, farm, 1, x: 9, y: 1, "low").status() == 201
    expect spray(ann, farm, 1, [(10, 1), (11, 1)]).status() == 200
    expect is_refusal(ann.get("{farm}/trainees/me/harvest.svg"), 409, "still_growing")
    end_days(ida, farm, [1, 2, 3])
    drawing = ann.get("{farm}/trainees/me/harvest.svg")
    expect drawing.header("content-type").starts_with("image/svg+xml")
    for words in [
      "ann: 38,385 points",
      "Day 1: 1 treated, 1 wasted",
      "M1.5 1.5L9.5 1.5",
      "Left: 1 unseen",
      "a split square has both: dry above, weeds below",
    ] {
      expect drawing.body.contains(words)
    }
  })
}

test "the day's map changes with a patch that lies within one of the other kind" {
  weeds = outbreak(:weeds, 3, 3, level: 9, radius: 2)
  farms: List<(Outbreaks, Int, Int)> = [
    ([weeds, outbreak(:dry, 3, 3, level: 9, radius: 1)], 6_238, 18),
    ([weeds, outbreak(:dry, 3, 3, level: 2, radius: 1)], 6_273, 18),
    ([weeds], 6_283, 13),
  ]

  with_server(() => {
    (ida, _) = (sign_up("ida"), sign_up("ann"))
    maps = farms.map(((outbreaks, score, unseen)) => {
      farm = create_farm(ida, NewFarm { ..calm_farm, outbreaks })
      season = enroll(ida, farm, "ann")
      end_days(ida, farm, [1])
      expect ida.get("{season}/harvest").int_at("harvest.score") == score

      // The day's map is all that follows its caption.
      drawing = ida.get("{season}/harvest.svg").body
      (_, map) = drawing.cut_text("Left: {unseen} unseen, 0 faint, 0 spotted")
      Text(map else panic("the caption is wrong"))
    })

    expect Set.of(maps).size == 3
  })
}

test "a trainee's name can't break the picture" {
  with_class((ida, _, farm) => {
    name = "<b>\u{fffe}\u{ffff}"
    _ = sign_up(name)
    season = enroll(ida, farm, name)
    end_days(ida, farm, [1, 2, 3])
    expect ida.get("{season}/harvest.svg").body.contains(">&lt;b&gt;\u{fffd}\u{fffd}: ")
  })
}

const debriefed_farm = NewFarm {
  name: "Heights",
  setup: Setup {
    grid: Grid { width: 16, height: 8 },
    launch: Square { x: 0, y: 0 },
    days: 3,
    winds: [calm],
    battery: Battery { joules: 5_000, reserve: 1_000 },
  },
  outbreaks: [outbreak(:weeds, 13, 2, level: 4, radius: 1), outbreak(:dry, 3, 1, level: 1, day: 2)],
}

// Plays three days, and leaves the last for the scenario to end. Cy does nothing.
fn on_the_last_day(scenario: fn(Class)) {
  with_server(() => {
    (ida, ann, bo, cy) = (sign_up("ida"), sign_up("ann"), sign_up("bo"), sign_up("cy"))
    farm = create_farm(ida, debriefed_farm)
    for name in ["ann", "bo", "cy"] { _ = enroll(ida, farm, name) }
    for on_day in [1, 2] {
      expect fly(ann, farm, on_day, x: if on_day == 1 { 12 } else { 4 }, y: 0, "high").status()
        == 201
      if on_day == 2 { expect spray(ann, farm, 2, [(13, 2)]).status() == 200 }
      expect fly(bo, farm, on_day, x: 4, y: 0, "low").status() == 201
      expect water(bo, farm, on_day, x: 3, y: 1).status() == 200
      end_days(ida, farm, [on_day])
    }

    path = `{"path":[{"x":2,"y":0,"height":"low"},{"x":10,"y":0,"height":"high"}]}`
    expect bo.post("{farm}/days/3/flight", path).status() == 201
    scenario(Class { ida, ann, bo, cy, farm })
  })
}

// Returns the path, and then the joules, the squares seen and the four counts.
fn row(debrief: Reply, at: Str) -> Text {
  path = List.filled_by(debrief.int_at("{at}.path.size"), i => {
    point = "{at}.path.{i}"
    (x, y) = (debrief.int_at("{point}.x"), debrief.int_at("{point}.y"))
    "({x}, {y}) " + debrief.text_at("{point}.height")
  })

  figures = ["joules_used", "squares_seen", "spotted", "too_faint", "unseen", "false_alarms"]
  path.join(", ") + ": " + figures.map(figure => debrief.json_at("{at}.{figure}")).join(" ")
}

test "a debrief comes with the harvest, to its trainee and the instructor alone" {
  on_the_last_day(Class { ida, ann, bo, farm, .. } => {
    (path, eve) = ("{farm}/trainees/{id_of(ann, farm)}/debrief", sign_up("eve"))
    for client in [ann, ida] { expect is_refusal(client.get(path), 409, "still_growing") }
    for client in [bo, eve] { expect client.get(path).status() == 404 }

    end_days(ida, farm, [3])
    expect [ann, ida, bo, eve].map(client => client.get(path).status()) == [200, 200, 404, 404]
    expect ida.get(path).body == debrief_of(ann, farm).body
  })
}

test "a debrief tries each flight at each height, and names the best" {
  on_the_last_day(Class { ida, ann, bo, cy, farm } => {
    end_days(ida, farm, [3])
    anns = debrief_of(ann, farm)
    expect anns.int_at("saved_percent") == 4 and anns.int_at("flights.size") == 2
    expect anns.int_at("flights.0.day") == 1 and anns.text_at("flights.0.best") == "medium"
    expect row(anns, "flights.0.flown") == "(12, 0) high: 3000 128 5 0 0 11"
    expect row(anns, "flights.0.low") == "(9, 0) low: 3800 22 0 0 5 0"
    expect row(anns, "flights.0.medium") == "(12, 0) medium: 3500 64 5 0 0 7"
    expect anns.json_at("flights.0.low.path") == `[{"x":9,"y":0,"height":"low"}]`
    expect anns.int_at("flights.1.day") == 2 and anns.text_at("flights.1.best") == "low"
    expect row(anns, "flights.1.flown") == "(4, 0) high: 1668 96 0 2 12 0"
    expect row(anns, "flights.1.low") == "(4, 0) low: 1800 12 1 0 13 0"
    expect row(anns, "flights.1.medium") == "(4, 0) medium: 1500 32 0 1 13 0"
    for i in [0, 1] {
      expect row(anns, "flights.{i}.high") == row(anns, "flights.{i}.flown")
    }

    bos = debrief_of(bo, farm)
    expect bos.int_at("saved_percent") == -7
    expect [0, 1, 2].map(i => bos.json_at("flights.{i}.best")) == ["null", `"low"`, `"high"`]
    expect row(bos, "flights.2.flown") == "(2, 0) low, (10, 0) high: 2901 128 11 2 0 5"
    expect row(bos, "flights.2.low") == "(2, 0) low, (9, 0) low: 3800 22 0 0 13 0"
    expect row(bos, "flights.2.medium") == "(2, 0) medium, (10, 0) medium: 3000 56 8 0 5 4"
    expect row(bos, "flights.2.high") == "(2, 0) high, (10, 0) high: 2668 128 11 2 0 5"

    cys = debrief_of(cy, farm)
    expect cys.int_at("saved_percent") == 0 and cys.json_at("flights") == "[]"
  })
}

test "a debrief says when each height first spotted an outbreak, and when it was treated" {
  on_the_last_day(Class { ida, ann, bo, cy, farm } => {
    end_days(ida, farm, [3])
    columns = ["flown", "low", "medium", "high"].map(key => "spotted_on.{key}") + ["treated_on"]
    for (trainee, weeds, dry) in [
      (ann, "1 null 1 1 2", "null 2 null null null"),
      (bo, "3 null 3 3 null", "2 2 null null 2"),
      (cy, "null null null null null", "null null null null null"),
    ] {
      reply = debrief_of(trainee, farm)
      expect reply.int_at("outbreaks.size") == 2
      for i, days in [weeds, dry] {
        expect columns.map(column => reply.json_at("outbreaks.{i}.{column}")).join(" ") == days
        for key in ["outbreaks.{i}.day", "outbreaks.{i}.patch"] {
          expect reply.json_at(key) == ida.get("{farm}/outbreaks").json_at(key)
        }
      }
    }
  })
}

test "the class's debrief comes with the harvest, to the instructor alone" {
  on_the_last_day(Class { ida, ann, farm, .. } => {
    (path, eve) = ("{farm}/debrief", sign_up("eve"))
    expect is_refusal(ida.get(path), 409, "still_growing")
    expect is_refusal(ann.get(path), 403, "not_instructor") and eve.get(path).status() == 404

    end_days(ida, farm, [3])
    expect is_refusal(ann.get(path), 403, "not_instructor") and eve.get(path).status() == 404
    expect ida.get(path).status() == 200
  })
}

test "the class's debrief counts the best heights by trainee and by day, of those still enrolled" {
  on_the_last_day(Class { ida, ann, bo, cy, farm } => {
    end_days(ida, farm, [3])
    class = ida.get("{farm}/debrief")
    expect names_in(class) == ["ann", "cy", "bo"]
    for i, (trainee, score, saved) in [(ann, 12_703, 4), (cy, 12_698, 0), (bo, 12_691, -7)] {
      expect class.text_at("trainees.{i}.id") == id_of(trainee, farm)
      expect class.int_at("trainees.{i}.score") == score
      expect class.int_at("trainees.{i}.saved_percent") == saved
    }

    expect best_counts(class, "trainees") == [[1, 1, 0], [0, 0, 0], [1, 0, 1]]
    expect best_counts(class, "days") == [[0, 1, 0], [2, 0, 0], [0, 0, 1]]

    expect bo.delete("{farm}/trainees/me").status() == 204
    without_bo = ida.get("{farm}/debrief")
    expect names_in(without_bo) == ["ann", "cy"]
    expect best_counts(without_bo, "days") == [[0, 1, 0], [1, 0, 0], [0, 0, 0]]
  })
}

test "a farm with no trainees has each day and its wind in the class's debrief" {
  with_server(() => {
    ida = sign_up("ida")
    farm = create_farm(ida)
    end_days(ida, farm, [1, 2, 3])
    expect ida.get("{farm}/debrief").body
      == `{"trainees":[],"days":[`
        + `{"day":1,"wind":{"east":0,"south":0},"best":{"low":0,"medium":0,"high":0}},`
        + `{"day":2,"wind":{"east":6,"south":0},"best":{"low":0,"medium":0,"high":0}},`
        + `{"day":3,"wind":{"east":0,"south":0},"best":{"low":0,"medium":0,"high":0}}]}`
  })
}

test "each trial that takes off can really be flown that day, and gives the same" (seed: u32) {
  set_time_limit(5m)
  var rng = random.new(seed)
  (logbook, setup, outbreaks) = draw_tight_season(edit rng, days: 4)
  expected = Model(logbook, setup, outbreaks)
  height = Height.all[rng.below(3)]

  with_server(() => {
    (ida, ann, bo) = (sign_up("ida"), sign_up("ann"), sign_up("bo"))
    farm = create_farm(ida, NewFarm { name: "Drawn", setup, outbreaks })
    for name in ["ann", "bo"] { _ = enroll(ida, farm, name) }

    // Bo marks what Ann does, and flies her trials.
    var copied = Logbook { marks: logbook.marks }
    for flight in expected.debrief().flights {
      tried = [flight.low, flight.medium, flight.high][Int(height)].path
      if not tried.is_empty() { copied.flights[flight.day] = tried }
    }

    for on_day in 1..=setup.days {
      play_day(ann, farm, on_day, logbook, expected)
      play_day(bo, farm, on_day, copied, Model(copied, setup, outbreaks))
      end_days(ida, farm, [on_day])
    }

    (anns, bos) = (debrief_of(ann, farm), debrief_of(bo, farm))
    trials = List.filled_by(logbook.flights.size, i => "flights.{i}.{height.name}")
    expect trials.filter(at => anns.int_at("{at}.path.size") > 0).map(at => anns.json_at(at))
      == List.filled_by(copied.flights.size, i => bos.json_at("flights.{i}.flown"))
  })
}

test "a trial that can't afford its climb stays on the ground, and a clean field has nothing to save" {
  (level, unseen, saved_percent) = each((3, 1, "-167"), (0, 0, "null"))
  windy_farm = NewFarm {
    name: "Windy",
    setup: Setup {
      ..calm_farm.setup,
      winds: [Wind { east: 7, south: 0 }],
      battery: Battery { joules: 1_100, reserve: 200 },
    },
    outbreaks: [outbreak(:dry, 7, 7, level)],
  }

  with_class(windy_farm, (ida, ann, farm) => {
    expect fly(ann, farm, 1, x: 1, y: 0, "low").status() == 201
    expect water(ann, farm, 1, x: 0, y: 0).status() == 200
    end_days(ida, farm, [1])

    anns = debrief_of(ann, farm)
    expect row(anns, "flights.0.low") == "(1, 0) low: 635 6 0 0 {unseen} 0"
    expect row(anns, "flights.0.medium") == "(1, 0) medium: 810 16 0 0 {unseen} 0"
    expect row(anns, "flights.0.high") == ": 0 0 0 0 {unseen} 0"
    expect anns.json_at("flights.0.best") == "null"
      and anns.json_at("saved_percent") == saved_percent
    expect ida.get("{farm}/debrief").json_at("trainees.0.saved_percent") == saved_percent
  })
}

test "a stranger sees nothing of a farm, even after the harvest" {
  with_class((ida, ann, farm) => {
    expect fly(ann, farm, 1, x: 9, y: 1, "medium").status() == 201
    end_days(ida, farm, [1, 2, 3])
    season = "{farm}/trainees/{id_of(ann, farm)}"
    eve = sign_up("eve")
    expect eve.get("/enrollments").int_at("farms.size") == 0
    for path in [
      "{farm}/outbreaks",
      "{season}/flights/1",
      "{season}/harvest",
      "{season}/harvest.svg",
      "{season}/debrief",
    ] {
      expect ann.get(path).status() == 200 and eve.get(path).status() == 404
    }
  })
}

test "no route tells a trainee about a patch that's out of view" {
  set_time_limit(10m)
  var weedier_farm = small_farm
  weedier_farm.outbreaks[1].patch.trouble = :weeds
  two_worlds.run(with_server, worlds => {
    (ida, ann) = (sign_up("ida"), sign_up("ann"))
    created = worlds.secretly_either(
      owner: ida,
      outsiders: [ann],
      () => try_create_farm(ida),
      () => try_create_farm(ida, weedier_farm),
    )
    farm = "/farms/" + created.text_at("id")
    _ = enroll(ida, farm, "ann")
    end_days(ida, farm, [1])
    expect fly(ann, farm, 2, x: 12, y: 7, "high").status() == 201
    expect spray(ann, farm, 2, [(20, 12)]).status() == 200
  })
}

test "no route tells a trainee about patches just out of view, or about a classmate's day" {
  set_time_limit(15m)
  hidden: Outbreaks = [
    outbreak(:dry, 11, 1, level: 9, day: 1),    // just east of the low flight's view
    outbreak(:weeds, 6, 3, level: 9, day: 1),   // just south of it
    outbreak(:dry, 7, 1, level: 9, day: 2),     // beneath it, a day later
    outbreak(:dry, 4, 8, level: 9, day: 2),     // just east of the medium flight's view
    outbreak(:weeds, 1, 12, level: 9, day: 2),  // just south of it
    outbreak(:weeds, 1, 1, level: 9, day: 3),   // on the launch point, tomorrow
  ]
  worse_farm = NewFarm { ..small_farm, outbreaks: hidden + small_farm.outbreaks }
  two_worlds.run(with_server, worlds => {
    // Ida is the classmate too. Every name and id is tried in every part of each path, and a third
    // member makes that more than a simulation can hold.
    (ida, ann) = (sign_up("ida"), sign_up("ann"))
    created = worlds.secretly_either(
      owner: ida,
      outsiders: [ann],
      () => try_create_farm(ida),
      () => {
        reply = try_create_farm(ida, worse_farm)
        played = "/farms/" + reply.text_at("id")
        _ = enroll(ida, played, "ida")
        expect fly(ida, played, 1, x: 12, y: 7, "high").status() == 201
        expect spray(ida, played, 1, [(10, 1), (6, 3), (1, 1)]).status() == 200
        reply
      },
    )
    farm = "/farms/" + created.text_at("id")
    _ = enroll(ida, farm, "ann")
    expect fly(ann, farm, 1, x: 9, y: 1, "low").status() == 201
    expect spray(ann, farm, 1, [(6, 3)]).status() == 200
    end_days(ida, farm, [1])
    expect fly(ann, farm, 2, x: 1, y: 9, "medium").status() == 201
  })
}

fn expect_same(first: Reply, second: Reply) {
  expect first.status() == second.status() and first.body == second.body
}

test "whatever a classmate flies or marks, a trainee gets the same replies all season" (seed: u32) {
  set_time_limit(5m)
  var rng = random.new(seed)
  (setup, outbreaks) = draw_farm(edit rng, days: 4)
  (anns, bos) = (draw_logbook(edit rng, setup), draw_logbook(edit rng, setup))
  with_server(() => {
    (ida, ann, bo) = (sign_up("ida"), sign_up("ann"), sign_up("bo"))

    // The two farms are alike, but Bo only plays on the second.
    drawn_farm = NewFarm { name: "Drawn", setup, outbreaks }
    (idle, busy) = (create_farm(ida, drawn_farm), create_farm(ida, drawn_farm))
    for farm in [idle, busy] {
      for name in ["ann", "bo"] { _ = enroll(ida, farm, name) }
    }

    var paths: List<Text> = ["outbreaks", "trainees", "standings", "debrief"]
    for who in ["me", id_of(bo, busy)] {
      for page in ["", "/harvest", "/harvest.svg", "/debrief"] {
        paths.push("trainees/{who}{page}")
      }

      for on_day in 1..=setup.days { paths.push("trainees/{who}/flights/{on_day}") }
    }

    for on_day in 1..=setup.days {
      play_day(bo, busy, on_day, bos, Model(bos, setup, outbreaks))
      for farm in [idle, busy] {
        play_day(ann, farm, on_day, anns, Model(anns, setup, outbreaks))
        end_days(ida, farm, [on_day])
      }

      for path in paths {
        expect_same(ann.get("{idle}/{path}"), ann.get("{busy}/{path}"))
      }
    }
  })
}

// The next two tests find each route by themselves, starting from what this sets up.
fn set_up_class(name: Str) -> Customer {
  (instructor, trainee, spare) = (sign_up(name), sign_up("{name}-1"), sign_up("{name}-2"))
  farm = create_farm(instructor, NewFarm { ..small_farm, name })
  _ = enroll(instructor, farm, "{name}-1")
  spare_season = enroll(instructor, farm, "{name}-2")
  expect trainee.post("{farm}/days/1/quote", plan(9, 1, "low")).status() == 200
  expect fly(trainee, farm, 1, x: 9, y: 1, "low").status() == 201
  expect spray(trainee, farm, 1, [(10, 1)]).status() == 200
  end_days(instructor, farm, [1])

  finished = create_farm(instructor, NewFarm { ..small_farm, name: "{name} last year" })
  finished_season = enroll(instructor, finished, "{name}-1")
  for i, height in ["medium", "high", "low"] {
    expect fly(trainee, finished, i + 1, x: 9, y: 1, height).status() == 201
    end_days(instructor, finished, [i + 1])
  }

  expect trainee.get("{finished_season}/harvest").status() == 200
  expect trainee.get("{finished_season}/harvest.svg").status() == 200
  expect trainee.get("{finished_season}/debrief").status() == 200
  expect instructor.get("{finished}/standings").status() == 200
  expect instructor.get("{finished}/debrief").status() == 200
  Customer {
    people: [instructor, trainee],
    leavers: [(spare, instructor.new_request("DELETE", spare_season, ""))],
  }
}

test "each route keeps classes apart" {
  set_time_limit(5m)

  // An instructor may enroll any member whose name they know.
  access_test.run(with_server, set_up_class, [:shared_input("POST /farms/:farm/trainees", "name")])
}

test "no sequence of requests breaks a rule" (seed: request_search.Seed) {
  request_search.run(with_server, seed, set_up_class)
}
