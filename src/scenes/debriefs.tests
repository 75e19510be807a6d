// A trainee's debrief, and the class's.
import server/scenarios { Reply }
import ../flight { Battery, Wind }
import ../grid { Grid, Square }
import ../main { with_server }
import ../samples { calm, calm_farm, dry_mark, NewFarm, outbreak, weeds_mark }
import ../season { Setup }
import ./steps {
  best_counts, Class, create_farm, debrief_of, end_days, enroll, fly, id_of, is_refusal, names_in,
  put_marks, sign_up, spray, water, with_class,
}

with scenarios

const debriefed_farm = NewFarm {
  name: "Heights",
  setup: Setup {
    grid: Grid { width: 16, height: 8 },
    launch: Square { x: 0, y: 0 },
    days: 3,
    winds: [calm],
    battery: Battery { joules: 5_000, reserve: 1_000 },
  },
  outbreaks: [outbreak(:weeds, 13, 2, level: 4, radius: 1), outbreak(:dry, 3, 1, level: 1, day: 2)],
}

// Plays three days, and leaves the last for the scenario to end. Cy does nothing.
fn on_the_last_day(scenario: fn(Class)) {
  with_server(() => {
    (ida, ann, bo, cy) = (sign_up("ida"), sign_up("ann"), sign_up("bo"), sign_up("cy"))
    farm = create_farm(ida, debriefed_farm)
    for name in ["ann", "bo", "cy"] { _ = enroll(ida, farm, name) }
    for on_day in [1, 2] {
      expect fly(ann, farm, on_day, x: if on_day == 1 { 12 } else { 4 }, y: 0, "high").status()
        == 201
      if on_day == 2 { expect spray(ann, farm, 2, [(13, 2)]).status() == 200 }
      expect fly(bo, farm, on_day, x: 4, y: 0, "low").status() == 201
      expect water(bo, farm, on_day, x: 3, y: 1).status() == 200
      end_days(ida, farm, [on_day])
    }

    path = `{"path":[{"x":2,"y":0,"height":"low"},{"x":10,"y":0,"height":"high"}]}`
    expect bo.post("{farm}/days/3/flight", path).status() == 201
    scenario(Class { ida, ann, bo, cy, farm })
  })
}

// Returns the path, and then the joules, the squares seen and the four counts.
fn row(debrief: Reply, at: Str) -> Text {
  path = List.filled_by(debrief.int_at("{at}.path.size"), i => {
    point = "{at}.path.{i}"
    (x, y) = (debrief.int_at("{point}.x"), debrief.int_at("{point}.y"))
    "({x}, {y}) " + debrief.text_at("{point}.height")
  })

  figures = ["joules_used", "squares_seen", "spotted", "too_faint", "unseen", "false_alarms"]
  path.join(", ") + ": " + figures.map(figure => debrief.json_at("{at}.{figure}")).join(" ")
}

test "a debrief comes with the harvest, to its trainee and the instructor alone" {
  on_the_last_day(Class { ida, ann, bo, farm, .. } => {
    (path, eve) = ("{farm}/trainees/{id_of(ann, farm)}/debrief", sign_up("eve"))
    for client in [ann, ida] { expect is_refusal(client.get(path), 409, "still_growing") }
    for client in [bo, eve] { expect client.get(path).status() == 404 }

    end_days(ida, farm, [3])
    expect [ann, ida, bo, eve].map(client => client.get(path).status()) == [200, 200, 404, 404]
    expect ida.get(path).body == debrief_of(ann, farm).body
  })
}

test "a debrief tries each flight at each height, and names the best" {
  on_the_last_day(Class { ida, ann, bo, cy, farm } => {
    end_days(ida, farm, [3])
    anns = debrief_of(ann, farm)
    expect anns.int_at("saved_percent") == 4 and anns.int_at("flights.size") == 2
    expect anns.int_at("flights.0.day") == 1 and anns.text_at("flights.0.best") == "medium"
    expect row(anns, "flights.0.flown") == "(12, 0) high: 3000 128 5 0 0 11"
    expect row(anns, "flights.0.low") == "(9, 0) low: 3800 22 0 0 5 0"
    expect row(anns, "flights.0.medium") == "(12, 0) medium: 3500 64 5 0 0 7"
    expect anns.json_at("flights.0.low.path") == `[{"x":9,"y":0,"height":"low"}]`
    expect anns.int_at("flights.1.day") == 2 and anns.text_at("flights.1.best") == "low"
    expect row(anns, "flights.1.flown") == "(4, 0) high: 1668 96 0 2 12 0"
    expect row(anns, "flights.1.low") == "(4, 0) low: 1800 12 1 0 13 0"
    expect row(anns, "flights.1.medium") == "(4, 0) medium: 1500 32 0 1 13 0"
    for i in [0, 1] {
      expect row(anns, "flights.{i}.high") == row(anns, "flights.{i}.flown")
    }

    bos = debrief_of(bo, farm)
    expect bos.int_at("saved_percent") == -7
    expect [0, 1, 2].map(i => bos.json_at("flights.{i}.best")) == ["null", `"low"`, `"high"`]
    expect row(bos, "flights.2.flown") == "(2, 0) low, (10, 0) high: 2901 128 11 2 0 5"
    expect row(bos, "flights.2.low") == "(2, 0) low, (9, 0) low: 3800 22 0 0 13 0"
    expect row(bos, "flights.2.medium") == "(2, 0) medium, (10, 0) medium: 3000 56 8 0 5 4"
    expect row(bos, "flights.2.high") == "(2, 0) high, (10, 0) high: 2668 128 11 2 0 5"

    cys = debrief_of(cy, farm)
    expect cys.int_at("saved_percent") == 0 and cys.json_at("flights") == "[]"
  })
}

test "a debrief says when each height first spotted an outbreak, and when it was treated" {
  on_the_last_day(Class { ida, ann, bo, cy, farm } => {
    end_days(ida, farm, [3])
    columns = ["flown", "low", "medium", "high"].map(key => "spotted_on.{key}") + ["treated_on"]
    for (trainee, weeds, dry) in [
      (ann, "1 null 1 1 2", "null 2 null null null"),
      (bo, "3 null 3 3 null", "2 2 null null 2"),
      (cy, "null null null null null", "null null null null null"),
    ] {
      reply = debrief_of(trainee, farm)
      expect reply.int_at("outbreaks.size") == 2
      for i, days in [weeds, dry] {
        expect columns.map(column => reply.json_at("outbreaks.{i}.{column}")).join(" ") == days
        for key in ["outbreaks.{i}.day", "outbreaks.{i}.patch"] {
          expect reply.json_at(key) == ida.get("{farm}/outbreaks").json_at(key)
        }
      }
    }
  })
}

test "a trial that can't afford its climb stays on the ground, and a clean field has nothing to save" {
  (level, unseen, saved_percent) = each((3, 1, "-167"), (0, 0, "null"))
  windy_farm = NewFarm {
    name: "Windy",
    setup: Setup {
      ..calm_farm.setup,
      winds: [Wind { east: 7, south: 0 }],
      battery: Battery { joules: 1_100, reserve: 200 },
    },
    outbreaks: [outbreak(:dry, 7, 7, level)],
  }

  with_class(windy_farm, (ida, ann, farm) => {
    expect fly(ann, farm, 1, x: 1, y: 0, "low").status() == 201
    expect water(ann, farm, 1, x: 0, y: 0).status() == 200
    end_days(ida, farm, [1])

    anns = debrief_of(ann, farm)
    expect row(anns, "flights.0.low") == "(1, 0) low: 635 6 0 0 {unseen} 0"
    expect row(anns, "flights.0.medium") == "(1, 0) medium: 810 16 0 0 {unseen} 0"
    expect row(anns, "flights.0.high") == ": 0 0 0 0 {unseen} 0"
    expect anns.json_at("flights.0.best") == "null"
      and anns.json_at("saved_percent") == saved_percent
    expect ida.get("{farm}/debrief").json_at("trainees.0.saved_percent") == saved_percent
  })
}

test "the class's debrief comes with the harvest, to the instructor alone" {
  on_the_last_day(Class { ida, ann, farm, .. } => {
    (path, eve) = ("{farm}/debrief", sign_up("eve"))
    expect is_refusal(ida.get(path), 409, "still_growing")
    expect is_refusal(ann.get(path), 403, "not_instructor") and eve.get(path).status() == 404

    end_days(ida, farm, [3])
    expect is_refusal(ann.get(path), 403, "not_instructor") and eve.get(path).status() == 404
    expect ida.get(path).status() == 200
  })
}

test "the class's debrief counts the best heights by trainee and by day, of those still enrolled" {
  on_the_last_day(Class { ida, ann, bo, cy, farm } => {
    end_days(ida, farm, [3])
    class = ida.get("{farm}/debrief")
    expect names_in(class) == ["ann", "cy", "bo"]
    for i, (trainee, score, saved) in [(ann, 12_703, 4), (cy, 12_698, 0), (bo, 12_691, -7)] {
      expect class.text_at("trainees.{i}.id") == id_of(trainee, farm)
      expect class.int_at("trainees.{i}.score") == score
      expect class.int_at("trainees.{i}.saved_percent") == saved
    }

    expect best_counts(class, "trainees") == [[1, 1, 0], [0, 0, 0], [1, 0, 1]]
    expect best_counts(class, "days") == [[0, 1, 0], [2, 0, 0], [0, 0, 1]]

    expect bo.delete("{farm}/trainees/me").status() == 204
    without_bo = ida.get("{farm}/debrief")
    expect names_in(without_bo) == ["ann", "cy"]
    expect best_counts(without_bo, "days") == [[0, 1, 0], [1, 0, 0], [0, 0, 0]]
  })
}

test "a farm with no trainees has each day and its wind in the class's debrief" {
  with_server(() => {
    ida = sign_up("ida")
    farm = create_farm(ida)
    end_days(ida, farm, [1, 2, 3])
    expect ida.get("{farm}/debrief").body
      == `{"trainees":[],"days":[`
        + `{"day":1,"wind":{"east":0,"south":0},"best":{"low":0,"medium":0,"high":0}},`
        + `{"day":2,"wind":{"east":6,"south":0},"best":{"low":0,"medium":0,"high":0}},`
        + `{"day":3,"wind":{"east":0,"south":0},"best":{"low":0,"medium":0,"high":0}}]}`
  })
}

test "trouble that the replay shows as treated is spotted in the debrief, which ignores marks" {
  with_class(calm_farm, (ida, ann, farm) => {
    expect fly(ann, farm, 1, x: 6, y: 0, "low").status() == 201
    expect put_marks(ann, farm, 1, [weeds_mark(3, 1), dry_mark(3, 1)]).status() == 200
    end_days(ida, farm, [1])

    (harvest, debrief) = (ann.get("{farm}/trainees/me/harvest"), debrief_of(ann, farm))
    expect harvest.int_at("harvest.score") == 6_390
    expect harvest.json_at("replay.0.tally")
      == `{"treated":1,"wasted":1,"spotted":0,"too_faint":0,"unseen":0}`
    expect debrief.int_at("flights.0.flown.spotted") == 1
    expect debrief.int_at("saved_percent") == -234
  })
}

test "a false alarm is counted in the debrief, and is healthy ground in the replay" {
  with_class(calm_farm, (ida, ann, farm) => {
    expect fly(ann, farm, 1, x: 6, y: 0, "medium").status() == 201
    expect water(ann, farm, 1, x: 2, y: 1).status() == 200
    end_days(ida, farm, [1])

    harvest = ann.get("{farm}/trainees/me/harvest")
    expect harvest.text_at("replay.0.outcomes.weeds.1") == "...S...."
    expect harvest.text_at("replay.0.outcomes.dry.1") == "..w....."
    expect row(debrief_of(ann, farm), "flights.0.flown") == "(6, 0) medium: 2000 32 1 0 0 3"
  })
}
