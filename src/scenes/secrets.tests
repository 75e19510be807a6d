// Who may see and do what, and that no reply gives away what it should hide.
import random
import server/scenarios { Reply }
import server/two_worlds
import ../drawn { draw_farm, draw_logbook }
import ../main { with_server }
import ../model { Model }
import ../samples { NewFarm, outbreak, small_farm }
import ../season { Outbreaks }
import ./steps {
  create_farm, end_days, enroll, fly, id_of, is_refusal, play_day, sign_up, spray, try_create_farm,
  with_class,
}

with scenarios

fn expect_same(first: Reply, second: Reply) {
  expect first.status() == second.status() and first.body == second.body
}

test "a trainee can't do the instructor's work, or see the outbreaks before the harvest" {
  with_class((ida, ann, farm) => {
    for reply in [
      ann.post("{farm}/days/1/end", ""),
      ann.post("{farm}/trainees", `{"name":"ida"}`),
      ann.get("{farm}/trainees"),
      ann.delete(farm),
    ] {
      expect is_refusal(reply, 403, "not_instructor")
    }

    end_days(ida, farm, [1, 2])
    expect is_refusal(ann.get("{farm}/outbreaks"), 403, "hidden")
    end_days(ida, farm, [3])
    expect ann.get("{farm}/outbreaks").int_at("outbreaks.size") == 2
  })
}

test "a season is shown to its trainee and the instructor, and not to a classmate" {
  with_class((ida, ann, farm) => {
    bo = sign_up("bo")
    season = enroll(ida, farm, "bo")
    expect fly(bo, farm, 1, x: 9, y: 1, "low").status() == 201
    expect spray(bo, farm, 1, [(10, 1)]).status() == 200
    expect bo.get(season).int_at("treatments.0.marks.0.x") == 10
    for path in [season, "{season}/flights/1"] {
      expect [bo, ida, ann].map(client => client.get(path).status()) == [200, 200, 404]
    }
  })
}

test "a stranger sees nothing of a farm, even after the harvest" {
  with_class((ida, ann, farm) => {
    expect fly(ann, farm, 1, x: 9, y: 1, "medium").status() == 201
    end_days(ida, farm, [1, 2, 3])
    season = "{farm}/trainees/{id_of(ann, farm)}"
    eve = sign_up("eve")
    expect eve.get("/enrollments").int_at("farms.size") == 0
    for path in [
      "{farm}/outbreaks",
      "{season}/flights/1",
      "{season}/harvest",
      "{season}/harvest.svg",
      "{season}/debrief",
    ] {
      expect ann.get(path).status() == 200 and eve.get(path).status() == 404
    }
  })
}

test "no route tells a trainee about a patch that's out of view" {
  set_time_limit(10m)
  var weedier_farm = small_farm
  weedier_farm.outbreaks[1].patch.trouble = :weeds
  two_worlds.run(with_server, worlds => {
    (ida, ann) = (sign_up("ida"), sign_up("ann"))
    created = worlds.secretly_either(
      owner: ida,
      outsiders: [ann],
      () => try_create_farm(ida),
      () => try_create_farm(ida, weedier_farm),
    )
    farm = "/farms/" + created.text_at("id")
    _ = enroll(ida, farm, "ann")
    end_days(ida, farm, [1])
    expect fly(ann, farm, 2, x: 12, y: 7, "high").status() == 201
    expect spray(ann, farm, 2, [(20, 12)]).status() == 200
  })
}

test "no route tells a trainee about patches just out of view, or about a classmate's day" {
  set_time_limit(15m)
  hidden: Outbreaks = [
    outbreak(:dry, 11, 1, level: 9, day: 1),    // just east of the low flight's view
    outbreak(:weeds, 6, 3, level: 9, day: 1),   // just south of it
    outbreak(:dry, 7, 1, level: 9, day: 2),     // beneath it, a day later
    outbreak(:dry, 4, 8, level: 9, day: 2),     // just east of the medium flight's view
    outbreak(:weeds, 1, 12, level: 9, day: 2),  // just south of it
    outbreak(:weeds, 1, 1, level: 9, day: 3),   // on the launch point, tomorrow
  ]
  worse_farm = NewFarm { ..small_farm, outbreaks: hidden + small_farm.outbreaks }
  two_worlds.run(with_server, worlds => {
    // Ida is the classmate too. Every name and id is tried in every part of each path, and a third
    // member makes that more than a simulation can hold.
    (ida, ann) = (sign_up("ida"), sign_up("ann"))
    created = worlds.secretly_either(
      owner: ida,
      outsiders: [ann],
      () => try_create_farm(ida),
      () => {
        reply = try_create_farm(ida, worse_farm)
        played = "/farms/" + reply.text_at("id")
        _ = enroll(ida, played, "ida")
        expect fly(ida, played, 1, x: 12, y: 7, "high").status() == 201
        expect spray(ida, played, 1, [(10, 1), (6, 3), (1, 1)]).status() == 200
        reply
      },
    )
    farm = "/farms/" + created.text_at("id")
    _ = enroll(ida, farm, "ann")
    expect fly(ann, farm, 1, x: 9, y: 1, "low").status() == 201
    expect spray(ann, farm, 1, [(6, 3)]).status() == 200
    end_days(ida, farm, [1])
    expect fly(ann, farm, 2, x: 1, y: 9, "medium").status() == 201
  })
}

test "whatever a classmate flies or marks, a trainee gets the same replies all season" (seed: u32) {
  set_time_limit(5m)
  var rng = random.new(seed)
  (setup, outbreaks) = draw_farm(edit rng, days: 4)
  (anns, bos) = (draw_logbook(edit rng, setup), draw_logbook(edit rng, setup))
  with_server(() => {
    (ida, ann, bo) = (sign_up("ida"), sign_up("ann"), sign_up("bo"))

    // The two farms are alike, but Bo only plays on the second.
    drawn_farm = NewFarm { name: "Drawn", setup, outbreaks }
    (idle, busy) = (create_farm(ida, drawn_farm), create_farm(ida, drawn_farm))
    for farm in [idle, busy] {
      for name in ["ann", "bo"] { _ = enroll(ida, farm, name) }
    }

    var paths: List<Text> = ["outbreaks", "trainees", "standings", "debrief"]
    for who in ["me", id_of(bo, busy)] {
      for page in ["", "/harvest", "/harvest.svg", "/debrief"] {
        paths.push("trainees/{who}{page}")
      }

      for on_day in 1..=setup.days { paths.push("trainees/{who}/flights/{on_day}") }
    }

    for on_day in 1..=setup.days {
      play_day(bo, busy, on_day, bos, Model(bos, setup, outbreaks))
      for farm in [idle, busy] {
        play_day(ann, farm, on_day, anns, Model(anns, setup, outbreaks))
        end_days(ida, farm, [on_day])
      }

      for path in paths {
        expect_same(ann.get("{idle}/{path}"), ann.get("{busy}/{path}"))
      }
    }
  })
}
