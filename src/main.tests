// Starts the real server for the scenes, and tests it as a whole. The last two tests find each
// route by themselves. Each feature's own scenes are in scenes/.
import server/access_test { Customer }
import server/request_search
import server/scenarios { anonymous }
import ./samples { NewFarm, small_farm }
import ./scenes/steps { create_farm, end_days, enroll, fly, plan, sign_up, spray }

with scenarios

pub fn with_server(scenario: fn()) { scenarios.run(main, scenario) }

// The scenario has to `start` the server itself.
pub fn with_stopped_server(scenario: fn()) { scenarios.run(main, autostart: false, scenario) }

// The searches for routes start from what this sets up.
fn set_up_class(name: Str) -> Customer {
  (instructor, trainee, spare) = (sign_up(name), sign_up("{name}-1"), sign_up("{name}-2"))
  farm = create_farm(instructor, NewFarm { ..small_farm, name })
  _ = enroll(instructor, farm, "{name}-1")
  spare_season = enroll(instructor, farm, "{name}-2")
  expect trainee.post("{farm}/days/1/quote", plan(9, 1, "low")).status() == 200
  expect fly(trainee, farm, 1, x: 9, y: 1, "low").status() == 201
  expect spray(trainee, farm, 1, [(10, 1)]).status() == 200
  end_days(instructor, farm, [1])

  finished = create_farm(instructor, NewFarm { ..small_farm, name: "{name} last year" })
  finished_season = enroll(instructor, finished, "{name}-1")
  for i, height in ["medium", "high", "low"] {
    expect fly(trainee, finished, i + 1, x: 9, y: 1, height).status() == 201
    end_days(instructor, finished, [i + 1])
  }

  expect trainee.get("{finished_season}/harvest").status() == 200
  expect trainee.get("{finished_season}/harvest.svg").status() == 200
  expect trainee.get("{finished_season}/debrief").status() == 200
  expect instructor.get("{finished}/standings").status() == 200
  expect instructor.get("{finished}/debrief").status() == 200
  Customer {
    people: [instructor, trainee],
    leavers: [(spare, instructor.new_request("DELETE", spare_season, ""))],
  }
}

test "anyone may ask whether the server is up" {
  with_server(() => {
    reply = anonymous().get("/healthz")
    expect reply.status() == 200 and reply.body == "ok"
  })
}

test "each route keeps classes apart" {
  set_time_limit(5m)

  // An instructor may enroll any member whose name they know.
  access_test.run(with_server, set_up_class, [:shared_input("POST /farms/:farm/trainees", "name")])
}

test "no sequence of requests breaks a rule" (seed: request_search.Seed) {
  request_search.run(with_server, seed, set_up_class)
}
