// Quotes, flights and their reports. one_flight_a_day.tests has the limit on them.
import tasks
import server/scenarios
import ../flight { Battery }
import ../samples { calm_farm, NewFarm }
import ../season { Setup }
import ./steps { end_days, fly, is_refusal, plan, with_class }

with scenarios

const low_battery_farm = NewFarm {
  ..calm_farm,
  setup: Setup { ..calm_farm.setup, battery: Battery { joules: 2_000, reserve: 200 } },
}

test "a flight reports its battery use and what it saw, and the trouble grows overnight" {
  with_class((ida, ann, farm) => {
    first = fly(ann, farm, 1, x: 9, y: 1, "low")
    expect first.status() == 201 and first.int_at("squares_seen") == 33
    expect first.int_at("joules_used") == 3_400 and first.int_at("joules_left") == 1_600
    expect first.text_at("maps.weeds.1") == "..........3?????????????"
    expect first.json_at("readings.21") == `{"x":10,"y":1,"side":1,"dry":0,"weeds":3}`

    end_days(ida, farm, [1])
    expect fly(ann, farm, 2, x: 9, y: 1, "low").text_at("maps.weeds.1")
      == ".........14?????????????"
    expect ann.get("{farm}/trainees/me/flights/1").body == first.body
    expect ann.get("{farm}/trainees/me/flights/3").status() == 404
  })
}

test "a refused flight shows nothing, and doesn't use up the day" {
  with_class((ida, ann, farm) => {
    // This path lands with exactly the reserve on a calm day.
    expect ann.post("{farm}/days/1/quote", plan(19, 1, "high")).body
      == `{"joules_used":4000,"joules_left":1000,"squares_seen":192,"refusal":null}`
    expect ann.post("{farm}/days/2/quote", plan(19, 1, "high")).text_at("refusal") == "low_battery"
    expect ann.post("{farm}/days/4/quote", plan(19, 1, "high")).status() == 404

    expect is_refusal(fly(ann, farm, 1, x: 20, y: 1, "high"), 422, "low_battery")
    expect is_refusal(fly(ann, farm, 1, x: 1, y: 16, "high"), 400, "off_field")
    expect is_refusal(fly(ann, farm, 2, x: 1, y: 1, "high"), 409, "not_today")
    expect ann.post("{farm}/days/1/flight", `{"path":[]}`).status() == 400
    expect ann.get("{farm}/trainees/me/flights/1").status() == 404
    expect fly(ann, farm, 1, x: 19, y: 1, "high").int_at("joules_left") == 1_000

    end_days(ida, farm, [1])
    expect is_refusal(fly(ann, farm, 2, x: 19, y: 1, "high"), 422, "low_battery")
  })
}

test "a flight is charged in its own day's wind, on a battery that doesn't carry over" {
  with_class((ida, ann, farm) => {
    end_days(ida, farm, [1])
    expect fly(ann, farm, 2, x: 10, y: 1, "high").status() == 201
    end_days(ida, farm, [2])

    // The climb, and then 90 m at 18 m/s and 90 m at 6 m/s.
    report = ann.get("{farm}/trainees/me/flights/2")
    expect report.int_at("joules_used") == 1_000 + 500 + 1_500
    expect report.int_at("joules_left") == 2_000
      and report.json_at("wind") == `{"east":6,"south":0}`
  })
}

test "a season's coverage counts a square once, however many flights saw it" {
  with_class((ida, ann, farm) => {
    expect fly(ann, farm, 1, x: 9, y: 1, "low").int_at("squares_seen") == 33
    end_days(ida, farm, [1, 2])
    expect fly(ann, farm, 3, x: 1, y: 1, "high").int_at("squares_seen") == 64
    expect ann.get("{farm}/trainees/me").int_at("trainee.squares_seen") == 64 + 9
    expect ida.get("{farm}/trainees").json_at("trainees.0.days_flown") == "[1,3]"
  })
}

test "a flight that races the end of the day is either flown that day or refused" {
  with_class((ida, ann, farm) => {
    replies = simulate(only: [], () => tasks.map_index(2, i => {
      if i == 0 { fly(ann, farm, 1, x: 9, y: 1, "low") } else { ida.post("{farm}/days/1/end", "") }
    }))

    was_flown = ann.get("{farm}/trainees/me/flights/1").status() == 200
    expect replies[0].status() == if was_flown { 201 } else { 409 }
    expect fly(ann, farm, 2, x: 9, y: 1, "low").status() == 201
  })
}

test "a quote prices even a path that would be refused, and is the same once the season is over" {
  with_class(low_battery_farm, (ida, ann, farm) => {
    if each(false, true) { end_days(ida, farm, [1]) }
    for (x, expected) in [
      (4, `{"joules_used":1800,"joules_left":200,"squares_seen":12,"refusal":null}`),
      (5, `{"joules_used":2200,"joules_left":-200,"squares_seen":14,"refusal":"low_battery"}`),
      (8, `{"joules_used":3400,"joules_left":-1400,"squares_seen":16,"refusal":"off_field"}`),
    ] {
      quote = ann.post("{farm}/days/1/quote", plan(x, 0, "low"))
      expect quote.status() == 200 and quote.body == expected
    }
  })
}

test "a flight is refused first for its day, then for being a second, and only then for its path" {
  with_class(low_battery_farm, (ida, ann, farm) => {
    expect is_refusal(fly(ann, farm, 1, x: 8, y: 0, "low"), 400, "off_field")
    expect fly(ann, farm, 1, x: 4, y: 0, "low").status() == 201
    for x in [8, 7] {
      expect is_refusal(fly(ann, farm, 1, x, y: 0, "low"), 409, "already_flown")
    }

    end_days(ida, farm, [1])
    expect is_refusal(fly(ann, farm, 1, x: 4, y: 0, "low"), 409, "season_over")
  })
}
