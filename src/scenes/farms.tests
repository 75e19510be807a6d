// Creating a farm, ending its days and deleting it.
import json
import server/scenarios
import ../main { with_server }
import ../samples { calm_farm, NewFarm, outbreak, small_farm }
import ./steps { create_farm, farms_listed, is_refusal, sign_up, try_create_farm }

with scenarios

// Returns the small farm's JSON with one number changed, even to one that no record could hold.
fn small_farm_with(path: Str, number: Int) -> Text {
  var body = json.parse(json.encode(small_farm)).root().tree()
  expect body.put_at(path.split('.').list(), :number(json.Number.from_int(number)))
  body.json()
}

// The scenes send records, so they wouldn't notice if a field were renamed.
test "a farm is sent with the fields that README.md gives" {
  expect json.encode(small_farm)
    == `{"name":"Home",`
      + `"setup":{"grid":{"width":24,"height":16},"launch":{"x":1,"y":1},"days":3,`
      + `"winds":[{"east":0,"south":0},{"east":6,"south":0}],`
      + `"battery":{"joules":5000,"reserve":1000},"treatments_per_day":3},`
      + `"outbreaks":[{"day":1,"patch":{"trouble":"weeds","x":10,"y":1,"radius":0,"level":3}},`
      + `{"day":2,"patch":{"trouble":"dry","x":20,"y":12,"radius":0,"level":2}}]}`
}

test "a farm has to make sense" {
  with_server(() => {
    ida = sign_up("ida")
    for (path, good, bad) in [
      ("setup.launch.x", 23, 24),
      ("outbreaks.1.patch.x", 23, 24),
      ("outbreaks.1.day", 3, 4),
      ("setup.battery.reserve", 4_999, 5_000),
      ("setup.winds.1.east", 7, 8),
      ("setup.grid.width", 64, 65),
    ] {
      expect ida.post("/farms", small_farm_with(path, good)).status() == 201
      expect ida.post("/farms", small_farm_with(path, bad)).status() == 400
    }
  })
}

test "a setup has the defaults that README.md gives" {
  with_server(() => {
    body = `{"name":"Plain","setup":{"grid":{"width":4,"height":4},"launch":{"x":0,"y":0}},`
      + `"outbreaks":[{"patch":{"trouble":"dry","x":0,"y":0,"radius":0,"level":1}}]}`
    ida = sign_up("ida")
    farm = ida.post("/farms", body)
    expect farm.int_at("setup.days") == 14 and farm.int_at("setup.winds.size") == 7
    expect farm.json_at("setup.battery") == `{"joules":15000,"reserve":3000}`
    expect farm.int_at("setup.treatments_per_day") == 16
    expect ida.get("/farms/" + farm.text_at("id") + "/outbreaks").int_at("outbreaks.0.day") == 1
  })
}

test "an instructor's 51st farm is refused until they delete one" {
  with_server(() => {
    ida = sign_up("ida")
    created = List.filled_by(50, _ => create_farm(ida))
    expect try_create_farm(ida).status() == 409
    expect farms_listed(ida.get("/farms")).sorted() == created.sorted()
    expect try_create_farm(sign_up("jo")).status() == 201
    expect ida.delete(created[0]).status() == 204 and try_create_farm(ida).status() == 201
  })
}

test "days end once each, in order, and the winds repeat" {
  with_server(() => {
    ida = sign_up("ida")
    farm = create_farm(ida)
    expect ida.get(farm).int_at("today") == 1
    expect is_refusal(ida.post("{farm}/days/2/end", ""), 409, "not_today")
    expect ida.post("{farm}/days/1/end", "").int_at("wind.east") == 6
    expect is_refusal(ida.post("{farm}/days/1/end", ""), 409, "not_today")
    expect ida.post("{farm}/days/2/end", "").int_at("wind.east") == 0
    expect ida.post("{farm}/days/3/end", "").json_at("today") == "null"
    expect is_refusal(ida.post("{farm}/days/4/end", ""), 409, "season_over")
  })
}

test "an instructor can review the outbreaks, and delete the farm" {
  with_server(() => {
    ida = sign_up("ida")
    farm = create_farm(ida)
    expect ida.get("{farm}/outbreaks").int_at("outbreaks.1.patch.x") == 20
    expect ida.delete(farm).status() == 204
    expect ida.get(farm).status() == 404
  })
}

test "an outbreak that's off the field or out of season is refused with its own code" {
  with_server(() => {
    ida = sign_up("ida")
    for (refused, code) in [
      (outbreak(:weeds, 8, 0, level: 3), "off_field"),
      (outbreak(:weeds, 3, 1, level: 3, day: 2), "out_of_season"),
    ] {
      reply = try_create_farm(ida, NewFarm { ..calm_farm, outbreaks: [refused] })
      expect is_refusal(reply, 400, code)
    }
  })
}

test "a farm's name has 1 to 80 characters, however many bytes they take" {
  with_server(() => {
    ida = sign_up("ida")
    expect try_create_farm(ida, NewFarm { ..calm_farm, name: "é".repeat(80) }).status() == 201
    for size in [0, 81] {
      reply = try_create_farm(ida, NewFarm { ..calm_farm, name: "é".repeat(size) })
      expect is_refusal(reply, 400, "bad_request")
    }
  })
}
