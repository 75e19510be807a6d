// The steps that scenes share. A scene runs the real server on a simulated network, disk and clock.
// Where a step takes a `farm` as text, that's the farm's path.
import json
import server/scenarios { anonymous, as_user, Reply, TestClient }
import ../field { Mark }
import ../main { with_server }
import ../model { Model }
import ../samples { dry_mark, NewFarm, small_farm, weeds_mark }
import ../season { Logbook }

// Members

const usual_password = "a long password"

fn credentials(name: Str, password: Str = usual_password) -> Text {
  json.object().put("name", name).put("password", password).finish()
}

pub fn try_sign_up(name: Str) -> Reply { anonymous().post("/join", credentials(name)) }

pub fn sign_up(name: Str) -> TestClient {
  reply = try_sign_up(name)
  expect reply.status() == 200
  as_user(name).with_login(reply)
}

pub fn log_in(name: Str, password: Str = usual_password) -> TestClient {
  as_user(name).with_login(anonymous().post("/login", credentials(name, password)))
}

// Farms and classes

pub fn try_create_farm(instructor: TestClient, farm: NewFarm = small_farm) -> Reply {
  instructor.post("/farms", json.encode(farm))
}

// Returns the farm's path.
pub fn create_farm(instructor: TestClient, farm: NewFarm = small_farm) -> Text {
  "/farms/" + try_create_farm(instructor, farm).text_at("id")
}

pub fn try_enroll(instructor: TestClient, farm: Str, name: Str) -> Reply {
  instructor.post("{farm}/trainees", json.object().put("name", name).finish())
}

// Returns the path of the trainee's season.
pub fn enroll(instructor: TestClient, farm: Str, name: Str) -> Text {
  id = try_enroll(instructor, farm, name).text_at("id")
  "{farm}/trainees/{id}"
}

pub fn id_of(trainee: TestClient, farm: Str) -> Text {
  trainee.get("{farm}/trainees/me").text_at("trainee.id")
}

// Ida is the instructor, and Ann is her trainee.
pub fn with_class(new_farm: NewFarm = small_farm, scenario: fn(TestClient, TestClient, Str)) {
  with_server(() => {
    (ida, ann) = (sign_up("ida"), sign_up("ann"))
    farm = create_farm(ida, new_farm)
    _ = enroll(ida, farm, "ann")
    scenario(ida, ann, farm)
  })
}

// Ida is the instructor, and the others are her trainees.
pub data Class { ida: TestClient, ann: TestClient, bo: TestClient, cy: TestClient, farm: Text }

pub fn end_days(instructor: TestClient, farm: Str, days: [Int]) {
  for number in days {
    expect instructor.post("{farm}/days/{number}/end", "").status() == 200
  }
}

// Playing

// Returns the body for a path of one waypoint.
pub fn plan(x: Int, y: Int, height: Str) -> Text {
  waypoint = json.object().put("x", x).put("y", y).put("height", height).finish()
  "\{\"path\":[{waypoint}]}"
}

pub fn fly(trainee: TestClient, farm: Str, on_day: Int, x: Int, y: Int, height: Str) -> Reply {
  trainee.post("{farm}/days/{on_day}/flight", plan(x, y, height))
}

pub fn put_marks(trainee: TestClient, farm: Str, on_day: Int, marks: List<Mark>) -> Reply {
  trainee.put("{farm}/days/{on_day}/marks", json.object().put("marks", marks).finish())
}

pub fn spray(trainee: TestClient, farm: Str, on_day: Int, squares: [(Int, Int)]) -> Reply {
  put_marks(trainee, farm, on_day, squares.map(((x, y)) => weeds_mark(x, y)))
}

pub fn water(trainee: TestClient, farm: Str, on_day: Int, x: Int, y: Int) -> Reply {
  put_marks(trainee, farm, on_day, [dry_mark(x, y)])
}

// Sends that day's marks and flight from the logbook, and checks the flight's report. It then sends
// the marks again, and checks their warnings.
pub fn play_day(trainee: TestClient, farm: Str, on_day: Int, logbook: Logbook, expected: Model) {
  if logbook.marks.get(on_day) is some(marks) {
    expect_marked(put_marks(trainee, farm, on_day, marks.keys()), marks.keys(), warnings: [])
  }

  path = logbook.flights.get(on_day) else return
  body = json.object().put("path", path).finish()
  quote = trainee.post("{farm}/days/{on_day}/quote", body)
  report = trainee.post("{farm}/days/{on_day}/flight", body)
  expect report.json_at("readings") == json.encode(expected.readings(on_day))
  expect report.json_at("maps") == json.encode(expected.chart(on_day))
  expect report.int_at("squares_seen") == expected.squares_seen([on_day])
  for figure in ["joules_used", "joules_left", "squares_seen"] {
    expect quote.int_at(figure) == report.int_at(figure)
  }

  marks = logbook.marks.get(on_day)?.keys() else return
  expect_marked(put_marks(trainee, farm, on_day, marks), marks, expected.warnings(on_day))
}

pub fn debrief_of(trainee: TestClient, farm: Str) -> Reply {
  trainee.get("{farm}/trainees/me/debrief")
}

// Reading replies

pub fn is_refusal(reply: Reply, status: Int, code: Str) -> Bool {
  reply.status() == status and reply.text_at("error") == code
}

pub fn expect_marked(reply: Reply, marks: List<Mark>, warnings: List<Mark>) {
  expect reply.status() == 200
  expect reply.body == json.object().put("marks", marks).put("warnings", warnings).finish()
}

// Returns each farm's path.
pub fn farms_listed(page: Reply) -> List<Text> {
  List.filled_by(page.int_at("farms.size"), i => "/farms/" + page.text_at("farms.{i}.id"))
}

pub fn names_in(reply: Reply) -> List<Text> {
  List.filled_by(reply.int_at("trainees.size"), i => reply.text_at("trainees.{i}.name"))
}

// Returns the low, medium and high counts of each item in the list.
pub fn best_counts(reply: Reply, list: Str) -> List<List<Int>> {
  List.filled_by(reply.int_at("{list}.size"), i => {
    ["low", "medium", "high"].map(height => reply.int_at("{list}.{i}.best.{height}"))
  })
}
