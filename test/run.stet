// Plays the largest season that the limits allow on the built server, with a full class, and kills
// the server before the harvest. It prints how long the heaviest replies take.
import exec
import json { Json }
import settings
import tasks
import unix
import web

const class_size = 100
const days = 30

data Login is Json { name: Text, password: Text }
data Joined is Json { token: Text }
data Created is Json { id: Text }
data Waypoint is Json { x: Int, y: Int, height: Text }
data Mark is Json { trouble: Text, x: Int, y: Int }
data Patch is Json { trouble: Text, x: Int, y: Int, radius: Int, level: Int }
data Outbreak is Json { day: Int, patch: Patch }

// Starts the server, and waits until it says that it's ready.
fn start() -> exec.Child {
  program = settings.program("PROGRAM") else panic("PROGRAM isn't set")
  options = exec.Start { output: :pipe, error: :inherit, overrides: exec.any_environment() }
  :started(server) = exec.start(program, options) else panic("the server didn't start")
  if Exec.stream(server, :output)?.next() is none { panic("the server didn't start") }
  server
}

fn sign_up(url: Url, name: Str) -> web.Client {
  guest = web.Client { site: web.site(url) }
  joined =
    guest.post_json<Joined>("/join", json.encode(Login { name, password: "a long password" }))
  web.Client { site: web.site(url), auth: web.bearer_from_secret(joined.token, url) }
}

fn trouble(i: Int) -> Text {
  if i % 2 == 0 { "dry" } else { "weeds" }
}

fn create_largest_farm(instructor: web.Client) -> Text {
  outbreaks = List.filled_by(50, i => Outbreak {
    day: 1 + i / 2,
    patch: Patch { trouble: trouble(i), x: i * 23 % 64, y: i * 37 % 64, radius: 8, level: 1 },
  })

  setup = json.parse(
    `{"grid":{"width":64,"height":64},"launch":{"x":0,"y":0},"days":30,`
      + `"winds":[{"east":0,"south":0}],"battery":{"joules":100000,"reserve":0},"treatments_per_day":200}`
  )
  farm =
    json.object().put("name", "Big").put("setup", setup.root().tree()).put("outbreaks", outbreaks)
  instructor.post_json<Created>("/farms", farm.finish()).id
}

// Sweeps the whole field on nearly all of the battery, and uses every treatment.
fn play_day(trainee: web.Client, farm: Str, day: Int) {
  path = List.filled_by(100, i => Waypoint {
    x: 11 * min(i % 10, 10 - i % 10),
    y: i * 63 / 99,
    height: "high",
  })

  _ = trainee.post(
    "/farms/{farm}/days/{day}/flight",
    :json(json.object().put("path", path).finish()),
  )
  marks = List.filled_by(200, i => Mark { trouble: trouble(i), x: (i * 7 + day) % 64, y: i / 4 })
  body: web.Body = :json(json.object().put("marks", marks).finish())
  _ = trainee.request("/farms/{farm}/days/{day}/marks", web.Request { method: "PUT", body })
}

fn timed_get(client: web.Client, what: Str, path: Url) -> List<u8> {
  started = Clock.monotonic()
  body = client.get(path).body
  Console.print("{what}: {body.size} bytes in {Clock.monotonic() - started}")
  body
}

// A development build is ten times slower, so there most of the class leaves first. To debrief them
// all against the clock, run slow/full_class.sh.
fn check_debriefs(instructor: web.Client, class: [web.Client], farm: Str) {
  is_optimized = settings.bool("IS_OPTIMIZED") else false
  staying = if is_optimized { class_size } else { 10 }
  for trainee in class[staying..] {
    _ = trainee.request("/farms/{farm}/trainees/me", web.Request { method: "DELETE" })
  }

  own = json.parse(timed_get(class[0], "debrief", "/farms/{farm}/trainees/me/debrief"))
  bests = own.at("flights").items().map(flight => flight.at("best").text())
  if bests.size != days { panic("some flights aren't debriefed") }

  started = Clock.monotonic()
  whole = json.parse(timed_get(instructor, "class's debrief", "/farms/{farm}/debrief"))
  if is_optimized and Clock.monotonic() - started > 10s { panic("the class's debrief is too slow") }
  for i, best in bests {
    if whole.at("days").item(i).at("best").at(best).int() != staying {
      panic("the debriefs differ")
    }
  }
}

fn main() {
  url = settings.url("URL") else panic("URL isn't set")
  var server = start()
  instructor = sign_up(url, "ida")
  farm = create_largest_farm(instructor)
  class = List.filled_by(class_size, i => {
    trainee = sign_up(url, "t{i}")
    _ = instructor.post_json<Created>(
      "/farms/{farm}/trainees",
      json.object().put("name", "t{i}").finish(),
    )
    trainee
  })

  for day in 1..=days {
    _ = tasks.map(class, trainee => play_day(trainee, farm, day))
    _ = instructor.post("/farms/{farm}/days/{day}/end", :json("\{}"))
  }

  _ = exec.stop(server, :kill, 0s)
  server = start()

  _ = timed_get(class[0], "last flight", "/farms/{farm}/trainees/me/flights/{days}")
  _ = timed_get(class[0], "picture", "/farms/{farm}/trainees/me/harvest.svg")
  _ = timed_get(instructor, "roster", "/farms/{farm}/trainees")
  harvest = json.parse(timed_get(class[0], "harvest", "/farms/{farm}/trainees/me/harvest"))
  if harvest.at("harvest").at("treatments").int() != days * 200 { panic("some marks are lost") }

  // Everyone played alike, so the last in the class has the same score as the first.
  standings = json.parse(timed_get(instructor, "standings", "/farms/{farm}/standings"))
  last_score = standings.at("trainees").item(class_size - 1).at("score").int()
  if last_score != harvest.at("harvest").at("score").int() { panic("the scores differ") }

  check_debriefs(instructor, class, farm)

  // On Windows, :term is a kill.
  stopped = exec.stop(server, :term, 10s)
  if stopped is not :exited(0) and Process.system() is not :windows {
    panic("the server didn't stop cleanly")
  }
}
