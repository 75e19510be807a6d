// A member gets one flight a day on a farm, through races, crashes, leaving and upgrades.
import random
import tasks
import server/scenarios { kill, start }
import ../main { with_server, with_stopped_server }
import ../samples { NewFarm, small_farm }
import ../season { Setup }
import ./steps {
  Class, create_farm, end_days, enroll, farms_listed, fly, id_of, is_refusal, log_in, sign_up,
  with_class,
}

with scenarios

// The journal that a scene left on a build of 6947b65, which kept a flight only in its logbook,
// less its padding. Ida's farm is 8 × 8 and has two days. Ann and Bo have flown on day 1, and Cy is
// enrolled but hasn't.
const old_data = embed "../../test/saved_by_6947b65/"

fn after_an_upgrade(scenario: fn(Class)) {
  with_stopped_server(() => {
    for (name, contents) in old_data { scenarios.write_file("data/{name}", contents) }
    start([])
    [ida, ann, bo, cy] = ["ida", "ann", "bo", "cy"].map(name => log_in(name, "{name} password"))
      else panic("there are four")
    scenario(Class { ida, ann, bo, cy, farm: farms_listed(ida.get("/farms"))[0] })
  })
}

type Move = fly | leave | be_removed | be_enrolled | end_day | crash

// Flights and enrollments are listed more often, so that most days have a few of each.
const moves: List<Move> = [
  :fly,
  :fly,
  :fly,
  :leave,
  :be_removed,
  :be_enrolled,
  :be_enrolled,
  :be_enrolled,
  :end_day,
  :crash,
]

test "of several flights sent at once, only one is flown" {
  with_class((_, ann, farm) => {
    replies = simulate(only: [], () => tasks.map_index(3, x => fly(ann, farm, 1, x, y: 5, "low")))
    expect replies.count(reply => is_refusal(reply, 409, "already_flown")) == 2
    saved = ann.get("{farm}/trainees/me/flights/1").body
    expect replies.count(reply => reply.status() == 201 and reply.body == saved) == 1
  })
}

test "whatever fails, a trainee never gets readings from two flights in one day" {
  with_class((_, ann, farm) => {
    var replies = simulate(() => tasks.map_index(2, x => fly(ann, farm, 1, x, y: 5, "low")))
    replies.push(fly(ann, farm, 1, x: 2, y: 5, "low"))
    kill()
    start([])
    saved = ann.get("{farm}/trainees/me/flights/1")
    expect saved.status() == 200
    for reply in replies {
      if reply.end is :status(201) { expect reply.body == saved.body }
    }
  })
}

test "a trainee who leaves after flying, and is enrolled again, has still flown today" {
  with_class((ida, ann, farm) => {
    expect fly(ann, farm, 1, x: 9, y: 1, "low").status() == 201
    expect ann.delete("{farm}/trainees/me").status() == 204
    _ = enroll(ida, farm, "ann")
    expect is_refusal(fly(ann, farm, 1, x: 1, y: 9, "low"), 409, "already_flown")

    end_days(ida, farm, [1])
    expect fly(ann, farm, 2, x: 1, y: 9, "low").status() == 201
  })
}

test "a flight that an older release saved still counts after leaving or being removed" {
  after_an_upgrade(Class { ida, ann, bo, cy, farm } => {
    expect is_refusal(fly(ann, farm, 1, x: 0, y: 6, "low"), 409, "already_flown")
    expect ann.delete("{farm}/trainees/me").status() == 204
    for trainee in [bo, cy] {
      expect ida.delete("{farm}/trainees/{id_of(trainee, farm)}").status() == 204
    }

    if each(false, true) {
      kill()
      start([])
    }

    for name in ["ann", "bo", "cy"] { _ = enroll(ida, farm, name) }
    for trainee in [ann, bo] {
      expect is_refusal(fly(trainee, farm, 1, x: 0, y: 6, "low"), 409, "already_flown")
    }

    expect fly(cy, farm, 1, x: 0, y: 6, "low").status() == 201
    end_days(ida, farm, [1])
    for trainee in [ann, bo, cy] {
      expect fly(trainee, farm, 2, x: 0, y: 6, "low").status() == 201
    }
  })
}

test "an older release's flight doesn't use up the next day, even if leaving races the day's end" {
  after_an_upgrade(Class { ida, ann, farm, .. } => {
    replies = simulate(only: [], () => tasks.map_index(2, i => {
      if i == 0 { ann.delete("{farm}/trainees/me") } else { ida.post("{farm}/days/1/end", "") }
    }))

    expect replies.map(reply => reply.status()) == [204, 200]
    _ = enroll(ida, farm, "ann")
    expect fly(ann, farm, 2, x: 0, y: 6, "low").status() == 201
  })
}

test "however they come and go, a trainee gets just one flight a day on each farm" (seed: u32) {
  set_time_limit(5m)
  var rng = random.new(seed)
  with_server(() => {
    (ida, class) = (sign_up("ida"), [sign_up("ann"), sign_up("bo")])
    long_farm = NewFarm { ..small_farm, setup: Setup { ..small_farm.setup, days: 30 } }
    farms = List.filled_by(2, _ => create_farm(ida, long_farm))
    var today = [1, 1], seasons = Map<(Int, Int), Text>(), flown = Set<(Int, Int, Int)>()
    for _ in 0..150 {
      (f, t) = (rng.below(2), rng.below(2))
      (farm, trainee) = (farms[f], class[t])
      match moves[rng.below(moves.size)] {
        :fly => {
          status = fly(trainee, farm, today[f], x: 9, y: 1, "low").status()
          expect status
            == if not seasons.has((f, t)) {
              404
            } else if flown.has((f, t, today[f])) {
              409
            } else {
              201
            }

          if status == 201 { flown.add((f, t, today[f])) }
        }
        :leave => if seasons.swap_remove((f, t)) is some(season) {
          expect trainee.delete(season).status() == 204
        }
        :be_removed => if seasons.swap_remove((f, t)) is some(season) {
          expect ida.delete(season).status() == 204
        }
        :be_enrolled => if not seasons.has((f, t)) {
          seasons[(f, t)] = enroll(ida, farm, trainee.name)
        }
        :end_day => if today[f] < 30 {
          end_days(ida, farm, [today[f]])
          today[f] += 1
        }
        :crash => {
          kill()
          start([])
        }
      }
    }
  })
}
