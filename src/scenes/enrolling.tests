// Enrolling in a class, and leaving it.
import random
import server/scenarios { start }
import ../field { Mark }
import ../main { with_server }
import ../samples { calm_farm, weeds_mark }
import ./steps {
  create_farm, end_days, enroll, expect_marked, farms_listed, fly, is_refusal, put_marks, sign_up,
  spray, try_enroll, try_sign_up, with_class,
}

with scenarios

// The parts that names are drawn from, each in small letters and in capitals. There are few, so
// that drawn names are often alike.
const name_parts = [
  ("ann", "ANN"),
  ("@", "@"),
  ("@example.com", "@EXAMPLE.COM"),
  (".", "."),
  ("+", "+"),
  (" ", " "),
  ("l", "L"),
  ("ł", "Ł"),
  ("é", "É"),
  ("e\u{301}", "E\u{301}"),
  ("ж", "Ж"),
  ("山", "山"),
]

test "an instructor enrolls members by name, once each, until the season is over" {
  with_class((ida, ann, farm) => {
    expect ida.get("{farm}/trainees").text_at("trainees.0.name") == "ann"
    expect ida.get("/farms").int_at("farms.size") == 1
      and ann.get("/farms").int_at("farms.size") == 0
    expect ann.get("/enrollments").text_at("farms.0.name") == "Home"
    expect is_refusal(ida.post("{farm}/trainees", `{"name":"ANN"}`), 409, "already_enrolled")
    expect is_refusal(ida.post("{farm}/trainees", `{"name":"bo"}`), 400, "unknown_name")
    end_days(ida, farm, [1, 2, 3])
    expect is_refusal(ida.post("{farm}/trainees", `{"name":"ida"}`), 409, "season_over")
  })
}

test "a member who signs up with an email address can be enrolled by it, and can play" {
  with_server(() => {
    (ida, ann) = (sign_up("ida"), sign_up("ann"))
    addressed = sign_up("ann@example.com")
    farm = create_farm(ida, calm_farm)

    enrolled = try_enroll(ida, farm, "ANN@Example.com")
    expect enrolled.status() == 201 and enrolled.text_at("name") == "ann@example.com"
    expect fly(addressed, farm, 1, x: 6, y: 0, "low").status() == 201
    expect ann.get(farm).status() == 404
    expect is_refusal(try_enroll(ida, farm, "ann@example.com"), 409, "already_enrolled")
    expect is_refusal(try_enroll(ida, farm, "nobody@example.com"), 400, "unknown_name")
  })
}

test "members who already have an @ in their names can be enrolled" {
  with_server(() => {
    ida = sign_up("ida")
    names = ["J@ne", "ann@", "Ann @ North"]
    for name in names { _ = sign_up(name) }
    start([])

    farm = create_farm(ida, calm_farm)
    for name in names { expect try_enroll(ida, farm, name).status() == 201 }
  })
}

test "any name that sign-up accepts enrolls that member, and nobody else" (seed: u32) {
  set_time_limit(5m)
  var rng = random.new(seed)
  with_server(() => {
    ida = sign_up("ida")
    farm = create_farm(ida)
    var joined = List<(Text, Text)>()
    for _ in 0..20 {
      parts = List.filled_by(1 + rng.below(3), _ => name_parts[rng.below(name_parts.size)])
      spellings = List.filled_by(2, _ => {
        parts.map(((small, capital)) => if rng.below(2) == 0 { small } else { capital }).join("")
      })

      reply = try_sign_up(spellings[0])
      if reply.status() == 200 { joined.push((reply.text_at("id"), spellings[1])) }
    }

    for i, (id, name) in joined {
      enrolled = try_enroll(ida, farm, name)
      expect enrolled.status() == 201 and enrolled.text_at("id") == id
      expect ida.get("{farm}/trainees").int_at("trainees.size") == i + 1
    }
  })
}

test "a trainee can leave or be removed, but not by a classmate" {
  with_class((ida, ann, farm) => {
    bo = sign_up("bo")
    bo_season = enroll(ida, farm, "bo")
    expect ann.delete(bo_season).status() == 404
    expect ida.delete(bo_season).status() == 204
      and ann.delete("{farm}/trainees/me").status() == 204
    expect ann.get(farm).status() == 404 and bo.get(farm).status() == 404
  })
}

test "a trainee who is enrolled late, or again, finds the field as if they had done nothing" {
  with_class((ida, ann, farm) => {
    (bo, cy) = (sign_up("bo"), sign_up("cy"))
    first_try = enroll(ida, farm, "bo")
    expect spray(bo, farm, 1, [(10, 1)]).status() == 200
    expect fly(bo, farm, 1, x: 1, y: 9, "low").status() == 201
    end_days(ida, farm, [1])
    expect ida.delete(first_try).status() == 204

    // Ann has been there from the start, and has done nothing.
    untended = fly(ann, farm, 2, x: 9, y: 1, "low")
    expect untended.text_at("maps.weeds.1").starts_with(".........14?")
    for trainee in [bo, cy] {
      logbook = trainee.get(enroll(ida, farm, trainee.name))
      expect logbook.json_at("treatments") == "[]" and logbook.int_at("trainee.squares_seen") == 0
      expect fly(trainee, farm, 2, x: 9, y: 1, "low").body == untended.body
    }

    end_days(ida, farm, [2, 3])
    harvest = ann.get("{farm}/trainees/me/harvest")
    expect harvest.int_at("harvest.score") == harvest.int_at("harvest.untended_crop")
    for trainee in [bo, cy] {
      expect trainee.get("{farm}/trainees/me/harvest").body == harvest.body
    }
  })
}

test "enrollments come in pages of 50, which list each of the trainee's farms once" {
  with_class((ida, ann, farm) => {
    jo = sign_up("jo")
    _ = enroll(ida, create_farm(ida), "jo")
    var enrolled: List<Text> = [farm]
    for _ in 0..50 {
      expect ann.get("/enrollments").json_at("next") == "null"
      another = create_farm(jo)
      _ = enroll(jo, another, "ann")
      enrolled.push(another)
    }

    first = ann.get("/enrollments")
    second = ann.get("/enrollments?from=" + first.text_at("next").percent_encode())
    expect first.int_at("farms.size") == 50 and second.json_at("next") == "null"
    expect (farms_listed(first) + farms_listed(second)).sorted() == enrolled.sorted()
  })
}

test "an instructor who enrolls plays like anyone else, and still teaches after leaving" {
  with_class(calm_farm, (ida, _, farm) => {
    season = enroll(ida, farm, "ida")
    expect fly(ida, farm, 1, x: 6, y: 0, "low").status() == 201

    // She can see that both are wasted, but her flight only shows the first.
    marks: List<Mark> = [weeds_mark(4, 1), weeds_mark(7, 7)]
    expect_marked(put_marks(ida, farm, 1, marks), marks, warnings: [weeds_mark(4, 1)])
    expect ida.get("{farm}/outbreaks").status() == 200
    expect is_refusal(ida.get("{season}/harvest"), 409, "still_growing")

    expect ida.delete("{farm}/trainees/me").status() == 204
    expect ida.get(farm).json_at("is_instructor") == "true"
    end_days(ida, farm, [1])
  })
}
