// Marking squares for treatment, and the warnings that come back.
import json
import tasks
import server/scenarios
import ../field { Mark }
import ../main { with_server }
import ../samples { calm_farm, dry_mark, NewFarm, outbreak, weeds_mark }
import ../season { Setup }
import ./steps {
  create_farm, end_days, enroll, expect_marked, fly, is_refusal, put_marks, sign_up, spray,
  with_class,
}

with scenarios

const warned_farm = NewFarm {
  name: "Warnings",
  setup: Setup { ..calm_farm.setup, days: 2, treatments_per_day: 4 },
  outbreaks: [outbreak(:weeds, 3, 1, level: 3), outbreak(:dry, 5, 0, level: 1, day: 2)],
}

test "a trainee's last marks of the day are treated, in their own field only" {
  with_class((ida, ann, farm) => {
    bo = sign_up("bo")
    _ = enroll(ida, farm, "bo")
    expect spray(ann, farm, 1, [(10, 1)]).status() == 200
    expect spray(bo, farm, 1, [(10, 1)]).status() == 200 and spray(bo, farm, 1, []).status() == 200
    expect fly(ann, farm, 1, x: 9, y: 1, "low").text_at("maps.weeds.1").starts_with("..........3?")

    end_days(ida, farm, [1])
    expect fly(ann, farm, 2, x: 9, y: 1, "low").text_at("maps.weeds.1").starts_with("...........?")
    expect fly(bo, farm, 2, x: 9, y: 1, "low").text_at("maps.weeds.1").starts_with(".........14?")
  })
}

test "marks have to be today's, on the field and within the limit, and a repeat counts once" {
  with_class((_, ann, farm) => {
    expect spray(ann, farm, 1, [(1, 1), (2, 1), (3, 1), (1, 1)]).int_at("marks.size") == 3
    expect is_refusal(spray(ann, farm, 1, [(1, 1), (2, 1), (3, 1), (4, 1)]), 422, "too_many_marks")
    expect is_refusal(spray(ann, farm, 1, [(24, 1)]), 400, "off_field")
    expect is_refusal(spray(ann, farm, 2, [(1, 1)]), 409, "not_today")
  })
}

test "watering and spraying one square are two treatments" {
  with_class((ida, ann, farm) => {
    both = `"marks":[{"trouble":"dry","x":1,"y":1},{"trouble":"weeds","x":1,"y":1}]`
    expect ann.put("{farm}/days/1/marks", "\{{both}}").body == "\{{both},\"warnings\":[]}"
    end_days(ida, farm, [1, 2, 3])
    expect ann.get("{farm}/trainees/me/harvest").int_at("harvest.treatments") == 2
  })
}

test "when a flight, marks and the day's end race, just what was accepted is kept" {
  with_class((ida, ann, farm) => {
    replies = simulate(only: [], () => tasks.map_index(3, i => match i {
      0 => fly(ann, farm, 1, x: 9, y: 1, "low")
      1 => spray(ann, farm, 1, [(10, 1)])
      else => ida.post("{farm}/days/1/end", "")
    }))

    saved = ann.get("{farm}/trainees/me")
    expect replies[0].status()
      == if saved.int_at("trainee.days_flown.size") == 1 { 201 } else { 409 }
    expect replies[1].status() == if saved.int_at("treatments.size") == 1 { 200 } else { 409 }
    expect replies[2].status() == 200 and ann.get(farm).int_at("today") == 2
  })
}

test "a trainee is warned of marks that their flight shows to be wasted, and still pays for them" {
  with_server(() => {
    (ida, ann, bo) = (sign_up("ida"), sign_up("ann"), sign_up("bo"))
    farm = create_farm(ida, warned_farm)
    for name in ["ann", "bo"] { _ = enroll(ida, farm, name) }
    (hit, beside, wrong_kind) = (weeds_mark(3, 1), weeds_mark(4, 1), dry_mark(3, 1))

    for trainee in [ann, bo] {
      expect fly(trainee, farm, 1, x: 6, y: 0, "low").status() == 201
    }

    expect_marked(put_marks(ann, farm, 1, [hit]), [hit], warnings: [])
    kept: List<Mark> = [beside, hit, wrong_kind]
    expect_marked(put_marks(ann, farm, 1, kept + [beside]), kept, warnings: [beside, wrong_kind])
    expect_marked(put_marks(bo, farm, 1, [beside]), [beside], warnings: [beside])
    expect_marked(put_marks(bo, farm, 1, []), [], warnings: [])

    off_field = put_marks(ann, farm, 1, [weeds_mark(8, 0)])
    too_many = put_marks(ann, farm, 1, List.filled_by(5, x => dry_mark(x, 0)))
    expect is_refusal(off_field, 400, "off_field") and not off_field.contains("warnings")
    expect is_refusal(too_many, 422, "too_many_marks") and not too_many.contains("warnings")
    expect ann.get("{farm}/trainees/me").json_at("treatments.0.marks") == json.encode(kept)
    end_days(ida, farm, [1])

    // Ann cleared her weeds, and Bo's have spread.
    for trainee in [ann, bo] {
      expect fly(trainee, farm, 2, x: 6, y: 0, "low").status() == 201
    }

    again: List<Mark> = [hit, beside, dry_mark(5, 0)]
    expect_marked(put_marks(ann, farm, 2, again), again, warnings: [hit, beside])
    expect_marked(put_marks(bo, farm, 2, again), again, warnings: [])
    end_days(ida, farm, [2])

    for (trainee, figures, wasted) in [(ann, [6_400, 6, 6_370], 2), (bo, [6_394, 3, 6_379], 0)] {
      reply = trainee.get("{farm}/trainees/me/harvest")
      expect ["crop", "treatments", "score"].map(key => reply.int_at("harvest.{key}")) == figures
      expect [0, 1].all(i => reply.int_at("replay.{i}.tally.wasted") == wasted)
    }
  })
}

test "a wasted mark gets no warning until today's flight has shown its square" {
  with_class((ida, ann, farm) => {
    marks: List<Mark> = [dry_mark(10, 1), dry_mark(11, 1)]  // The second is just out of view.
    for on_day in [1, 2] {
      expect_marked(put_marks(ann, farm, on_day, marks), marks, warnings: [])
      expect fly(ann, farm, on_day, x: 9, y: 1, "low").status() == 201
      expect_marked(put_marks(ann, farm, on_day, marks), marks, warnings: [dry_mark(10, 1)])
      end_days(ida, farm, [on_day])
    }
  })
}

test "warnings don't pick out the clean squares of a coarse reading, or take a 0 for clean" {
  with_class(warned_farm, (ida, ann, farm) => {
    end_days(ida, farm, [1])

    // The dry ground at (5, 0) is too faint to show.
    report = fly(ann, farm, 2, x: 6, y: 0, each("medium", "high"))
    expect report.text_at("maps.dry.0") == "........"
    marks: List<Mark> = [dry_mark(5, 0), dry_mark(4, 0), weeds_mark(3, 1), weeds_mark(2, 0)]
    expect_marked(put_marks(ann, farm, 2, marks), marks, warnings: [])
  })
}

test "when lists of marks race a flight, each is judged by itself, before the flight or after it" {
  with_class((_, ann, farm) => {
    lists: List<List<Mark>> = [[weeds_mark(10, 1), weeds_mark(9, 1)], [dry_mark(10, 1)]]
    replies = simulate(only: [], () => tasks.map_index(3, i => {
      if i < 2 { put_marks(ann, farm, 1, lists[i]) } else { fly(ann, farm, 1, x: 9, y: 1, "low") }
    }))

    expect replies[2].status() == 201
    for i, wasted in [weeds_mark(9, 1), dry_mark(10, 1)] {
      is_after_flight = replies[i].int_at("warnings.size") > 0
      expect_marked(replies[i], lists[i], if is_after_flight { [wasted] } else { [] })
    }

    saved = ann.get("{farm}/trainees/me").json_at("treatments.0.marks")
    expect lists.any(marks => json.encode(marks) == saved)
  })
}
