// The harvest, its replay and its picture.
import server/scenarios
import ../field { Trouble }
import ../grid { Grid }
import ../main { with_server }
import ../samples { calm_farm, NewFarm, outbreak }
import ../season { Outbreaks, Setup }
import ./steps {
  create_farm, debrief_of, end_days, enroll, fly, is_refusal, sign_up, spray, with_class,
}

with scenarios

test "the harvest comes when the season is over, and rewards an early treatment" {
  with_class((ida, ann, farm) => {
    bo = sign_up("bo")
    bo_season = enroll(ida, farm, "bo")
    expect spray(bo, farm, 1, [(10, 1)]).status() == 200
    end_days(ida, farm, [1, 2])
    expect is_refusal(bo.get("{bo_season}/harvest"), 409, "still_growing")
    expect is_refusal(ida.get("{farm}/standings"), 409, "still_growing")
    end_days(ida, farm, [3])
    expect is_refusal(spray(ann, farm, 3, [(10, 1)]), 409, "season_over")

    // Left alone, the weeds take 3 + 8 + 13 points, and the dry ground takes 2 + 3.
    expect bo.get("{bo_season}/harvest").json_at("harvest")
      == `{"score":38390,"crop":38395,"treatments":1,"untended_crop":38371,"full_crop":38400}`
    expect bo.get("{bo_season}/harvest").text_at("replay.0.outcomes.weeds.1")
      == "..........T............."
    expect ann.get("{farm}/trainees/me/harvest").int_at("replay.2.tally.unseen") == 6
    standings = ida.get("{farm}/standings")
    expect standings.text_at("trainees.0.name") == "bo"
      and standings.int_at("trainees.1.score") == 38_371
    expect ann.get("{bo_season}/harvest").status() == 404
      and ann.get("{farm}/standings").status() == 403
  })
}

test "the harvest is drawn beside each day, but not before the season is over" {
  with_class((ida, ann, farm) => {
    expect fly(ann, farm, 1, x: 9, y: 1, "low").status() == 201
    expect spray(ann, farm, 1, [(10, 1), (11, 1)]).status() == 200
    expect is_refusal(ann.get("{farm}/trainees/me/harvest.svg"), 409, "still_growing")
    end_days(ida, farm, [1, 2, 3])
    drawing = ann.get("{farm}/trainees/me/harvest.svg")
    expect drawing.header("content-type").starts_with("image/svg+xml")
    for words in [
      "ann: 38,385 points",
      "Day 1: 1 treated, 1 wasted",
      "M1.5 1.5L9.5 1.5",
      "Left: 1 unseen",
      "a split square has both: dry above, weeds below",
    ] {
      expect drawing.body.contains(words)
    }
  })
}

test "the day's map changes with a patch that lies within one of the other kind" {
  weeds = outbreak(:weeds, 3, 3, level: 9, radius: 2)
  farms: List<(Outbreaks, Int, Int)> = [
    ([weeds, outbreak(:dry, 3, 3, level: 9, radius: 1)], 6_238, 18),
    ([weeds, outbreak(:dry, 3, 3, level: 2, radius: 1)], 6_273, 18),
    ([weeds], 6_283, 13),
  ]

  with_server(() => {
    (ida, _) = (sign_up("ida"), sign_up("ann"))
    maps = farms.map(((outbreaks, score, unseen)) => {
      farm = create_farm(ida, NewFarm { ..calm_farm, outbreaks })
      season = enroll(ida, farm, "ann")
      end_days(ida, farm, [1])
      expect ida.get("{season}/harvest").int_at("harvest.score") == score

      // The day's map is all that follows its caption.
      drawing = ida.get("{season}/harvest.svg").body
      (_, map) = drawing.cut_text("Left: {unseen} unseen, 0 faint, 0 spotted")
      Text(map else panic("the caption is wrong"))
    })

    expect Set.of(maps).size == 3
  })
}

test "a trainee's name can't break the picture" {
  with_class((ida, _, farm) => {
    name = "<b>\u{fffe}\u{ffff}"
    _ = sign_up(name)
    season = enroll(ida, farm, name)
    end_days(ida, farm, [1, 2, 3])
    expect ida.get("{season}/harvest.svg").body.contains(">&lt;b&gt;\u{fffd}\u{fffd}: ")
  })
}

test "a treatment on a ruined field takes the score below 0, wherever it's shown" {
  ruined_farm = NewFarm {
    name: "Ruined",
    setup: Setup { ..calm_farm.setup, grid: Grid { width: 4, height: 4 }, days: 8 },
    outbreaks: Trouble.all.map(trouble => outbreak(trouble, 0, 0, level: 9, radius: 8)),
  }

  with_class(ruined_farm, (ida, ann, farm) => {
    end_days(ida, farm, [1, 2, 3, 4, 5, 6, 7])
    expect spray(ann, farm, 8, [(0, 0)]).status() == 200
    end_days(ida, farm, [8])

    harvest = ann.get("{farm}/trainees/me/harvest")
    expect harvest.int_at("harvest.crop") == 0 and harvest.int_at("harvest.score") == -5
    expect ida.get("{farm}/standings").int_at("trainees.0.score") == -5
    expect debrief_of(ann, farm).int_at("saved_percent") == -1
    drawing = ann.get("{farm}/trainees/me/harvest.svg").body
    expect drawing.contains(">ann: -5 points, against 0 for doing nothing<")
  })
}
