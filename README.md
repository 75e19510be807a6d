# Scout the Field

Scout the Field is an HTTP service that teaches crop drone trainees when a quick high pass beats a slow
low one. It's a game that lasts a season. An instructor seeds a farm with dry patches and weeds. Each
day a trainee flies one path on a limited battery, studies the readings, and marks squares for
treatment, while the trouble keeps growing. At the end they see their harvest beside a replay of what
they missed, and a debrief of what each other height would have found.

## Run it

Build the server and start it:

    stet build
    tmp/main

It reads these settings from the environment:

| Setting | What it says | Default |
|-|-|-|
| `HOST` | The address to listen on | 127.0.0.1 |
| `PORT` | The port to listen on | 8080 |
| `DATA` | The folder for its data | data |
| `HOSTS` | The names that it's reached by, such as farm.example.com. Any other name with a dot then gets 421, though an IP address doesn't | Any name |

## Play a season

Run these in another terminal, in the project's folder, while the server's data is still empty. Ida is
the instructor. She hides five squares of weeds around (10, 2), and enrolls Ann.

```sh
url=http://127.0.0.1:8080
field() { sed -E "s/.*\"$1\":\"([^\"]*)\".*/\1/"; }
join() { curl -s $url/join --json "{\"name\": \"$1\", \"password\": \"a long password\"}" | field token; }
ida="Authorization: Bearer $(join ida)"
ann="Authorization: Bearer $(join ann)"

farm=$url/farms/$(curl -s $url/farms -H "$ida" --json '{
  "name": "North field",
  "setup": {"grid": {"width": 16, "height": 6}, "launch": {"x": 0, "y": 0}, "days": 5},
  "outbreaks": [{"patch": {"trouble": "weeds", "x": 10, "y": 2, "radius": 1, "level": 2}}]}' | field id)
curl -s $farm/trainees -H "$ida" --json '{"name": "ann"}' > /dev/null
```

On the first day, Ann flies high to the middle of the field. `show` picks three things out of her
report: the battery that she used, the squares that she saw, and her map of the weeds.

```sh
show() { grep -oE '"(joules_used|squares_seen)":[0-9]+|"weeds":\[[^]]*' | tr ',[' '\n\n' | tr -d '"'; }
curl -s $farm/days/1/flight -H "$ann" --json '{"path": [{"x": 8, "y": 4, "height": "high"}]}' | show
```
```text
joules_used:2530
squares_seen:96
weeds:
........1111....
........1111....
........1111....
........1111....
................
................
```

One cheap pass shows her the whole field, but only in blocks. The weeds are somewhere in those 16
squares, and spraying them all would waste 11 treatments. So the next day she flies low over the block.

```sh
curl -s $farm/days/1/end -H "$ida" -X POST > /dev/null
curl -s $farm/days/2/flight -H "$ann" --json '{"path": [{"x": 10, "y": 2, "height": "low"}]}' | show
```
```text
joules_used:4394
squares_seen:36
weeds:
.........???????
..........3.????
??.......333????
???????...3.????
????????????????
????????????????
```

That takes more battery, and leaves most of the field out of view (`?`). But it shows the five squares
exactly, and that they've grown to level 3. She sprays them, and Ida ends the season.

```sh
curl -s $farm/days/2/marks -H "$ann" -X PUT --json '{"marks": [
  {"trouble": "weeds", "x": 10, "y": 1}, {"trouble": "weeds", "x": 9, "y": 2},
  {"trouble": "weeds", "x": 10, "y": 2}, {"trouble": "weeds", "x": 11, "y": 2},
  {"trouble": "weeds", "x": 10, "y": 3}]}' > /dev/null
for day in 2 3 4 5; do curl -s $farm/days/$day/end -H "$ida" -X POST > /dev/null; done

curl -s $farm/trainees/me/harvest -H "$ann" | grep -oE '"(score|untended_crop|full_crop)":[0-9]+'
curl -s $farm/trainees/me/debrief -H "$ann" | grep -oE '"(saved_percent|best)":[^,}]+'
curl -s $farm/trainees/me/harvest.svg -H "$ann" > tmp/harvest.svg
```
```text
"score":9565
"untended_crop":9452
"full_crop":9600
"saved_percent":76
"best":"high"
"best":"low"
```

Ann won back most of the crop that doing nothing would have lost. Her debrief tries each of her two
flights at every height, and names the best for each: high to find the trouble, and then low to pin it
down. Open tmp/harvest.svg to see the replay.

## The game

**The field** has squares of 10 m, with x counted from the west and y from the north, both from 0.
Each square has a level from 0 to 9 for dry ground, and another for weeds. Each trainee has their
own copy of the field.

**A day** is a turn that the whole class shares. It lasts until the instructor ends it, and goes in
this order.
1. That day's patches break out.
2. Each trainee may fly once, and may change their marks as often as they like.
3. Each mark clears its kind of trouble from its square, and costs 5 points whether or not it hits.
4. Each square loses a point of crop for each level that's left on it. It starts with 100.
5. Trouble grows by a level. Weeds that were at 3 or more, and dry ground at 4 or more, spread to the
   four squares beside them.

The score is the crop that's left, less the cost of the treatments.

**A flight** starts at the launch point. For each waypoint, the drone goes to that height and then
flies straight there. It comes home at the last height, with the camera still on. It uses 100 joules
a second on each leg and 20 for each meter climbed, and is refused if it would land with less than
the reserve.

| Height | Meters | Airspeed | Share of the wind | One reading | In view at once |
|-|-|-|-|-|-|
| `low` | 10 | 5 m/s | 20% | 1 square | 3 × 3 squares |
| `medium` | 25 | 8 m/s | 50% | 2 × 2 squares | 6 × 6 squares |
| `high` | 50 | 12 m/s | 100% | 4 × 4 squares | 12 × 12 squares |

**A reading** is a tile's average level, to the nearest whole one, so a small young patch doesn't
show from high up. Tiles are fixed to the field, and the camera sees the one beneath it and the eight
around that. In a map, a digit is a level, `.` is 0 and `?` is out of view.

**A warning** says that a mark will be wasted. The reply to a trainee's marks has `warnings` beside
`marks`, in the same form and order, and each request is judged afresh:

    {"marks": [{"trouble": "weeds", "x": 4, "y": 1}, {"trouble": "weeds", "x": 3, "y": 1}],
     "warnings": [{"trouble": "weeds", "x": 4, "y": 1}]}

It's only advice, so the mark is still saved, counts toward the limit and costs its 5 points.
Warnings come from the readings of that trainee's flight today, so that marking can't be used to
scout. A mark is warned of if its square read 0 for that trouble from `low`. A 0 from higher up can
hide faint trouble, so it counts only where the field's edge cuts the tile to one or two squares.
**A mark with no warning may still be wasted.** Fly first, and then send your marks, or send them again.

**The replay** has each day's true levels, and what became of each square: `T` treated, `w` a wasted
treatment, `S` spotted but left, `F` in view but too faint to show, or `U` unseen that day.
The picture has dry ground in amber and weeds in purple, each as strong as its level. A square with
both is split, with the dry ground above and the weeds below.

**A trainee's debrief** has three parts.
- `saved_percent` is 100 × (score − untended crop) ÷ (full crop − untended crop), rounded down, so
  -6.2 is -7. It's null if the untended crop is full.
- `flights` has each `day` that was flown. `flown` is the real flight, and `low`, `medium` and `high`
  are trials: the same waypoints, all at that height, in that day's wind, over the trainee's field as
  it really was that day. A trial turns back early if it has to, and affects no later day. `best`
  names the trial that spotted most. It judges finding trouble, and not the score.
- `outbreaks` has each one's `day` and `patch`, in the order seeded. `spotted_on` is the first day on
  which the real flight, and each trial, spotted that kind of trouble there. `treated_on` is the first
  on which a mark cleared it from a square. Days before the outbreak don't count. Only the squares
  within its radius count, whatever brought the trouble there, so finding trouble that has spread
  beyond them doesn't, and finding a neighboring patch's on them does.

Each flight and trial has its `path`, `joules_used`, `squares_seen` and four counts:

| Count | The trouble | Its reading |
|-|-|-|
| `spotted` | is there | is above 0 |
| `too_faint` | is there | is 0 |
| `unseen` | is there | wasn't taken |
| `false_alarms` | isn't there | is above 0 |

**The class's debrief** lists the `trainees` in the standings' order, with their `id`, `name`, `score`
and `saved_percent`, and the `days`, with their `day` and `wind`. Each also has `best`, which counts
how many of its flights had `low`, `medium` or `high` as their best. NOTES.md has the finer rules.

**Equal scores** are listed by name, going by the first letter that differs and ignoring capitals. An
accented letter comes just after its plain one, so Ezra comes before Émile, and O’Brien before Ólafur.
That holds in other scripts too, where Й is an accented И. Đ, Ħ, Ł, Ø and Ŧ count as accented forms of
D, H, L, O and T. Other letters that Unicode doesn't split into a letter and an accent don't count as
accented, so Æ and Þ come after Z.

## Routes

`POST /join` and `POST /login` take a name and a password, and return the bearer token that the rest
need, apart from `GET /healthz`. `POST /logout` and `DELETE /me` undo them. `:trainee` is a trainee's
id, or `me`. An error is `{"error": code, "message": words}`.

Any name that `/join` accepts can be enrolled, ignoring capitals. A name may be an email address, but
**an address isn't checked,** so a stranger could have taken it. An instructor should ask each trainee
what name they signed up with.

| Route | Who | What it does |
|-|-|-|
| `POST /farms` | any member | Creates a farm, with the caller as its instructor |
| `GET /farms` | any member | Lists the farms that they teach on |
| `GET /enrollments` | any member | Lists those that they train on. Pass `next` as `?from=` for more |
| `GET /farms/:farm` | the class | Shows the setup, the day and its wind |
| `DELETE /farms/:farm` | instructor | Deletes it, with every season on it |
| `GET /farms/:farm/outbreaks` | instructor, or the class at harvest | Shows what was seeded |
| `POST /farms/:farm/trainees` | instructor | Enrolls the member with this `name` |
| `GET /farms/:farm/trainees` | instructor | Shows who has flown, and their coverage |
| `POST /farms/:farm/days/:day/quote` | the class | Prices a `path` for any day, without flying it |
| `POST /farms/:farm/days/:day/flight` | trainee | Flies today's `path`, of 1 to 100 waypoints |
| `PUT /farms/:farm/days/:day/marks` | trainee | Replaces today's `marks`, and returns them with their `warnings` |
| `POST /farms/:farm/days/:day/end` | instructor | Ends today |
| `GET /farms/:farm/trainees/:trainee` | they or the instructor | Shows their marks and season coverage |
| `DELETE /farms/:farm/trainees/:trainee` | the same | Removes them, with their season |
| `GET /farms/:farm/trainees/:trainee/flights/:day` | the same | Shows a flight's report again |
| `GET /farms/:farm/trainees/:trainee/harvest` | the same, at harvest | Shows the harvest and the replay. `harvest.svg` draws them |
| `GET /farms/:farm/trainees/:trainee/debrief` | the same, at harvest | Tries each flight at each height |
| `GET /farms/:farm/standings` | instructor, at harvest | Ranks the class |
| `GET /farms/:farm/debrief` | instructor, at harvest | Counts the best heights, by trainee and by day |
| `GET /healthz` | anyone, with no token | Answers `ok` while the server is up |

A farm has a `name` of 1 to 80 characters, and 1 to 50 `outbreaks`. Each of those has a `patch` with a
`radius` of up to 8 squares, and a `day`, which is 1 if it's left out. The farm's `setup` has these:

| Field | Range | Default |
|-|-|-|
| `grid` | `width` and `height` from 4 to 64 | |
| `launch` | `x` and `y` on the field | |
| `days` | 1 to 30 | 14 |
| `winds` | One for each day, repeating. Each blows toward the `east` and `south` at -7 to 7 m/s | A breezy week |
| `battery` | `joules` up to 100,000, and a smaller `reserve` | 15,000 and 3,000 |
| `treatments_per_day` | 1 to 200 | 16 |

## What's proved

`stet prove` proves the following. The proofs trust the server library's store and sign-in, and cover
the calls that return. They say nothing about a panic, or about how long a reply takes. The next
section says where each one stops.

These hold of every route:
- No route can save a flight that doesn't get home with the reserve, in that day's wind.
- No route can save a member's second flight of the day on a farm, even if they left or were removed in
  between, whichever release saved the first.
- No route can change a saved flight, or the marks of a day that has ended, except by deleting the
  whole season when its trainee or its farm is removed.
- Only a farm's instructor can change it or enroll anyone, and only a trainee can play their season.

These hold of the functions that the routes call:
- **The battery.** A path on the field is accepted just when the round trip leaves the reserve. The
  trip visits each waypoint, and comes home at the last height. Each leg is charged for its climb,
  and then the fewest whole joules that get the drone there in that day's wind.
- **The view.** Every picture is taken at a leg's height, within half a square of its line. There's
  one at each end of each leg, and one for every square of the way between.
- **Readings.** A report gives the battery use, coverage and readings of that day's saved flight, over
  that trainee's field on that day. That day's levels outside the camera's view can't change it, and
  nothing in the field can get it refused.
- **Coverage,** of a flight or a season, is the number of the field's squares that at least one
  picture saw, so passing over seen ground again adds nothing.
- **The field.** Patches break out, marks are treated, and trouble grows and spreads, in that order.
  Trouble that's left alone gains at least a level a day, up to 9. A treatment clears what was marked
  and nothing else, and the square is at level 1 at most the next morning, unless a patch breaks out
  there.
- **Warnings.** A warning is always one of the marks sent, and one that would be wasted. Every wasted
  mark on a square that the day's flight saw from `low` is warned of. Warnings tell a trainee nothing
  about the field that their readings haven't.
- **Who sees what.** Looking up a season gives the named trainee's, to them and their instructor and
  to nobody else. A farm's outbreaks go to its instructor, and to a trainee only at harvest. The one
  other way to the outbreaks returns a flight's readings.
- **Who gets a debrief.** Only a trainee and their instructor can ask for that trainee's, and they
  get one just when the last day has ended. The class's is refused before then, and to anyone but the
  instructor.
- **Trials.** In a trainee's debrief, a trial that takes off would have been accepted that day, and
  has the figures that really flying its path would have given. For the flight and each trial,
  spotted, too faint and unseen add up to all the trouble in the field that day.
- **A trial's path** is all at one height, and keeps the most waypoints, from the first, that would be
  accepted.
- **The percent saved** is rounded down, and is null just when the untended crop is full.

The limits of 50 farms for an instructor and 100 trainees on a farm aren't proved. They're checked on
every write.

## What's only tested

`stet test --scripts` runs the tests. The proofs above leave these things to them:
- **The routes.** It's only tested that a route accepts a valid request and saves just what was sent,
  that it passes the proved functions the right caller, season and day, and that it sends what they
  return.
- **The figures.** The proofs take the table of heights, and the levels at which trouble spreads, as
  the code gives them.
- **Readings.** It's only tested that each tile in view has a reading, and that the readings' values
  and the maps made from them are right.
- **Warnings.** It's only tested that they come in the marks' order, that tiles cut short by the edge
  give them too, and that they change no mark or score.
- **Debriefs.** It's only tested that a debrief is made from the right trainee's season, and whether a
  square counts as spotted, too faint or unseen.
- **A trial's path.** It's only tested where a trial turns back after the waypoints that it keeps, and
  that the debrief's trials fly these paths.
- **The percent saved.** The score and the crops that it's worked out from are only tested.

These have no proof at all:
- **The harvest, the replay, the standings and the rest of the debriefs.** That includes listing each
  flight with each trial under its own height, `best`, the outbreaks' days and the class's counts.
  Whole drawn seasons are compared with a plain version of the game in src/model.tests, both directly
  and through the routes. A second trainee also really flies a drawn season's trials.
- **Secrets.** To test that no other reply or refusal gives away a hidden patch, or a classmate's
  flights and marks, the same play is run with and without the secret, and the replies are compared.
- **Names.** Drawn names test that any name that sign-up accepts enrolls that member, and nobody else.
- **The picture.** Each square's colors are read back from drawn seasons' maps, and compared with the
  plain version's levels.
- **Lists and accounts.** The tests page through the lists, log out and delete accounts.
- **Races and crashes.** The tests race requests, and see what survives a crash or a failing disk.
  test/run.stet plays the largest season with a full class on the built server.
- **Speed.** The largest class has to be debriefed within 10 seconds, and takes about 3.5. That needs
  an optimized build, so run slow/full_class.sh to check it.
