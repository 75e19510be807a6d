# Reviews

## 2027-01-07, of f941559

Two small bugs. No wrong battery figure, reading, warning, score or debrief was found, nor a panic or
a way to see another's season.

### Bugs

**1. A trainee can fly twice on the day that the server is upgraded.** It takes a flight saved by a
build from before 89ff2ef, on a day that's still open, so it can't happen on newer data.
- Input: on a build of 6947b65, ida creates a farm of 8 × 8 with launch (0, 0) and 2 days, and enrolls
  ann, who flies to (6, 0) low on day 1. Start today's build on that data. ann sends
  `DELETE /farms/:farm/trainees/me`, ida enrolls her again, and ann flies to (0, 6) low on day 1.
- Right answer: 409 `already_flown`, as she gets before leaving. Rule 4 in NOTES.md gives one flight a
  day, "even if I leave and am enrolled again".
- What it did: 201, for a second flight.

**2. On equal scores, names that begin with Ł, Đ or Ø are listed after Z.**
- Input: enroll Zoe, Łukasz, Lars, Mia, Đặng, Dan, Øystein and Émile on a farm of one day, end the
  day, and get `/standings` or the class's `/debrief`.
- Right answer: Dan, Đặng, Émile, Lars, Łukasz, Mia, Øystein, Zoe. NOTES.md says "An accented letter
  comes just after its plain one". Danish does put Ø after Z, but Polish and Vietnamese put Ł and Đ
  just after L and D.
- What it did: Dan, Émile, Lars, Mia, Zoe, Øystein, Đặng, Łukasz. The scores were right.

### For the owner to decide
NOTES.md allows each of these, and each was tried. Only the first is still an open question there.
- **Many wasted marks get no warning,** and `"warnings": []` looks the same as for good marks. There
  was none before the day's flight, for a mark one square off after a high pass, or for yesterday's
  mark sent again before flying. The ticket names the last two mistakes. Warning of them all would
  let a trainee map the field without flying.
- **Results can be erased for good.** A trainee who leaves after the harvest drops out of the
  standings, and can't be enrolled again. An instructor who deletes their account takes every
  trainee's season on their farms with it.
- **A new account gets a new flight.** ann flew, deleted her account, signed up as ann again, was
  enrolled again, and flew again that day. The instructor's reply doesn't say that she has flown.
- **One member can keep the server busy.** Of 40 requests at once for the largest class's debrief, 13
  failed with 504 or 429, and the run took 30 s. Anyone may sign up and build such a class.
- **Strangers can bury a trainee's farm.** Two accounts put 100 farms in ann's enrollments, unasked.
- **A report's timing hints at how many patches have broken out.** On the largest field it took 0.9 ms
  with one patch out of view, and 1.25 ms with 50, as medians of 300 requests on the same machine.

### What was tried, on the built server
- 400 drawn seasons with 1,633 flights, against a separate model in Python, with 8 kills among them.
  Quotes, refusals, readings, maps, coverage, warnings, harvests, replays, trials and outbreaks' days
  all agreed. They had edge tiles, the strongest winds, tiny batteries and fields of up to 64 × 64.
- Ten routes that read a farm or a season, as nobody, a stranger, a classmate, the trainee and the
  instructor, before and after the harvest.
- 20 flights at once, 20 ends of one day at once, repeats with an idempotency key, and leaving and
  coming back across a kill. Odd names, numbers, days and cursors, and misspelled fields.
- The largest season with 100 trainees, with four kinds of path. The class's debrief took 2 s at most.
  The whole class asking at once for harvests, pictures and debriefs was served in 6 s.
- Deleting the account of an instructor with 50 full classes of 30 days. The farms were gone in 2 s.
- A second server on the same data, data reached through a link, a journal cut short, and README.md's
  example.
- The pictures were parsed as XML, but not looked at.

## 2027-01-07, of 6acb444

A second review of the same code, which looked where the first didn't. It found one more bug. The two
above are still open.

### Bugs

**1. Someone who signs up with their email address can never be enrolled, so they can't play.**
- Input: `POST /join` with `{"name": "ann@example.com", "password": "a long password"}`, which gets 200
  and a token. ida creates a farm, and sends `POST /farms/:farm/trainees` with
  `{"name": "ann@example.com"}`.
- Right answer: 201, with ann enrolled. README.md says that the route "Enrolls the member with this
  `name`", and neither it nor NOTES.md rules out such a name. If the name isn't allowed, it's `/join`
  that should refuse it.
- What it did: 400 `unknown_name`, "Nobody has signed up with that name." That's false: ann can log in
  and create farms, and a second `/join` with the name gets 409. It's the same after a restart, by her
  id, and on a farm of her own. No route renames her or confirms an address, so she needs a new account.
- `J@ne`, `ann@farm`, `ann@` and `Ann @ North` fail in the same way. `@ann` and `ann.example.com` work.

### For the owner to decide
- **The picture can hide a patch that a trainee missed.** A square with both kinds of trouble is drawn
  as the worse one alone, and as weeds on a tie. On a farm of 8 × 8 with weeds at (3, 3), radius 2,
  level 9, adding dry ground at (3, 3), radius 1, level 9, left the day's map exactly the same. The
  caption and the JSON replay do count both.

### What was tried, on the built server
- 50 odd names, through signing up and enrolling: email addresses, lookalikes, invisible characters,
  other scripts and the longest. Those that got in were also ranked, and had their pictures parsed.
- The pictures of 150 drawn seasons, shape by shape against the replay and the flights' reports. Each
  square's color and shading, each track, mark and caption, and the crop agreed. They still haven't been
  looked at, since there's no browser here.
- 30 kills while 16 trainees flew and marked at once, over 39,000 writes and rewrites of the journal.
  Nothing that had been accepted was lost, and nobody flew twice.
- Files that can't grow, a data folder removed or its files replaced while in use, and a flipped bit.
  The server refused the write, or refused to start, and said so.
- 120 deletions of an account, each racing its enrollment and a new farm of its own, with 30 kills. No
  trainee or farm was left behind.
- 20,000 enrollments of one trainee, paged while farms were deleted, and then that account deleted.
  Another member's cursor showed nothing.
- The largest class's debrief while 30 trainees marked, while one left, and while the farm was deleted.
  It stayed the same and took under 2 s, and the marks weren't held up.
- Another member's idempotency key, a repeat after being removed, the order of marks across a restart,
  a negative score, repeated JSON fields, other content types, HEAD and odd paths.
