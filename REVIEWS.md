# Reviews

## 2027-01-07, of f941559

Two small bugs. No wrong battery figure, reading, warning, score or debrief was found, nor a panic or
a way to see another's season.

### Bugs

**1. A trainee can fly twice on the day that the server is upgraded.** It takes a flight saved by a
build from before 89ff2ef, on a day that's still open, so it can't happen on newer data.
- Input: on a build of 6947b65, ida creates a farm of 8 × 8 with launch (0, 0) and 2 days, and enrolls
  ann, who flies to (6, 0) low on day 1. Start today's build on that data. ann sends
  `DELETE /farms/:farm/trainees/me`, ida enrolls her again, and ann flies to (0, 6) low on day 1.
- Right answer: 409 `already_flown`, as she gets before leaving. Rule 4 in NOTES.md gives one flight a
  day, "even if I leave and am enrolled again".
- What it did: 201, for a second flight.

**2. On equal scores, names that begin with Ł, Đ or Ø are listed after Z.**
- Input: enroll Zoe, Łukasz, Lars, Mia, Đặng, Dan, Øystein and Émile on a farm of one day, end the
  day, and get `/standings` or the class's `/debrief`.
- Right answer: Dan, Đặng, Émile, Lars, Łukasz, Mia, Øystein, Zoe. NOTES.md says "An accented letter
  comes just after its plain one". Danish does put Ø after Z, but Polish and Vietnamese put Ł and Đ
  just after L and D.
- What it did: Dan, Émile, Lars, Mia, Zoe, Øystein, Đặng, Łukasz. The scores were right.

### For the owner to decide
NOTES.md allows each of these, and each was tried. Only the first is still an open question there.
- **Many wasted marks get no warning,** and `"warnings": []` looks the same as for good marks. There
  was none before the day's flight, for a mark one square off after a high pass, or for yesterday's
  mark sent again before flying. The ticket names the last two mistakes. Warning of them all would
  let a trainee map the field without flying.
- **Results can be erased for good.** A trainee who leaves after the harvest drops out of the
  standings, and can't be enrolled again. An instructor who deletes their account takes every
  trainee's season on their farms with it.
- **A new account gets a new flight.** ann flew, deleted her account, signed up as ann again, was
  enrolled again, and flew again that day. The instructor's reply doesn't say that she has flown.
- **One member can keep the server busy.** Of 40 requests at once for the largest class's debrief, 13
  failed with 504 or 429, and the run took 30 s. Anyone may sign up and build such a class.
- **Strangers can bury a trainee's farm.** Two accounts put 100 farms in ann's enrollments, unasked.
- **A report's timing hints at how many patches have broken out.** On the largest field it took 0.9 ms
  with one patch out of view, and 1.25 ms with 50, as medians of 300 requests on the same machine.

### What was tried, on the built server
- 400 drawn seasons with 1,633 flights, against a separate model in Python, with 8 kills among them.
  Quotes, refusals, readings, maps, coverage, warnings, harvests, replays, trials and outbreaks' days
  all agreed. They had edge tiles, the strongest winds, tiny batteries and fields of up to 64 × 64.
- Ten routes that read a farm or a season, as nobody, a stranger, a classmate, the trainee and the
  instructor, before and after the harvest.
- 20 flights at once, 20 ends of one day at once, repeats with an idempotency key, and leaving and
  coming back across a kill. Odd names, numbers, days and cursors, and misspelled fields.
- The largest season with 100 trainees, with four kinds of path. The class's debrief took 2 s at most.
  The whole class asking at once for harvests, pictures and debriefs was served in 6 s.
- Deleting the account of an instructor with 50 full classes of 30 days. The farms were gone in 2 s.
- A second server on the same data, data reached through a link, a journal cut short, and README.md's
  example.
- The pictures were parsed as XML, but not looked at.
