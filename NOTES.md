# Notes

## Open questions
SPEC.md is a brief, so these were decided without the owner.
- **What is a day?** A turn that the whole class shares, and that the instructor ends. No clock runs. If each trainee went at their own pace, the first to finish could show the others the replay.
- **Who is an instructor?** Whoever creates a farm, on that farm. Anyone may sign up.
- **How does a trainee join?** The instructor enrolls them by name. With a join code, a trainee could scout from a second account on a second battery.
- **Should classmates be kept from pooling readings?** They aren't. Everyone's field starts from the same outbreaks, so that scores can be compared.
- **Should sign-up stay open to anyone?** It is, and no member's requests are rationed. So one account that keeps asking for a full class's standings can make another instructor's take 20 seconds or fail, and strangers can bury a trainee's real farm under enrollments. A trainee who deletes their account, signs up again and is enrolled again also gets a fresh flight. A limit for each member would be dodged by signing up again, so the alternative is accounts by invitation.
- **Should leaving erase a score?** It does, even after the harvest, so a trainee can take a poor one out of the standings. The alternative is that only the instructor removes a finished season.
- **Does the time that a reply takes have to keep the field secret?** It doesn't. Each patch that has broken out adds about 12 µs to a report on the largest field, so a trainee near the server who asks for one many times can estimate how many there are. The alternative is to store each report, at tens of KB a flight.

## Rules that must always hold
1. My flight is refused unless it can get back to the launch point, in that day's wind, with the reserve intact. If it can, it isn't refused for its battery.
2. My readings tell me nothing about squares outside the camera's view, and nothing else shows me the field before the harvest.
3. However often I pass over a square, at whatever heights, it counts once toward my coverage.
4. I get one flight a day, even if I leave and am enrolled again. While I'm enrolled, nobody can take a flight back, or change a day that has ended.
5. Only I can play my season, only I and my instructor can see it, and only the instructor can change the farm.
6. Trouble that I leave alone never shrinks, and trouble that I treat is cleared.

## Other rules
- A refused flight doesn't use up the day. Battery and treatments that go unused don't carry over.
- A trainee may mark any square, seen or not, with or without a flight. The reply doesn't say whether a mark hit, and a repeated mark counts once.
- Watering and spraying the same square are two treatments. Neither protects it from later trouble.
- Where patches overlap, the worse level counts. A patch's center has to be on the field.
- A tile that the field's edge cuts short averages only the squares that it has.
- The camera takes no pictures while the drone climbs or sinks.
- A trainee who is enrolled late finds the field as if they had done nothing so far. So does one who is removed and enrolled again, but if they flew that day, they wait for the next.
- An instructor may enroll themselves. Enrolling needs no consent, but a trainee may leave.
- Deleting an account deletes its seasons, and the farms that it teaches on. A farm keeps the id of a member who flew today until the day ends.
- A stranger gets 404 for a farm, and so does a classmate for another's season.
- Equal scores are listed by name, ignoring capitals. An accented letter comes just after its plain one.
