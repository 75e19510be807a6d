# Notes

## Open questions
None.

## Rules that must always hold
1. My flight is refused unless it can get back to the launch point, in that day's wind, with the reserve intact. If it can, it isn't refused for its battery.
2. My readings tell me nothing about squares outside the camera's view, and nothing else shows me the field before the harvest.
3. However often I pass over a square, at whatever heights, it counts once toward my coverage.
4. I get one flight a day, even if I leave and am enrolled again, whichever release saved my flight. While I'm enrolled, nobody can take a flight back, or change a day that has ended.
5. Only I can play my season, only I and my instructor can see it, and only the instructor can change the farm.
6. Trouble that I leave alone never shrinks, and trouble that I treat is cleared.
7. A trial that takes off is a flight that I'd have been allowed that day, and gives just what really flying its path would have.
8. Spotted, too faint and unseen add up to all the trouble in my field that day, for my flight and for each of its three trials.
9. No debrief shows before the harvest, or to a classmate.
10. I'm never warned off a mark that would have cleared trouble.
11. A warning never changes my marks or my score.
12. If I can sign up with a name, my instructor can enroll me by it, and that enrolls nobody else.
13. The picture shows each kind of trouble that was on a square that day.

## Other rules
- A day is a turn that the whole class shares, and that the instructor ends. No clock runs.
- Anyone may sign up and create a farm, and is the instructor on that farm. No member's requests are rationed, and a new account is a new member, with a flight of its own.
- The instructor enrolls each trainee by name. There's no join code.
- Classmates may pool their readings. Everyone's field starts from the same outbreaks.
- Leaving erases a score, even after the harvest, and takes that trainee's flights out of the class's debrief.
- The time that a reply takes needn't keep the field secret.
- A refused flight doesn't use up the day. Battery and treatments that go unused don't carry over.
- A trainee may mark any square, seen or not, with or without a flight. A repeated mark counts once.
- A mark is warned of just when one reading from that trainee's flight today rules its trouble out: a 0 for a tile with only one or two squares on the field. A larger tile can round a level of 1 down to 0. Readings aren't combined with each other or with earlier days', and an instructor who plays is warned like anyone else.
- Watering and spraying the same square are two treatments. Neither protects it from later trouble.
- Where patches overlap, the worse level counts. A patch's center has to be on the field.
- A tile that the field's edge cuts short averages only the squares that it has.
- The camera takes no pictures while the drone climbs or sinks.
- A trainee who is enrolled late finds the field as if they had done nothing so far. So does one who is removed and enrolled again, but if they flew that day, they wait for the next.
- A flight that an older release had already deleted, with its season, doesn't use up the day.
- An instructor may enroll themselves. Enrolling needs no consent, but a trainee may leave.
- Deleting an account deletes its seasons, and the farms that it teaches on. A farm keeps the id of a member who flew today until the day ends.
- A stranger gets 404 for a farm, and so does a classmate for another's season.
- Equal scores go by the first letter that differs, so Ezra comes before Émile, and O’Brien before Ólafur. That holds in other scripts too, where Й is an accented И.
- A trial that would be refused turns back early. It keeps the most waypoints, from the first, that would be accepted. It then adds one more, if any would be accepted: the farthest square along the next leg, past its start, of those where the camera takes a picture.
- A trial that's left with no waypoints stays on the ground. Its `path` is empty, it uses and sees nothing, and all the trouble is unseen.
- A debrief counts each square once for each kind of trouble, by that flight's finest reading of it, whatever was marked.
- The best trial has the most spotted, then the fewest false alarms, then the fewest joules, then the lowest height. There's none if no trial spots anything.
- `saved_percent` is rounded down, so -6.2 is -7. It's null if the untended crop is full.
- An outbreak isn't spotted or treated on a day before it breaks out, or by a false alarm or a wasted mark.
- The class's debrief lists every day of the season, even one on which nobody flew.
