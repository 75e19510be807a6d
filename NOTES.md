# Notes

## Rules that must always hold
1. My flight is refused unless it can get back to the launch point, in that day's wind, with the reserve intact. If it can, it isn't refused for its battery.
2. My readings tell me nothing about squares outside the camera's view. Nothing else shows me the field before the harvest, and no debrief shows to anyone before then.
3. However often I pass over a square, at whatever heights, it counts once toward my coverage.
4. I get one flight a day, even if I leave and am enrolled again, whichever release saved my flight. The one exception is a flight that an older release had already deleted, with its season.
5. Only I can play my season, only I and my instructor can see it or its debrief, and only the instructor can change the farm. While I'm enrolled, nobody can take a flight back, or change a day that has ended.
6. Trouble that I leave alone never shrinks, and trouble that I treat is cleared.
7. A trial that takes off is a flight that I'd have been allowed that day, and gives just what really flying its path would have.
8. Spotted, too faint and unseen add up to all the trouble in my field that day, for my flight and for each of its three trials.
9. I'm never warned off a mark that would have cleared trouble, and a warning never changes my marks or my score.
10. If I can sign up with a name, my instructor can enroll me by it, and that enrolls nobody else.
11. The picture shows each kind of trouble that was on a square that day.

## Other rules

### Members and classes
- Anyone may sign up, and no member's requests are rationed. A new account is a new member, with a flight of its own.
- An instructor may enroll any member without their consent, including themselves.
- Everyone's field starts from the same outbreaks, and classmates may pool their readings. A trainee who is enrolled late, or again, finds the field as if they had done nothing so far.
- Leaving erases a score, even after the harvest, and takes that trainee's flights out of the class's debrief.
- Deleting an account deletes its seasons, and the farms that it teaches on. A farm keeps the id of a member who flew today until the day ends.
- A stranger gets 404 for a farm, and so does a classmate for another's season.
- The time that a reply takes needn't keep the field secret.

### Playing a day
- A patch's center has to be on the field, and its day within the season. Where patches overlap, the worse level counts.
- A refused flight doesn't use up the day. Battery and treatments that go unused don't carry over.
- The camera takes no pictures while the drone climbs or sinks.
- A tile that the field's edge cuts short averages only the squares that it has.
- A trainee may mark any square, seen or not, with or without a flight. A repeated mark counts once, but watering and spraying the same square are two treatments. Neither protects it from later trouble.
- A warning rests on one reading alone, which isn't combined with others or with earlier days'. An instructor who plays is warned like anyone else.

### Debriefs
- A trial that would be refused keeps the most waypoints, from the first, that would be accepted. It then adds one more, if any would be accepted: the farthest square along the next leg, past its start, of those where the camera takes a picture.
- A trial that's left with no waypoints stays on the ground. Its `path` is empty, it uses and sees nothing, and all the trouble is unseen.
- A debrief counts each square once for each kind of trouble, by that flight's finest reading of it, whatever was marked.
- The best trial has the most spotted, then the fewest false alarms, then the fewest joules, then the lowest height. There's none if no trial spots anything.
- The class's debrief lists every day of the season, even one on which nobody flew.
