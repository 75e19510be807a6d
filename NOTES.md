# Notes

## Open questions
SPEC.md is a brief, so these were decided without the owner.
- **What is a day?** A turn that the whole class shares, and that the instructor ends. No clock runs. If each trainee went at their own pace, the first to finish could show the others the replay.
- **Who is an instructor?** Whoever creates a farm, on that farm. Anyone may sign up.
- **How does a trainee join?** The instructor enrolls them by name. With a join code, a trainee could scout from a second account on a second battery.

## Rules that must always hold
1. My flight is refused unless it can get back to the launch point, in that day's wind, with the reserve intact. If it can, it isn't refused for its battery.
2. My readings tell me nothing about squares outside the camera's view, and nothing else shows me the field before the harvest.
3. However often I pass over a square, at whatever heights, it counts once toward my coverage.
4. I get one flight a day. Nobody can take a flight back, or change a day that has ended.
5. Only I can play my season, only I and my instructor can see it, and only the instructor can change the farm.
6. Trouble that I leave alone never shrinks, and trouble that I treat is cleared.
