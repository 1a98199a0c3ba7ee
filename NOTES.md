# Notes

## Open questions
SPEC.md is a short brief, so these were decided here.
- **Who may call?** It names no users, so there's no sign-in. Anyone who can reach the address controls the one station that all callers share.
- **Should a station outlive the server?** It's a rehearsal, so nothing is saved. A restart gives a new station with an empty pit, and new pumps that have never started.
- **Is a manual start that isn't safe refused, or put off?** It's put off. The pump stays in manual, and starts as soon as it may.
- **Is a pump that seems clogged still available?** Yes. The estimate is advice, and it's for the control room to switch that pump off.

## Rules that must always hold
1. No pump runs dry, even under manual control.
2. No pump starts more often than it's allowed to in any hour, even under manual control. That's any 3,600 seconds in a row, and not just an hour on the clock.
3. When the station starts a pump, it's the available one with the fewest running hours.
4. Inflow equals the water pumped, stored and overflowed, to the liter.
5. A pump that I've switched off doesn't run.
6. A request that's refused changes nothing.

## Other rules
- The pumps' intakes are at 500 mm. Every pump stops below 700 mm, and none starts below 900 mm.
- A pump that's running carries on when it has no starts left, and when the sea is too high for it to move any water.
- The pipe's outlet is at 5,000 mm, so a sea that's lower than that is no further help.
- A pump is available if it's in automatic, is stopped and has a start left. Running hours are counted to the second, including those under manual control, and a tie goes to the lowest number.
- When the level calls for one pump fewer, the automatic one with the most running hours stops, and a tie goes to the lowest number.
- Automatic control starts or stops one pump a second at most. A pump that's on by hand counts as one of those that the level calls for.
- A running pump that's put back in automatic runs on to its stop level. One that's switched off is replaced only once the water is at that stage's start level.
- Levels that are unwise are accepted, so that they can be rehearsed. The interlocks win, even if the pit then overflows.
- A clog is estimated from the level, the inflow, the tide and which pumps run, over a minute at a time. Nothing is learned during a spill or from a run of under ten seconds, and a stopped pump keeps its last estimate.
- If flow is lost while several pumps run, they share the estimate with a wide margin, and none is reported until they've run apart. But a loss that comes just as a pump starts is put down to that pump, until it has run without the real culprit.
- If the server is held up for more than a second, simulated time resumes from there and doesn't catch up.
