# Notes

## Open questions
SPEC.md is a short brief, so these were decided here.
- **Who may call?** It names no users, so there's no sign-in. Anyone who can reach the address controls the one station that all callers share.
- **Should a station outlive the server?** It's a rehearsal, so nothing is saved. A restart gives a new station with an empty pit, and new pumps that have never started.
- **Is a manual start that isn't safe refused, or put off?** It's put off. The pump stays in manual, and starts as soon as it may.
- **Is a pump that seems clogged still available?** Yes. The estimate is advice, and it's for the control room to switch that pump off.
- **Is it worse to report the wrong pump, or to miss a clog?** If one pump clogs just as another starts, the gauges can't tell which it was, and the one that started is blamed. Meanwhile the clogged one is shown as clean, with a narrow margin, so an operator could switch off the good pump. With the usual pumps and a clog staged at a random time, 8 of 1,000 rehearsals reported a clean pump, and 840 found the clog within eight hours. The alternative is to doubt every running pump whenever one starts or stops. Then none of those reported a clean pump, but only 532 found the clog, and unequal pumps still had false alarms.
- **Should a brief lull end a spill?** One second with no overflow does. So about one rehearsal in a hundred counts an extra spill, which can be a single liter, as an overflow begins or dies away. The liters are exact either way. The alternative is to end a spill only after, say, a minute with no overflow.

## Rules that must always hold
1. No pump runs dry, even under manual control.
2. No pump starts more often than it's allowed to in any hour, even under manual control. That's any 3,600 seconds in a row, and not just an hour on the clock.
3. When the station starts a pump, it's the available one with the fewest running hours.
4. Inflow equals the water pumped, stored and overflowed, to the liter, and no rain is lost on its way to the pit.
5. A pump that I've switched off doesn't run.
6. A request that's refused changes nothing.

## Other rules
- The pumps' intakes are at 500 mm. Every pump stops below 700 mm, and none starts below 900 mm.
- A pump that's running carries on when it has no starts left, and when the sea is too high for it to move any water.
- The pipe's outlet is at 5,000 mm, so a sea that's lower than that is no further help.
- A pump is available if it's in automatic, is stopped and has a start left. Running hours are counted to the second, including those under manual control, and a tie goes to the lowest number.
- When the level calls for one pump fewer, the automatic one with the most running hours stops, and a tie goes to the lowest number.
- Automatic control starts or stops one pump a second at most. A pump that's on by hand counts as one of those that the level calls for.
- A running pump that's put back in automatic runs on to its stop level. One that's switched off is replaced only once the water is at that stage's start level.
- Levels that are unwise are accepted, so that they can be rehearsed. The interlocks win, even if the pit then overflows.
- A clog is estimated from the level, the inflow, the tide and which pumps run, over a minute at a time. Nothing is learned during a spill or from a run of under ten seconds, and a stopped pump keeps its last estimate, unless the pumps that it ran with go on to show whose loss it was.
- A loss that's within what the gauges can resolve, about 1% for one of the usual pumps, moves no estimate, however long it lasts.
- If flow is lost while several pumps run, they share the estimate with a wide margin, and none is reported until they've run apart, except in the false alarms below.
- A loss that comes near a start can be put down to the pump that started. With the usual pumps and a sea of up to 8 m, a random search found that from 57 seconds before the start to 84 after. Against a sea of 13 to 14 m it's been seen 223 seconds after. Time in which the loss can't be read doesn't count, so it can come any time before, if the sea is too high for the clogged pump or the runs are all under ten seconds.
- A clean pump can also be reported if it stops just as a loss that it shared is cleaned from another. Among unequal pumps that can happen with no start or stop near, as when a weak one is held shut by the pressure until a strong one clogs.
- A false alarm has no time limit. It stands for as long as the two pumps only run together, and clears once they've run apart and the clean one has been read again. Running that one alone for a minute by hand normally clears it.
- If the server is held up for more than a second, simulated time resumes from there and doesn't catch up.
