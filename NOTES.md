# Notes

## Rules that must always hold
1. No pump runs dry, even under manual control.
2. No pump starts more often than it's allowed to in any hour, even under manual control. That's any 3,600 seconds in a row, and not just an hour on the clock.
3. When the station starts a pump, it's the available one with the fewest running hours.
4. Inflow equals the water pumped, stored and overflowed, to the liter, and no rain is lost on its way to the pit.
5. A pump that I've switched off doesn't run.
6. A request that's refused changes nothing.
7. No pump runs while it's tripped or has no supply, and no more run than the generator carries, even under manual control.
8. Neither a power cut nor a trip is taken for a clog.
9. A pit of N m² never stores more than 5,000 × N liters, and overflows only when it holds exactly that.
10. When the running pumps are all rightly shown as clean, and one clogs at any pace, none of the others is reported while the same pumps go on moving water. A pump that has just started has to have been read first (see the false alarms below).
11. No alarm is cleared except by a reading of that pump running alone, and never if the pump had lost 25% or more all through that reading.

## Other rules

### Water and time
- At least a 600th of the rain that's on the streets reaches the pit each second.
- The pit starts empty, and each millimeter of depth holds a liter for each square meter of its floor. The level is rounded down.
- The pipe's outlet is at 5,000 mm, so a sea that's lower than that is no further help.
- One second with no overflow ends a spill, so a spill can be a single liter. Control rooms group spills by their own regulator's rule.
- If the server is held up for more than a second, simulated time resumes from there and doesn't catch up.

### Starting and stopping
- The pumps' intakes are at 500 mm. Every pump stops below 700 mm, and none starts below 900 mm.
- A pump is available if it's in automatic, is stopped, isn't tripped and has a start left, even if it's reported as clogged. Running hours are counted to the second, including those under manual control, and a tie goes to the lowest number.
- When the level calls for one pump fewer, the automatic one with the most running hours stops, leaving out any that's tripping. A tie goes to the lowest number.
- Automatic control starts or stops one pump a second at most. A pump that's on by hand counts as one of those that the level calls for, unless it's waiting for power, a reset, a start or 900 mm of water.
- A pump that's running carries on when it has no starts left, and when the sea is too high for it to move any water.
- A manual start that isn't safe is put off, and not refused. The pump stays in manual, and starts as soon as it may.
- A running pump that's put back in automatic runs on to its stop level. One that's switched off or trips is replaced only once the water is at that stage's start level.
- Levels that are unwise are accepted, so that they can be rehearsed. The interlocks win, even if the pit then overflows.

### Small pits
- Pumps run only if a second of their combined flow would leave the intakes covered, with nothing flowing in. This holds a pump back only in a pit of under 25 m², and below 3,000 mm.
- If the pumps that are called to run would draw too much, each in turn runs if it safely can beside those before it. Those that are running go first, and then those that would start, each by lowest number.
- A running pump that's held back gives a cut-out, and one that would have started waits, and uses no start. A pump that's held back keeps its turn, its stage and its place on the generator, so no other starts in its stead, even one that safely could.
- A stopped pump shows hold 1 if it couldn't safely join those that are running. That goes by the real flow, so a clogged pump needs less water.

### Power cuts and trips
- The server starts on mains. When they fail, every pump stops in that second, and keeps its mode.
- The generator takes over after its delay, unless the mains are back by then. When they return, running pumps carry on, and the generator's limits no longer apply.
- A new POWER_CUT replaces the last, waiting or under way, and the supply then follows the new one alone. So the mains are on until it begins, its generator waits its own delay, and a length of 0 cancels a cut.
- On the generator, a pump may start only if fewer than it carries ran in the second before, and at least 10 seconds after any pump last started, even on the mains. Pumps that are on by hand and able to start go first, lowest number first, and then automatic ones, as the levels call for them. No running pump is stopped to make room.
- A pump trips whether it's running or not. It stops in that second, and stays tripped until it's reset, whatever happens to its mode or the power.
- A pump has one waiting trip at most, and a new TRIP replaces it. A TRIP for a pump that's already tripped waits like any other, and does nothing if the pump is still tripped when its time comes.
- RESET clears a trip at once, and the pump then follows its mode. It doesn't cancel a waiting trip, and on a pump that isn't tripped it does nothing.
- A pump that a cut or a trip stops gives a stop event, or a cut-out if the water is under 700 mm in that same second. Its restart uses one of its starts, and nothing gives any back.
- No reply or event shows a trip or a change of supply until its first second has passed. So a hold goes by the supply of the latest second.

### Clogs
- A clog is estimated from the level, the inflow, the tide and which pumps run. A reading covers up to a minute in which the same pumps ran, and a run of under ten seconds isn't read.
- A stopped pump keeps its last estimate, unless the pumps that it ran with go on to show whose loss it was.
- Nothing is read during a spill, so it changes no estimate or alarm, but a pump that runs in one shows a margin of 100 until it's next read. The seconds just before a spill are read as it begins, and can raise or clear an alarm.
- A loss that's within what the gauges can resolve moves no estimate, however long it lasts. That's about 1% for one of the usual pumps in the usual pit. In a wider pit the level moves less, so it's about 3% at 1,000 m², and the margins are wider.
- If flow is lost while the same pumps run together, however slowly and in whatever pit, they share the estimate, and each one's margin admits that it may be the whole cause. Until they've run apart, one is reported only if the others couldn't account for the loss, even if they were blocked. That also goes for a loss that their first reading together missed, or that the gauges can't resolve, so even clean pumps have wider margins together than alone.
- For rule 11, a pump isn't alone if another is running, even one that's blocked or held shut, and a run in which a clean pump would have moved no water doesn't count. A reading alone clears the alarm exactly when it leaves the estimate under 10% and the margin at most 15, before rounding. Until then even a false alarm stands, whatever the estimate shows.
- When a reported pump is read alone, its margin reaches at least the worst clog that this one reading allows, so a short or weak run can widen it. Once its estimate is near 10%, that follows even readings that differ by less than the gauges can resolve.

Missing a clog is worse than a rare wrong alarm, so these false alarms are accepted:
- A loss that comes near a start can be put down to the pump that started, while the clogged one is shown as clean. That's from about a minute before the start until the first reading after it, which takes a minute at most. Time in which the loss can't be read doesn't count, so it can come any time before, if the sea is too high for the clogged pump or the runs are all under ten seconds.
- A clean pump can also be reported if it stops just as a loss that it shared is cleaned from another, or if it was held shut by the pressure, and opens at a stop just as another clogs.
