# Reviews
The bugs in both reviews below have since been fixed, apart from the request that's taken for STUN, which PROTOCOL.md now describes. Of the points for the owner, only the margins during a spill called for a change.

## 2027-01-08, at 91bd03e, a second look
Four more bugs: two in clog alarms, and two small ones. The two bugs of the review below are still open. Each case begins on a new server with `--speed 0`, and the usual pumps, pit and tide unless it says otherwise. "Sea 8,000" means SET_TIDE 8,000, 8,000, 0, and "24 ± 10" is an estimate and its margin in CLOGS.

### Bug 1. In the usual station, a clog that grows gets a clean pump reported, and can go unreported itself
The review below saw this only at 1,000 m². It needs no option at all, so a fix touches rule 10 in NOTES.md.

**Input.** Use sea 8,000 and STEADY_RAIN 310. All four pumps are running by 2,052, and none stops. At 14,400 send SET_CLOG 1 for pump 0, and raise it by 1% every 60 seconds, to 100. Read CLOGS at 20,400.

**Right answer.** No clean pump is reported, and the margins admit that pump 0 may be blocked. NOTES.md says that pumps that lose flow together "share the estimate with a wide margin, and none is reported until they've run apart". None of its accepted false alarms fits, since the pumps are equal, nothing is cleaned, and the last start was over three hours before. The same clog given all at once shows 25 ± 87 for all four, with no alarm.

**What it did.** At 20,112, event 9 reports the clean pump 3. CLOGS gives it 26 ± 11, and gives the blocked pump 24 ± 10, not reported. Both still stand a day later. A control room that switches pump 3 off at 20,400 has spilled 1,126,586 liters by 24,000, against 18,599 if it ignores the alarm.

It also happens with two pumps running, and with a slower clog. Use STEADY_RAIN 201 alone, and from 14,400 raise pump 0's clog by 1% every 300 seconds, to 60. The clean pump 1 is reported at 27,353, before pump 0 is. At 32,400 they show 29 ± 7 and 30 ± 7, where the truth is 60 and 0.

### Bug 2. A pump that's still clogged gets the all-clear
**Input.** Use sea 7,000, SET_CLOG 40 for pumps 0 and 1, pumps 2 and 3 switched off, and STEADY_RAIN 60. Both clogs are rightly reported. At 7,200 send STEADY_RAIN 180. At 8,118, when pump 1 is running and pump 0 is about to start, send SET_CLOG 0 for pump 1.

**Right answer.** Pump 0 stays reported, since nothing has touched its clog. PROTOCOL.md says that event 10 means that a pump "has now surely lost less than 10%". NOTES.md accepts some false alarms because "missing a clog is worse", but nowhere accepts that a true alarm is withdrawn.

**What it did.** At 8,178 it gave event 10 for pump 0, with an estimate of 0. A day later, the clogged pump still shows 0 ± 2, and the cleaned one 40 ± 1, reported.

It can happen with no cleaning and no manual control. Use STEADY_RAIN 185 and SET_CLOG 40 for pumps 1 and 2, and at 7,800 send SET_CLOG 100 for pump 0. Pump 1 is reported at 1,463, gets event 10 at 9,799, and isn't reported again until 28,388. It's 40% clogged throughout.

### Bug 3. One valid number in a caller's first request closes the connection
**Input.** On a new connection, send SHOWERS with the seed 554,869,826, which is `A5 24 00 04 21 12 A4 42`.

**Right answer.** Outcome 0, as for the seeds on either side, and for this seed after any other request. PROTOCOL.md gives every request a reply, and closes only on callers that open with HTTP, TLS or STUN. This is a proper frame, and no STUN message begins with `A5`.

**What it did.** It closed the connection with no reply, and logged that a session had started with HTTP, TLS or STUN. A POWER_CUT with that number as its wait does the same. Few callers will ever meet this. The message is the server library's, so the owner may be content with a line in PROTOCOL.md.

### Bug 4. A second run of the demo shows the first run's alarms as new
**Input.** Start the server as README.md says, and run demo/storm.py twice.

**Right answer.** Each run prints only the alarms of its own storm.

**What it did.** The second run opens with "the pit is overflowing" and "the overflow has ended", above a row at 4:15 that has the level at 1.45 m. Nothing spilled in that quarter of an hour.

### For the owner to decide
- **Among unequal pumps, a growing clog is put on the small one.** NOTES.md accepts false alarms among unequal pumps, but they aren't rare. Use README.md's `--pump 9000 400 10 --pump 15000 1200 4`, sea 7,000 and STEADY_RAIN 222, and from 7,200 raise pump 1's clog by 1% a minute, to 60. The clean pump 0 is reported at 8,020, half an hour before pump 1. At 10,800 it shows 94 ± 12, and pump 1 shows 21 ± 4. In 2,500 runs of that station with one clog, seven in ten of them growing, the clean pump was reported in 143, with no start or stop near.
- **A pump can be reported long after it was cleaned.** Use STEADY_RAIN 216, and for pump 1 send SET_CLOG 40 at 1,500, TRIP at 2,400, RESET at 2,700 and SET_CLOG 0 at 4,800. Its first event 9 comes at 9,200, though it hasn't run since the trip. NOTES.md allows this, but the event doesn't say that the loss is an old one.
- **Flow is rounded down to whole liters in every second.** So `--area 2 --pump 9000 1 20` is accepted, but in sea 5,000 it ran for a day and pumped 0 liters. Should the fraction be carried over, or such a pump be refused?

### What else I tried, and found right
- Storms and tides at the ends of their ranges, against a formula, in 18,000 readings. Showers kept to their lengths and peaks, and began with seed 1.
- The real clock at speeds from 1 to 3,600, and a stall of three seconds. Eight callers sent ADVANCE while it ran at 3,600, and the station ended just as a paused one did that was advanced as far.
- Three stations run for 4,000 hours each, two of them with eight of the largest pumps. None stalled or panicked, and none took more than about 12 MB.
- 3,000 runs with clogs that are there from the beginning, and 3,000 in which only stopped pumps are clogged or cleaned. No pump that had never been clogged was reported, and there was no false all-clear.
- Callers that are silent for up to 20 minutes, requests that take over 30 seconds, frames split across sends, and 2,000 requests followed by a half close or a bad frame. I didn't wait out the hour of silence.
- Bad values for `--speed` and `--pump`, and nine pumps.

## 2027-01-08, at c2a270d, after `--area`
Two bugs, both in clog alarms. Each case below begins on a new server with `--speed 0`, and SET_TIDE 5,000, 5,000, 0. "30 ± 10" is an estimate and its margin in CLOGS.

### Bug 1. In a wide pit, a clog is blamed on a clean pump, hours from any start or stop
**Input.** Use `--area 1000` with the usual four pumps, and STEADY_RAIN 375. The pumps start at 1,626, 1,997, 2,678 and 4,244. None stops, and nothing spills. At 14,400 send SET_CLOG 40 for pump 0. Read CLOGS at 18,000.

**Right answer.** Pump 3 isn't reported, and pump 0 isn't shown as surely clean. NOTES.md says that pumps that lose flow together "share the estimate with a wide margin, and none is reported until they've run apart". None of its accepted false alarms fits: the pumps are equal, the sea is low, nothing is cleaned, and the last start was nearly three hours before. The ticket allows wider margins in a wider pit, but these are narrow and wrong. With `--area 200`, the same requests give 10 ± 87 for all four, and no alarm.

**What it did.** At 14,864, event 9 reports the clean pump 3. CLOGS gives 3 ± 5 for the clogged pump, 3 ± 7 and 3 ± 9 for the next two, and 30 ± 10, reported, for pump 3. It's the same a day later. A control room that switches pump 3 off at 18,000 gets a spill at 22,498.

The wrong pump is also reported in these, all with `--area 1000`:
- The same clog at 86,400, or in STEADY_RAIN 345, 380, 390 or 395.
- Two of `--pump 9000 60 20`, STEADY_RAIN 18, and SET_CLOG 100 for pump 0 at 39,600. The last start was at 32,654. Pump 1 is reported at 40,274, and the blocked pump still isn't a day later.
- A clog that grows. With the usual pumps and STEADY_RAIN 352, raise pump 0's clog by 1% every 300 seconds from 17,900. Pump 3 is reported at 31,437. At 67,900 pump 0 is wholly blocked, but shows 19 ± 9 and isn't reported.

### Bug 2. A cleaned pump stays reported, so its next clog gives no event
**Input.** Use the ticket's manhole, `--area 2 --pump 9000 60 20 --pump 9000 60 20`, with STEADY_RAIN 4 and SET_CLOG 40 for pump 0. It's rightly reported at 611. At 3,600 send SET_CLOG 0 for it. Let a day pass, and then send SET_CLOG 60.

**Right answer.** Event 10 once the clean pump has run alone for a while, and event 9 for the new clog. The program does follow PROTOCOL.md's "surely lost less than 10%". But no owner would want a clean pump reported for good, and NOTES.md says that a false alarm clears once the clean pump has run apart and been read again, normally after a minute alone.

**What it did.** It gave neither event. After the cleaning, CLOGS gives 4 ± 11, reported. Without the second clog, that still stands after 30 days, in which the pump ran for 155 hours, and after another day on by hand with the other switched off. It cleared only when I raised the rain to 12.

It also happens with two of `--pump 9000 200 20` in `--area 1000` and STEADY_RAIN 15, and with the manhole's pumps and rain in the usual pit, each cleaned at 36,000. The build from before `--area` does that last one too, so mending it touches rule 10 in NOTES.md.

### For the owner to decide
NOTES.md names these gaps, and I saw each one.
- **CLOGS stays sure of itself through a spill.** With the usual station and STEADY_RAIN 420, block pump 0 wholly at 7,200, while the pit spills. Ten hours later it still shows 0 ± 2. Should the margins widen while nothing can be read?
- **Small pumps in a wide pit.** With `--area 1000`, two of `--pump 9000 60 20` and STEADY_RAIN 4, a 40% clog isn't reported in 30 days, though that pump runs for 183 hours. It shows 26 ± 36.
- **Big pumps in a small pit.** With `--area 3`, the usual pumps and STEADY_RAIN 4, a 40% clog still shows 0 ± 100 after a day.
- **A pump that's held back keeps a safe one idle.** Use `--area 2 --pump 50000 5000 6 --pump 9000 60 20`, STEADY_RAIN 4 and SET_LEVELS 1,000, 800, 1,100, 900. At 500 the level is 1,696, well above both start levels, but nothing has started, and pump 1 shows no hold.

### What else I tried, and found right
- A separate model of the rules, against STATUS, TOTALS, PUMPS, POWER and all events but 9 and 10, in each of 720,000 seconds. It covered 160 stations of 2 to 1,000 m², with random modes, levels, seas, clogs, trips and cuts. A pump was held back in 8,630 of those seconds.
- 16,000 runs with no clog, or with one or two from the beginning, with and without cuts and trips. No clean pump was reported.
- 30,000 random requests, some malformed, with no option and with `--area 200`. The replies matched those of the build from before `--area`.
- Twenty odd ways to give `--area`, frames that are cut short or too long, HTTP, 40 callers at once, a caller that's slow to read, 4,000 ADVANCEs without waiting, a full log and a restart.
