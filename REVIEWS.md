# Reviews

## 2027-01-08, at c2a270d, after `--area`
Two bugs, both in clog alarms. Each case below begins on a new server with `--speed 0`, and SET_TIDE 5,000, 5,000, 0. "30 ± 10" is an estimate and its margin in CLOGS.

### Bug 1. In a wide pit, a clog is blamed on a clean pump, hours from any start or stop
**Input.** Use `--area 1000` with the usual four pumps, and STEADY_RAIN 375. The pumps start at 1,626, 1,997, 2,678 and 4,244. None stops, and nothing spills. At 14,400 send SET_CLOG 40 for pump 0. Read CLOGS at 18,000.

**Right answer.** Pump 3 isn't reported, and pump 0 isn't shown as surely clean. NOTES.md says that pumps that lose flow together "share the estimate with a wide margin, and none is reported until they've run apart". None of its accepted false alarms fits: the pumps are equal, the sea is low, nothing is cleaned, and the last start was nearly three hours before. The ticket allows wider margins in a wider pit, but these are narrow and wrong. With `--area 200`, the same requests give 10 ± 87 for all four, and no alarm.

**What it did.** At 14,864, event 9 reports the clean pump 3. CLOGS gives 3 ± 5 for the clogged pump, 3 ± 7 and 3 ± 9 for the next two, and 30 ± 10, reported, for pump 3. It's the same a day later. A control room that switches pump 3 off at 18,000 gets a spill at 22,498.

The wrong pump is also reported in these, all with `--area 1000`:
- The same clog at 86,400, or in STEADY_RAIN 345, 380, 390 or 395.
- Two of `--pump 9000 60 20`, STEADY_RAIN 18, and SET_CLOG 100 for pump 0 at 39,600. The last start was at 32,654. Pump 1 is reported at 40,274, and the blocked pump still isn't a day later.
- A clog that grows. With the usual pumps and STEADY_RAIN 352, raise pump 0's clog by 1% every 300 seconds from 17,900. Pump 3 is reported at 31,437. At 67,900 pump 0 is wholly blocked, but shows 19 ± 9 and isn't reported.

### Bug 2. A cleaned pump stays reported, so its next clog gives no event
**Input.** Use the ticket's manhole, `--area 2 --pump 9000 60 20 --pump 9000 60 20`, with STEADY_RAIN 4 and SET_CLOG 40 for pump 0. It's rightly reported at 611. At 3,600 send SET_CLOG 0 for it. Let a day pass, and then send SET_CLOG 60.

**Right answer.** Event 10 once the clean pump has run alone for a while, and event 9 for the new clog. The program does follow PROTOCOL.md's "surely lost less than 10%". But no owner would want a clean pump reported for good, and NOTES.md says that a false alarm clears once the clean pump has run apart and been read again, normally after a minute alone.

**What it did.** It gave neither event. After the cleaning, CLOGS gives 4 ± 11, reported. Without the second clog, that still stands after 30 days, in which the pump ran for 155 hours, and after another day on by hand with the other switched off. It cleared only when I raised the rain to 12.

It also happens with two of `--pump 9000 200 20` in `--area 1000` and STEADY_RAIN 15, and with the manhole's pumps and rain in the usual pit, each cleaned at 36,000. The build from before `--area` does that last one too, so mending it touches rule 10 in NOTES.md.

### For the owner to decide
NOTES.md names these gaps, and I saw each one.
- **CLOGS stays sure of itself through a spill.** With the usual station and STEADY_RAIN 420, block pump 0 wholly at 7,200, while the pit spills. Ten hours later it still shows 0 ± 2. Should the margins widen while nothing can be read?
- **Small pumps in a wide pit.** With `--area 1000`, two of `--pump 9000 60 20` and STEADY_RAIN 4, a 40% clog isn't reported in 30 days, though that pump runs for 183 hours. It shows 26 ± 36.
- **Big pumps in a small pit.** With `--area 3`, the usual pumps and STEADY_RAIN 4, a 40% clog still shows 0 ± 100 after a day.
- **A pump that's held back keeps a safe one idle.** Use `--area 2 --pump 50000 5000 6 --pump 9000 60 20`, STEADY_RAIN 4 and SET_LEVELS 1,000, 800, 1,100, 900. At 500 the level is 1,696, well above both start levels, but nothing has started, and pump 1 shows no hold.

### What else I tried, and found right
- A separate model of the rules, against STATUS, TOTALS, PUMPS, POWER and all events but 9 and 10, in each of 720,000 seconds. It covered 160 stations of 2 to 1,000 m², with random modes, levels, seas, clogs, trips and cuts. A pump was held back in 8,630 of those seconds.
- 16,000 runs with no clog, or with one or two from the beginning, with and without cuts and trips. No clean pump was reported.
- 30,000 random requests, some malformed, with no option and with `--area 200`. The replies matched those of the build from before `--area`.
- Twenty odd ways to give `--area`, frames that are cut short or too long, HTTP, 40 callers at once, a caller that's slow to read, 4,000 ADVANCEs without waiting, a full log and a restart.
