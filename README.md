# Stormwater pump station
A binary TCP server for rehearsing a storm in a control room. It plays a collecting pit, fed by made-up rain, and pumps that share one discharge pipe against the tide. The flow comes from where their pressure curves meet the pipe's, so against a lift of 3 m, one pump moves 695 liters a second and four move only 1,721.

Callers set start levels, take manual control, and read events, overflow totals and estimates of which pump is clogged. They also stage the rain, the tide, clogs, tripped pumps and power cuts, with or without a standby generator, and can pause time or speed it up. PROTOCOL.md lists the requests, and NOTES.md has the finer rules.

## Running it
    stet build
    tmp/main --listen 127.0.0.1:7400

In another terminal, this rehearses a storm at high tide with one pump clogged:

    python3 demo/storm.py 127.0.0.1 7400

By default there are four equal pumps, and time passes at its real speed. For up to eight pumps of your own, give each one's shutoff head in millimeters, its flow at no head in liters a second, and its allowed starts an hour. This station has two, and plays a minute each second:

    tmp/main --listen 127.0.0.1:7400 --speed 60 --pump 9000 400 10 --pump 15000 1200 4

The pit is 5 m deep, and its floor is 200 m² unless `--area` gives another whole number from 2 to 1,000. This one is a manhole:

    tmp/main --listen 127.0.0.1:7400 --area 2 --pump 9000 60 20 --pump 9000 60 20

Pumps that are too big for their pit are accepted, but are held back in any second when they'd uncover their intakes.

A clog alarm's all-clear takes a run alone. The pump has to be read with no other running, which takes from ten seconds to a minute, and that has to leave its estimate under 10% and its margin at most 15. So once a pump has been cleaned, or if you doubt its alarm, run it by hand with the others off. A pump that can't be read that closely stays reported, such as a small one in a wide pit, or one that empties its pit in under ten seconds.

There's no sign-in, so listen only where you trust every caller. Nothing is saved when the server stops.

## What's proved
These hold for any area, pumps, rain, tide, cuts, trips and settings, in every simulated second.

**Pumps** (src/station.stet, src/intake.stet and src/starts.stet, with the rules spelled out in src/rules.stet)
- No pump runs dry, in any mode. The water covers the intakes throughout every second in which a pump runs.
- A pump is held back only if the pumps that would otherwise run would together uncover the intakes in that second, with nothing flowing in. That never happens in a pit of 25 m² or more, or from 3,000 mm up. Which of them are held back is only tested. Where the lines below say that a pump starts or keeps running, they mean unless it's held back.
- No pump has more than its allowed starts in any 3,600 seconds, in any mode.
- A pump that starts automatically is the available one with the fewest running hours, and a tie goes to the lowest number. A pump is available if it's in automatic, is stopped, isn't tripped and has a start left.
- That pump starts exactly when there's power for it, and the water has reached both 900 mm and the next stage's start level. While it's held back, no other starts in its stead, even one that safely could.
- An automatic pump stops exactly when the water is under 700 mm, when it's held back, trips or has no supply, or when it's next to stop and the water is down to the current stage's stop level. The next to stop is the running automatic pump with the most hours, leaving out any that's tripping.
- So at the last start level, given 900 mm and power, an available pump does start, unless the next one is held back. Once the water is down to every stop level, a running automatic pump does stop. Above them all, and from 700 mm up, a pump stops only if it's switched off, trips, has no supply or is held back.
- A pump that's off doesn't run. One that's on by hand, has power and isn't tripped keeps running down to 700 mm, and starts exactly when there's 900 mm of water and it has a start left.

**Power and trips** (src/power.stet, src/station.stet and src/state.stet)
- No pump runs while it's tripped or has no supply, and no more run than the generator carries, in any mode.
- In each second, the supply is the one that the latest POWER_CUT gives.
- On the generator, pumps start one at a time, at least 10 seconds after any other, and only if fewer than it carries ran in the second before. Those that are on by hand and able to start go first, lowest number first, and one that's waiting for power doesn't count toward a stage.
- A pump trips exactly when its latest TRIP comes due, and stays tripped until it's reset. A reset doesn't cancel a waiting trip.

**Water** (src/state.stet, src/weather.stet and src/pit.stet)
- All the rain that has fallen is still on the streets, or was pumped, stored or overflowed, to the liter. At least a 600th of what's on the streets reaches the pit each second.
- A pit of N m² never stores more than 5,000 × N liters, and overflows only when it holds exactly that. Its level is what it stores divided by N, rounded down, and no command changes N.
- Inflow equals the water pumped, stored and overflowed. Only running pumps move water. Each unbroken run of overflowing seconds is counted as one spill.
- The discharge is worked out for the pumps that run, against the sea that STATUS showed. The formula for it is only tested.

**Commands** (src/state.stet). These begin once a request has been read, which is only tested.
- The station refuses a command exactly when it names a pump that isn't there or has the wrong number of stages, and then nothing changes.
- Modes, start levels and stop levels change only when a caller sets them, and to what was asked. ADVANCE passes exactly the seconds that it names.

**What callers are told** (src/queries.stet, src/events.stet and src/clogs.stet). These stop at a reply's body. Picking the body for a request, and framing it, are only tested.
- STATUS has the station's real numbers. TOTALS has its real liters, and those add up as they're sent.
- Every start, stop and cut-out gives its event, and none is made up. No two different events have the same kind, pump and value. Keeping them in the log and writing them out are only tested.
- No clog alarm is cleared except by a reading of that pump running alone, for ten seconds or more, against a lift that it could overcome at some point.
- At each reading, an alarm is raised exactly when the estimate less its margin reaches 15%. One is cleared exactly when the reading is of such a run alone, and leaves the estimate under 10% and its margin at most 15. That's before they're rounded to whole percents. Gathering seconds into readings is only tested, and so is that CLOGS shows those same numbers.
- Nothing proves that an estimate or its margin is right. A clog can be missed, or blamed on a clean pump around a start or a stop.

## What's only tested
- The combined flow, against a plain model in floating point.
- Which pumps are held back in a small pit, and that the rest run, against a plain model in every second.
- The clog estimates, and the events for alarms, spills, settings, used-up starts, trips, resets and the supply, with their order. In generated storms and 36-hour runs of unequal pumps, in pits from 2 to 1,000 m², with no clog or one that's there from the beginning, no clean pump is reported. One can be if a clog comes or goes around a start or a stop. NOTES.md says when, and src/clogs.tests has examples.
- That while the same clean pumps go on moving water, a clog in one gets no other reported, and every margin reaches the truth. That's tried at many paces, with equal and unequal pumps, in pits of every area.
- That a pump that has lost 25% gets no all-clear, and that a cleaned one does if it can be read closely, in generated runs.
- That a pump that runs during a spill shows a margin of 100 until it's next read, in every second of generated runs.
- That neither a cut nor a trip is taken for a clog, in generated runs of both.
- The shapes of the rain and the tide, the clock, and that commands for those and for clogs take effect.
- Reading flags and requests, refusing malformed ones without changing anything, and closing connections.
- The replies to PUMPS, with its holds, and to LEVELS, EVENTS, CLOGS and POWER, and the spill counts in TOTALS.
- That the demo prints just the alarms of its own storm, in test/demo.py.
- Load: test/run.stet drives the built server with 200 callers, eight of the largest pumps, a full event log and the longest power cut, and runs those pumps in the smallest and widest pits.

The ranges of numbers and indexes are checked at run time where they aren't proved. The proofs are about calls that return, and don't rule out a failed check.
