# Stormwater pump station
A binary TCP server for rehearsing a storm in a control room. It plays a 1,000 m³ collecting pit, fed by made-up rain, and pumps that share one discharge pipe against the tide. The flow comes from where their pressure curves meet the pipe's, so against a lift of 3 m, one pump moves 695 liters a second and four move only 1,721.

Callers set start levels, take manual control, and read events, overflow totals and estimates of which pump is clogged. They also stage the rain, the tide and the clogs, and can pause time or speed it up. PROTOCOL.md lists the requests, and NOTES.md has the finer rules.

## Running it
    stet build
    tmp/main --listen 127.0.0.1:7400

In another terminal, this rehearses a storm at high tide with one pump clogged:

    python3 demo/storm.py 127.0.0.1 7400

By default there are four equal pumps, and time passes at its real speed. For up to eight pumps of your own, give each one's shutoff head in millimeters, its flow at no head in liters a second, and its allowed starts an hour. This station has two, and plays a minute each second:

    tmp/main --listen 127.0.0.1:7400 --speed 60 --pump 9000 400 10 --pump 15000 1200 4

There's no sign-in, so listen only where you trust every caller. Nothing is saved when the server stops.

## What's proved
These hold for any pumps, inflow, tide and settings. The claims are in src/station.stet, src/starts.stet, src/pit.stet and src/state.stet.
- No pump runs dry, in any mode. The water covers the intakes throughout every second in which a pump runs.
- No pump has more than its allowed starts in any 3,600 seconds, in any mode.
- A pump that starts automatically was available, and no available pump had fewer running hours. Once the water is at the last start level, and at least 900 mm deep, an available pump does start.
- Inflow equals the water pumped, stored and overflowed, to the liter. Only running pumps move water, and only a full pit overflows.
- A pump that's off doesn't run. One that's on does, if there's 900 mm of water and it's running already or has a start left.
- A command that the station refuses changes nothing. Which ones it refuses is only tested.

## What's only tested
- The combined flow, against a plain model in floating point.
- The clog estimates. In generated storms no clean pump is reported, but NOTES.md gives a case in which one is.
- That pumps start and stop at each stage's levels, which one stops, and how a tie is broken.
- The rain, the tide, the clock and the event log.
- Reading requests, refusing malformed ones, and that replies show the station's real numbers.
- Load: test/run.stet drives the built server with 200 callers, eight of the largest pumps and a full event log.

The ranges of numbers and indexes are checked at run time where they aren't proved.
