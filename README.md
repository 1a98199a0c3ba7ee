# Stormwater pump station
This server lets drainage engineers test their control room against a storm before one comes. It plays a collecting pit that's fed by made-up rain, and pumps that empty it through one shared pipe against the tide. Each pump raises the pressure that the others push against, so an extra one may add little. Against a lift of 3 m, one of the usual pumps moves 695 liters a second, and four move only 1,721.

A control room connects by TCP. It can set the levels at which pumps start and stop, take manual control, and read events, overflow totals and estimates of which pump is clogged. It can also stage rain, tides, clogs, tripped pumps and power cuts, and pause time or speed it up. PROTOCOL.md lists the binary requests, and NOTES.md has the finer rules.

## Rehearsing a storm
Build the server, and start it with its clock paused:

    stet build
    tmp/main --listen 127.0.0.1:7400 --speed 0

In another terminal, run the demo. It clogs pump 2 by 45%, and then plays a three-hour storm at high tide.

    python3 demo/storm.py 127.0.0.1 7400

Here is some of what it prints:

     time  rain mm/h  sea m  level m  in L/s  out L/s  pumps
     0:15       11.2   8.61     0.45     269        0  ....
     0:30       22.5   8.75     2.18     767      540  #...
     0:45       33.7   8.86     2.83    1314     1145  ###.
           ! pump 2 is clogged, by about 45%
     1:00       45.0   8.94     4.03    1874     1461  ####
           ! the pit is overflowing
     1:15       39.3   8.98     5.00    2029     1554  ####
    …
    12,125,250 L in = 11,186,773 pumped + 202,936 stored + 735,541 overflowed
    …
    pump 2 has lost 45% of its flow, give or take 1

Each row shows the station after another quarter of an hour. The sea and the pit's level are both measured from the pit's floor. The last column has a mark for each of pumps 0 to 3, and `#` means that it's running. A line with `!` is an alarm that came between two rows.

By 1:00 all four pumps are running, but more water comes in than goes out, so the pit soon overflows at its depth of 5 m. The station isn't told of the clog, and finds it from how the level moves. The last lines account for every liter, and give each pump's estimated loss with its margin of error.

A pump stays reported as clogged until it gets an all-clear, which takes a run alone. So once you've cleaned a pump, or if you doubt its alarm, run it by hand for a minute or so with the others off.

To rehearse a storm of your own, copy demo/storm.py and change the requests that it sends.

## Choosing a station
Usually there are four equal pumps, and without `--speed`, time passes as it really does. For up to eight pumps of your own, give each one's shutoff head (the lift at which its flow ends) in millimeters, its flow against no pressure in liters a second, and its allowed starts an hour. This station has two, and plays a minute each second:

    tmp/main --listen 127.0.0.1:7400 --speed 60 --pump 9000 400 10 --pump 15000 1200 4

The pit's floor is 200 m², unless `--area` gives another whole number from 2 to 1,000. This one is a manhole:

    tmp/main --listen 127.0.0.1:7400 --area 2 --pump 9000 60 20 --pump 9000 60 20

The catchment doesn't shrink with the pit, and nor do the pipe, the tide or the start and stop levels. So in the showers that the server begins with, this manhole spills 15 of its first day's 20 million liters. A request of STEADY_RAIN 4 suits it.

Any pumps are accepted in any pit, but those that are too big for it stand still in any second when they'd run dry. The demo needs a station with at least three pumps.

## Limits
- There's no sign-in, so listen only where you trust every caller. Nothing is saved when the server stops.
- Flow is rounded down to whole liters in each second, so a pump of 1 liter a second moves nothing by itself.
- A clog can go unreported in a small pump in a wide pit, or in one that empties its pit in under ten seconds. At 1,000 m², a clog in a pump of under 200 liters a second is seldom reported. Such a pump may also never get its all-clear.
- A stopped pump's first alarm can come after it was cleaned.
- A clean pump can be blamed for a clog that comes or goes near a start or a stop, as NOTES.md describes. False alarms can be commoner in a small pit. With the usual pumps and a clog that came mid-storm, one was seen in 17 of 400 storms at 20 m², against 2 at 200 m².

## What's proved
The compiler proves SPEC.md's promises for every station, in every simulated second:
- No pump runs dry or exceeds its allowed starts in any hour, even under manual control.
- When the station starts a pump by itself, it's the available one with the fewest running hours.
- Inflow equals the water pumped, stored and overflowed, to the liter.

It also proves these:
- No pump runs while it's switched off, tripped or without power, and no more run than the standby generator carries.
- Apart from such safeguards, which NOTES.md lists, pumps start and stop exactly as manual control and the set levels require.
- No rain is lost on its way to the pit, which never holds more than its capacity, and overflows only when it's full.
- A well-formed command that the station refuses changes nothing.
- No clog alarm is cleared unless that pump has just run alone for ten seconds or more.

The proofs don't rule out an internal error, since some numbers and indexes are only checked as the program runs. `stet prove` checks the proofs, and `stet prove --list-claims` lists all that they say.

## What's only tested
- Nothing proves that a clog's estimate or its margin is right. Examples and generated storms test those, that no power cut or trip is taken for a clog, and NOTES.md's rules on wrong alarms and wrong all-clears.
- The pumps' combined flow is compared with a plain model, and so is the choice of which pumps stand still in a small pit.
- Tests cover the rain, the tide, the clock, the flags and the demo. They also cover reading requests, refusing malformed ones without changing anything, keeping the event log and sending replies.
- A load test drives the built server with 200 callers and the largest station.

`stet test --scripts` runs all the tests.
