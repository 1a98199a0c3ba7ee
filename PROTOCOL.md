# The protocol
A caller connects by TCP and sends requests. Each gets one reply, in order, and a caller may send several without waiting. A connection is closed with no reply if it's silent for an hour, or if a request takes over 30 seconds to arrive.

Requests and replies are frames of the same shape. All numbers are unsigned and big-endian.

| Bytes | Holds |
|-|-|
| 1 | `A5` |
| 1 | a request's code, or a reply's outcome |
| 2 | the size of the body, which is at most 256 in a request |
| that many | the body |

| Outcome | Meaning |
|-|-|
| 0 | Done. |
| 1 | The frame doesn't begin with `A5`, or is too long. The connection is closed. |
| 2 | There's no such request. The connection is closed. |
| 3 | The body has the wrong size for this request. |
| 4 | A value is out of range. |
| 5 | There's no such pump. Pumps are numbered from 0. |

A refusal has no body, and changes nothing. A request that's wrong in several ways gets the outcome for just one of them.

A caller that opens with an HTTP request, a TLS handshake or a STUN message is closed with no reply, and not with outcome 1, so that a web page can't use its visitor's browser to work the pumps. It does get outcome 1 if too little of that has arrived to recognize it, or if it sent a proper frame first. No frame is judged until its first four bytes have arrived. A first request whose body begins `21 12 A4 42`, as for SHOWERS with seed 554,869,826, is taken for STUN, so send any other before it.

Times are simulated seconds since the server started. Levels are millimeters above the pit's floor, flows are liters a second, and rain is in tenths of a millimeter an hour.

## Reading
| Code | Request | Reply |
|-|-|-|
| `01` | STATUS | u64 time, u16 pit level, u16 sea level, u16 rain, u16 inflow, u16 discharge, u16 speed |
| `02` | TOTALS | Six u64s: the liters of inflow, pumped, stored and overflowed, the number of spills, and the seconds spent spilling |
| `03` | PUMPS | For each pump: u8 mode, u8 1 if it's running, u8 hold, u8 starts left, u64 running seconds |
| `04` | LEVELS | For each stage: u16 start level, u16 stop level |
| `05` | EVENTS, whose body is the u64 number of the last event seen, or 0 | For each later event, up to 1,000: u64 number, u64 time, u8 kind, u8 pump or 255, u64 value |
| `06` | CLOGS | For each pump: u8 percent of its flow that it seems to have lost, u8 margin of error, u8 1 if it's reported as clogged |
| `07` | POWER | u8 supply (0 mains, 1 none, 2 generator), u8 pumps that the generator carries, or 0 while it isn't supplying |

A hold says why a stopped pump may not start: 0 is nothing, 1 is low water, 2 is no starts left, 3 is tripped, and 4 is waiting for power, which covers no supply, a full generator and the 10 seconds between starts on it. If several apply, it's the first of 3, 4, 1 and 2. The water is low under 900 mm, and in a small pit whenever one more second of pumping, with that pump too, would uncover the intakes.

In CLOGS, a pump stays reported until its event 10, whatever its estimate shows. One that runs during a spill has a margin of 100 until it's next read.

Events are numbered from 1. The latest 100,000 are kept, so a gap in the numbers means that a caller fell further behind than that.

| Kind | Event | Value |
|-|-|-|
| 1 | A pump started. | 0 |
| 2 | A pump stopped. | 0 |
| 3 | A pump was cut out by low water. | 0 |
| 4 | A pump used its last start for now. | 0 |
| 5 | A spill began. | the liters overflowed before it |
| 6 | A spill ended. | the liters overflowed, including it |
| 7 | A caller set a pump's mode. | the mode |
| 8 | A caller set the levels. | 0 |
| 9 | A pump has surely lost 15% of its flow, and is reported as clogged. | the estimate |
| 10 | That pump is no longer reported. It has just been read running alone, which left its estimate under 10% and its margin at most 15. | the estimate |
| 11 | A pump tripped. | 0 |
| 12 | A tripped pump was reset. | 0 |
| 13 | The supply changed. | the new supply |

Within a second, 13 comes first, then 11 by pump number, and then the stops and starts.

## Controlling the station
These replies have no body. A setting takes effect in the next simulated second.

| Code | Request | Body | Effect |
|-|-|-|-|
| `10` | SET_MODE | u8 pump; u8 mode | Mode 0 is automatic, 1 is on and 2 is off. A pump that's on runs whenever it safely can. |
| `11` | SET_LEVELS | For each stage: u16 start level, u16 stop level | Replaces all the levels. |
| `12` | RESET | u8 pump | Clears a trip at once, but doesn't cancel one that's waiting. On a pump that isn't tripped, it does nothing. |

There are as many stages as pumps. The first says when one pump runs, the second when two do, and so on, whichever pumps those are. A stop level is below its start level, and a start level is no lower than the one before it and at most 5,000. The server starts with 2,000 and 1,000, and each further stage adds 400 and 300.

## Staging a storm
These replies have no body.

| Code | Request | Body | Effect |
|-|-|-|-|
| `20` | ADVANCE | u16 seconds, to 3,600 | That much time passes at once. |
| `21` | SET_SPEED | u16 speed, to 3,600 | That many seconds pass in each real one, and 0 pauses. |
| `22` | STEADY_RAIN | u16 rain, to 5,000 | It rains like that from now on. |
| `23` | STORM | u16 peak rain, to 5,000; u32 seconds, from 1 | A storm begins, peaks a third of the way through, and leaves dry weather. |
| `24` | SHOWERS | u32 seed | A shower begins now and every six hours. Each lasts one to five hours and peaks at up to 60 mm an hour. The server starts with seed 1. |
| `25` | SET_TIDE | u16 low; u16 high, from low to 20,000; u32 seconds until high water | The sea rises and falls every 12 h 25 min. The server starts with 5,000, 8,000 and three hours. |
| `26` | SET_CLOG | u8 pump; u8 percent, to 100 | The pump loses that share of its flow, and 0 cleans it. No event gives this away. |
| `27` | TRIP | u8 pump; u32 seconds until it trips | The pump stops then, and can't run until it's reset. This replaces any trip that's waiting for that pump. |
| `28` | POWER_CUT | u32 seconds until the mains fail; u32 seconds that they stay off; u8 pumps that the generator carries, to 8, or 0 for no generator; u16 its delay in seconds, from 1 | Every pump stops then, and the generator takes over after its delay. This replaces the last cut, so a length of 0 cancels one. |

A wait of 0 means the coming second. No reply or event shows a trip or a change of supply until its first second has passed.
