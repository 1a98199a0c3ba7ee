# The protocol
A caller connects by TCP and sends requests. Each gets one reply, in order, and a caller may send several without waiting. A connection that's silent for an hour is closed.

Requests and replies are frames of the same shape. All numbers are unsigned and big-endian.

| Bytes | Holds |
|-|-|
| 1 | `A5` |
| 1 | a request's code, or a reply's outcome |
| 2 | the size of the body, which is at most 256 in a request |
| that many | the body |

| Outcome | Meaning |
|-|-|
| 0 | Done. |
| 1 | The frame doesn't begin with `A5`, or is too long. The connection is closed. |
| 2 | There's no such request. The connection is closed. |
| 3 | The body has the wrong size for this request. |

A refusal has no body, and changes nothing.

## Reading
| Code | Request | Reply |
|-|-|-|
| `02` | TOTALS | Six u64s: the liters of inflow, pumped, stored and overflowed, the number of spills, and the seconds spent spilling |
