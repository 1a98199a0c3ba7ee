#!/usr/bin/env python3
"""Rehearses a storm at high tide with pump 2 clogged, and prints what a control room would see.

Usage: storm.py HOST PORT
"""
import socket
import struct
import sys

STATUS, TOTALS, PUMPS, EVENTS, CLOGS = 0x01, 0x02, 0x03, 0x05, 0x06
ADVANCE, SET_SPEED, STORM, SET_TIDE, SET_CLOG = 0x20, 0x21, 0x23, 0x25, 0x26

ALARMS = {
    3: "pump {pump} was cut out by low water",
    4: "pump {pump} has no starts left",
    5: "the pit is overflowing",
    6: "the overflow has ended",
    9: "pump {pump} is clogged, by about {value}%",
    10: "pump {pump} is clear",
}

host, port = sys.argv[1:]
link = socket.create_connection((host, int(port))).makefile("rwb")


def call(code, layout="", *values):
    body = struct.pack(">" + layout, *values)
    link.write(struct.pack(">BBH", 0xA5, code, len(body)) + body)
    link.flush()
    _, outcome, size = struct.unpack(">BBH", link.read(4))
    if outcome != 0:
        sys.exit(f"request {code:#04x} was refused with outcome {outcome}")
    return link.read(size)


def events_after(number):
    while page := call(EVENTS, "Q", number):
        for number, _, kind, pump, value in struct.iter_unpack(">QQBBQ", page):
            yield number, kind, pump, value


call(SET_SPEED, "H", 0)

# What's already in the log isn't part of this storm.
seen = max((number for number, *_ in events_after(0)), default=0)

call(SET_TIDE, "HHI", 5000, 9000, 5400)
call(SET_CLOG, "BB", 2, 45)
call(STORM, "HI", 450, 3 * 3600)

print(" time  rain mm/h  sea m  level m  in L/s  out L/s  pumps")
for _ in range(16):
    call(ADVANCE, "H", 900)
    for seen, kind, pump, value in events_after(seen):
        if kind in ALARMS:
            print("       ! " + ALARMS[kind].format(pump=pump, value=value))

    now, level, sea, rain, inflow, discharge, _ = struct.unpack(">Q6H", call(STATUS))
    lamps = "".join(".#"[row[1]] for row in struct.iter_unpack(">BBBBQ", call(PUMPS)))
    print(
        f"{now // 3600:2}:{now // 60 % 60:02} {rain / 10:10.1f} {sea / 1000:6.2f}"
        f" {level / 1000:8.2f} {inflow:7} {discharge:8}  {lamps}"
    )

print("{:,} L in = {:,} pumped + {:,} stored + {:,} overflowed".format(*struct.unpack(">6Q", call(TOTALS))))
for pump, (clog, margin, _) in enumerate(struct.iter_unpack(">BBB", call(CLOGS))):
    print(f"pump {pump} has lost {clog}% of its flow, give or take {margin}")
