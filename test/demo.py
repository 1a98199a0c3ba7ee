#!/usr/bin/env python3
"""Checks that demo/storm.py prints only the alarms of its own storm."""
import contextlib
import os
import pathlib
import socket
import struct
import subprocess
import sys

DEMO = pathlib.Path(__file__).resolve().parent.parent / "demo" / "storm.py"
HOST, PORT = "127.0.0.1", os.environ["PORT"]
EVENTS, SET_MODE, ADVANCE, STORM = 0x05, 0x10, 0x20, 0x23
WORDS = {3: "cut out", 4: "no starts", 5: "overflowing", 6: "has ended", 9: "clogged", 10: "clear"}


@contextlib.contextmanager
def new_server():
    command = [os.environ["PROGRAM"], "--listen", f"{HOST}:{PORT}", "--speed", "0"]
    with subprocess.Popen(command, stdout=subprocess.PIPE) as server:
        try:
            assert server.stdout.readline(), "the server didn't start"
            yield
        finally:
            server.terminate()


def run_demo():
    return subprocess.check_output([sys.executable, DEMO, HOST, PORT], text=True, timeout=60)


def check_second_run():
    with new_server():
        for output in [run_demo(), run_demo()]:
            assert "!" not in output.splitlines()[1], f"an alarm is above the first row:\n{output}"
            assert output.count("the pit is overflowing") == 1, f"there's one spill:\n{output}"


def call(link, code, layout, *values, times=1):
    body = struct.pack(">" + layout, *values)
    link.write((struct.pack(">BBH", 0xA5, code, len(body)) + body) * times)
    link.flush()
    for _ in range(times):
        _, outcome, size = struct.unpack(">BBH", link.read(4))
        assert outcome == 0, "a request was refused"
        reply = link.read(size)
    return reply


def read_log(link, after):
    """Returns the number and kind of each event after that one."""
    log = []
    while page := call(link, EVENTS, "Q", log[-1][0] if log else after):
        log += [(event[0], event[2]) for event in struct.iter_unpack(">QQBBQ", page)]
    return log


def check_after_history(pages):
    """The log already has that many pages of settings, and then an earlier storm's alarms."""
    with new_server(), socket.create_connection((HOST, int(PORT)), timeout=60) as connection:
        link = connection.makefile("rwb")
        for _ in range(pages):
            call(link, SET_MODE, "BB", 0, 0, times=1000)
        call(link, STORM, "HI", 1500, 1800)
        call(link, ADVANCE, "H", 3600)
        history = read_log(link, 0)
        assert any(kind in WORDS for _, kind in history), "there's no old alarm to replay"

        printed = [line for line in run_demo().splitlines() if "!" in line]
        expected = [WORDS[kind] for _, kind in read_log(link, history[-1][0]) if kind in WORDS]
        assert 0 < len(expected) == len(printed), f"expected {expected}, but it printed {printed}"
        assert all(word in line for word, line in zip(expected, printed)), printed


check_second_run()
for pages in [0, 1, 3, 101]:  # The log keeps 100.
    check_after_history(pages)
