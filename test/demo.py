#!/usr/bin/env python3
"""Checks that demo/storm.py prints only the alarms of its own storm."""
import contextlib
import os
import pathlib
import subprocess
import sys

DEMO = pathlib.Path(__file__).resolve().parent.parent / "demo" / "storm.py"
HOST, PORT = "127.0.0.1", os.environ["PORT"]


@contextlib.contextmanager
def new_server():
    command = [os.environ["PROGRAM"], "--listen", f"{HOST}:{PORT}", "--speed", "0"]
    with subprocess.Popen(command, stdout=subprocess.PIPE) as server:
        try:
            assert server.stdout.readline(), "the server didn't start"
            yield
        finally:
            server.terminate()


def run_demo():
    return subprocess.check_output([sys.executable, DEMO, HOST, PORT], text=True, timeout=60)


def check_second_run():
    with new_server():
        for output in [run_demo(), run_demo()]:
            assert "!" not in output.splitlines()[1], f"an alarm is above the first row:\n{output}"
            assert output.count("the pit is overflowing") == 1, f"there's one spill:\n{output}"


check_second_run()
