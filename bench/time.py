#!/usr/bin/env python3
"""Times builds in turn on the files that workshop.py wrote, with the recording given COPIES times.

    time.py COPIES ROUNDS PROGRAM...
"""
import os
import statistics
import subprocess
import sys
import time


def measure(program, copies):
    """Returns one run's seconds (elapsed, user and system) and its peak memory in MB."""
    command = [program, "check", "wiring.csv", *["readings.txt"] * int(copies)]
    with open("report.txt", "wb") as report:
        start = time.monotonic()
        # A child of Python would start with Python's own peak, so GNU time measures it.
        ran = subprocess.run(
            ["time", "-f", "%U %S %M", *command], stdout=report, stderr=subprocess.PIPE
        )
        seconds = time.monotonic() - start
    os.remove("report.txt")
    assert ran.returncode == 1, ran.stderr
    user, system, kilobytes = map(float, ran.stderr.split()[-3:])
    return seconds, user, system, kilobytes / 1024


_, copies, round_count, *programs = sys.argv
rounds = [[measure(program, copies) for program in programs] for _ in range(int(round_count))]
for program, runs in zip(programs, zip(*rounds)):
    seconds, user, system, megabytes = map(statistics.median, zip(*runs))
    print(
        f"{program}: {seconds:.3f} s (best {min(runs)[0]:.3f}), "
        f"CPU {user:.2f} s user and {system:.2f} s system, {megabytes:.1f} MB"
    )
