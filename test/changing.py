#!/usr/bin/env python3
"""Changes a recording while the built program, $PROGRAM, is checking it."""
import os
import subprocess

GOOD, CROSSED = b"A 80 40\n", b"A 40 80\n"
RECORDED_AT = 1_600_000_000 * 10**9  # Any write then changes the time, however coarse the clock.

with open("wiring.csv", "w") as wiring:
    wiring.write("from,to,door,name\n1,1,7,lock\n2,2,7,sensor\n")


def set_time(nanoseconds):
    os.utime("readings.txt", ns=(nanoseconds, nanoseconds))


def record(lines):
    with open("readings.txt", "wb") as file:
        file.write(lines)
    set_time(RECORDED_AT)


def write_at(offset, lines):
    with open("readings.txt", "r+b") as file:
        file.seek(offset)
        file.write(lines)


def check_during(change, *names, stdin=None):
    """The report is longer than a pipe holds, so the check can't end before the change is made."""
    with subprocess.Popen(
        [os.environ["PROGRAM"], "check", "wiring.csv", *names],
        stdin=stdin, stdout=subprocess.PIPE, stderr=subprocess.PIPE,
    ) as program:
        program.stdout.read(1)
        change()
        report, errors = program.communicate()
    return program.returncode, report.decode().splitlines()[-1], errors.decode()


def incomplete(name):
    error = f"cablecheck: {name}: it has changed since it was read\n"
    return 2, "INCOMPLETE: 1 error in the input", error


def check_overwritten():
    """Both recordings have faulty cables, but the start of one and the end of the other don't."""
    record(GOOD * 99_990 + CROSSED * 10)
    result = check_during(lambda: write_at(0, CROSSED * 10 + GOOD * 99_990), "readings.txt")
    assert result == incomplete("readings.txt"), result


check_overwritten()
