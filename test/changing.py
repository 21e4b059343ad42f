#!/usr/bin/env python3
"""Changes a recording while the built program, $PROGRAM, is checking it."""
import os
import subprocess

GOOD, CROSSED = b"A 80 40\n", b"A 40 80\n"
RECORDED_AT = 1_600_000_000 * 10**9  # Any write then changes the time, however coarse the clock.

with open("wiring.csv", "w") as wiring:
    wiring.write("from,to,door,name\n1,1,7,lock\n2,2,7,sensor\n")


def set_time(nanoseconds):
    os.utime("readings.txt", ns=(nanoseconds, nanoseconds))


def record(lines):
    with open("readings.txt", "wb") as file:
        file.write(lines)
    set_time(RECORDED_AT)


def write_at(offset, lines):
    with open("readings.txt", "r+b") as file:
        file.seek(offset)
        file.write(lines)


def check_during(change, *names, stdin=None):
    """The report is longer than a pipe holds, so the check can't end before the change is made."""
    with subprocess.Popen(
        [os.environ["PROGRAM"], "check", "wiring.csv", *names],
        stdin=stdin, stdout=subprocess.PIPE, stderr=subprocess.PIPE,
    ) as program:
        program.stdout.read(1)
        change()
        report, errors = program.communicate()
    return program.returncode, report.decode().splitlines()[-1], errors.decode()


def incomplete(name):
    error = f"cablecheck: {name}: it has changed since it was read\n"
    return 2, "INCOMPLETE: 1 error in the input", error


def check_overwritten():
    """Both recordings have faulty cables, but the start of one and the end of the other don't."""
    record(GOOD * 99_990 + CROSSED * 10)
    result = check_during(lambda: write_at(0, CROSSED * 10 + GOOD * 99_990), "readings.txt")
    assert result == incomplete("readings.txt"), result


def by_name(change):
    return check_during(change, "readings.txt")


def redirected(change, mode="rb", offset=0):
    with open("readings.txt", mode, buffering=0) as file:
        file.seek(offset)
        return check_during(change, stdin=file)


def redirected_for_writing_too(change):
    return redirected(change, mode="r+b")


def redirected_after_first_line(change):
    return redirected(change, offset=1)


def check_every_change(count):
    lines = b"\n" + GOOD * count

    def grow_and_keep_time():
        write_at(len(lines), CROSSED)
        set_time(RECORDED_AT)

    def give_name_to_another_file():
        os.remove("readings.txt")
        record(CROSSED)

    changes = {
        "overwritten": lambda: write_at(1, CROSSED),
        "grown": lambda: write_at(len(lines), CROSSED),
        "grown, with the same time": grow_and_keep_time,
        "later": lambda: set_time(RECORDED_AT + 10**6),
        "earlier": lambda: set_time(RECORDED_AT - 10**6),
    }
    harmless = {"left alone": lambda: None, "replaced": give_name_to_another_file}
    passed = 0, f"{count} tested, {count} passed, 0 failed", ""
    for way in [by_name, redirected, redirected_for_writing_too, redirected_after_first_line]:
        name = "readings.txt" if way is by_name else "standard input"
        for title, change in (changes | harmless).items():
            record(lines)
            result = way(change)
            expected = passed if title in harmless else incomplete(name)
            assert result == expected, (count, way.__name__, title, result)


def check_named_pipe(command):
    """A pipe's time changes with each write."""
    os.mkfifo("live")
    os.utime("live", ns=(RECORDED_AT, RECORDED_AT))
    with subprocess.Popen(command, shell=True, stdout=subprocess.PIPE) as program:
        with open("live", "wb", buffering=0) as pipe:
            for _ in range(2):
                pipe.write(GOOD)
                assert program.stdout.readline() == b"A: pass\n"
        assert (program.stdout.read(), program.wait()) == (b"\n2 tested, 2 passed, 0 failed\n", 0)
    os.remove("live")


check_overwritten()
check_every_change(100_000)
check_every_change(400_000)  # A file this large is shared among the cores.
check_named_pipe('"$PROGRAM" check wiring.csv live')
check_named_pipe('"$PROGRAM" check wiring.csv < live')
