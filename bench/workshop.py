#!/usr/bin/env python3
"""Writes a workshop's wiring.csv and readings.txt in the current folder, to time the program on.

    workshop.py PROGRAM [CABLES]

The cable has 120 doors of four wires. One in ten has one to three faults, and a few are retests.
"""
import random
import subprocess
import sys

WIRES = 480
NAMES = ["lock", "sensor", "lamp", "common"]
rng = random.Random(1)


def write_wiring():
    """Returns the controller pin for each pin at the door end. Pins count from 0 here."""
    sources = rng.sample(range(WIRES), WIRES)
    with open("wiring.csv", "w") as file:
        file.write("from,to,door,name\n")
        for pin, source in enumerate(sources):
            file.write(f"{source + 1},{pin + 1},{pin // 4 + 1},{NAMES[pin % 4]}\n")
    return sources


def bit(pin):
    return 1 << (WIRES - 1 - pin)


def add_fault(seen, pattern_count):
    kind = rng.random()
    if kind < 0.40:  # a broken wire
        seen[rng.randrange(WIRES)] = 0
    elif kind < 0.65:  # two neighbors swapped
        pin = rng.randrange(WIRES - 1)
        seen[pin], seen[pin + 1] = seen[pin + 1], seen[pin]
    elif kind < 0.90:  # two to four neighbors bridged
        size = rng.randint(2, 4)
        first = rng.randrange(WIRES - size + 1)
        mixture = 0
        for pin in range(first, first + size):
            mixture |= seen[pin]
        seen[first:first + size] = [mixture] * size
    elif kind < 0.94:  # two doors' plugs swapped
        a, b = (4 * door for door in rng.sample(range(WIRES // 4), 2))
        seen[a:a + 4], seen[b:b + 4] = seen[b:b + 4], seen[a:a + 4]
    elif kind < 0.96:  # ten doors unplugged
        first = 4 * rng.randrange(WIRES // 4 - 9)
        seen[first:first + 40] = [0] * 40
    else:  # a stray bit
        seen[rng.randrange(WIRES)] ^= 1 << rng.randrange(pattern_count)


def readings(rows, before, after):
    """Changes the rows from showing the signatures `before` to showing those `after`."""
    rows = list(rows)
    for pin, (old, new) in enumerate(zip(before, after)):
        if old != new:
            for step in range(len(rows)):
                if (old ^ new) >> step & 1:
                    rows[step] ^= bit(pin)
    return rows


def words(rows):
    return " ".join(f"{row:0{WIRES // 4}x}" for row in rows)


def main(program, cable_count=1_000_000):
    sources = write_wiring()
    printed = subprocess.check_output([program, "patterns", "wiring.csv"])
    patterns = [int(word, 16) for word in printed.split()]
    good = [
        sum(1 << step for step, pattern in enumerate(patterns) if pattern & bit(source))
        for source in sources
    ]
    good_rows = readings([0] * len(patterns), [0] * WIRES, good)
    good_words = words(good_rows)

    with open("readings.txt", "w") as file:
        for number in range(int(cable_count)):
            is_retest = number > 0 and rng.random() < 0.005
            serial = f"LK-{rng.randrange(number) if is_retest else number:07}"
            if rng.random() < 0.1:
                seen = list(good)
                for _ in range(rng.randint(1, 3)):
                    add_fault(seen, len(patterns))
                file.write(f"{serial} {words(readings(good_rows, good, seen))}\n")
            else:
                file.write(f"{serial} {good_words}\n")


main(*sys.argv[1:])
