#!/usr/bin/env python3
"""Plays the tester for the built program, $PROGRAM, at full size.

It sends the program's own patterns through cables with known faults, and checks the report.
To time a larger batch, pass the number of cables.
"""
import os
import random
import subprocess
import sys
import time

rng = random.Random(1)


def run(*arguments):
    return subprocess.run([os.environ["PROGRAM"], *arguments], capture_output=True)


class Tester:
    """Writes a wiring list with shuffled controller pins and four wires to a door.

    `first_leg` gives the lowest pin of each pin's splice, which is the pin itself if it has none.
    `door` gives each pin's door, for another layout.
    """

    def __init__(self, wire_count, first_leg=None, door=lambda pin: (pin + 3) // 4):
        self.pins = range(1, wire_count + 1)
        self.source = dict(zip(self.pins, rng.sample(self.pins, wire_count)))
        with open("wiring.csv", "w") as file:
            file.write(f"from,to,door,name{',splice' if first_leg else ''}\n")
            for pin in self.pins:
                splice = ""
                if first_leg:
                    self.source[pin] = self.source[first_leg(pin)]
                    splice = f",S{first_leg(pin)}"
                file.write(f"{self.source[pin]},{pin},{door(pin)},wire{splice}\n")

        words = run("patterns", "wiring.csv").stdout.split()
        self.digits = len(words[0])
        self.patterns = [int(word, 16) for word in words]
        self.good = [
            sum(self.bit(pin) for pin in self.pins if self.is_on(pattern, pin))
            for pattern in self.patterns
        ]

    def bit(self, pin):
        return 1 << (4 * self.digits - pin)

    def is_on(self, pattern, wire):
        return pattern & self.bit(self.source[wire]) != 0

    def record(self, serial, faults):
        """`faults` gives the wires that reach each faulty pin."""
        words = [serial]
        for pattern, reading in zip(self.patterns, self.good):
            for pin, wires in faults.items():
                reading &= ~self.bit(pin)
                if any(self.is_on(pattern, wire) for wire in wires):
                    reading |= self.bit(pin)
            words.append(f"{reading:0{self.digits}x}")
        return " ".join(words) + "\n"

    def check(self, cables):
        with open("readings.txt", "w") as file:
            file.writelines(self.record(serial, faults) for serial, faults in cables)
        start = time.monotonic()
        result = run("check", "wiring.csv", "readings.txt")
        print(f"{len(cables)} x {len(self.pins)} wires: {time.monotonic() - start:.3f} s")
        assert (result.returncode, result.stderr) == (1, b""), result.stderr
        return result.stdout.decode().splitlines()


def label(pin):
    return f"door {(pin + 3) // 4} wire (pin {pin})"


def crossed(pin, home):
    return f"  {label(pin)}: crossed. Move this wire to {label(home)}."


def broken_door(door, count):
    return f"  door {door}: broken. All {count} wires are open, so check its plug and its branch."


def check_largest_cable():
    tester = Tester(12870)
    assert len(tester.patterns) == 16

    backward = {pin: [12871 - pin] for pin in tester.pins}
    assert tester.check([("good", {}), ("backward", backward)]) == [
        "good: pass",
        "backward: FAIL",
        *(crossed(pin, 12871 - pin) for pin in tester.pins),
        "",
        "2 tested, 1 passed, 1 failed",
        "No recurring faults.",
    ]

    # These are the most work to diagnose: one huge short, and thousands that overlap.
    melted = {pin: tester.pins for pin in tester.pins}
    in_pairs = {pin: [pin, 12871 - pin] for pin in tester.pins}
    for faults in [melted, in_pairs]:
        notes = tester.check([("ruined", faults)])[1:-3]
        assert len(notes) == 12870
        for pin, note in zip(tester.pins, notes):
            assert note.startswith(f"  {label(pin)}: cause uncertain"), note

    # The shorted half has to be named before the unplugged half.
    shorted = tester.pins[6435:]
    halves = {pin: shorted if pin in shorted else [] for pin in tester.pins}
    notes = tester.check([("halves", halves)])[1:-3]
    named = ", ".join(label(pin) for pin in shorted[:8])
    for pin in shorted:
        assert notes[pin - 1].endswith(f" Check {named} and 12862 more."), notes[pin - 1]


def check_longest_splices():
    """Every door has its own two wires, and a leg of S1 and of S2."""
    tester = Tester(12870, lambda pin: pin % 4 if pin % 4 in (1, 2) else pin)
    supplies, grounds = range(1, 12871, 4), range(2, 12871, 4)

    # Door 1 is right, so these aren't faults of the whole splices.
    swapped = {pin: [2] for pin in supplies[1:]} | {pin: [1] for pin in grounds[1:]}
    cut = {pin: [] for pin in grounds[1:]}
    shorted = {pin: [2, 12868] for pin in [*grounds, 12868]}
    cables = [("good", {}), ("swapped", swapped), ("cut", cut), ("A", shorted), ("B", shorted)]
    short_notes = [
        f"  splice S2: shorted to {label(12868)}.",
        f"  {label(12868)}: shorted to splice S2.",
    ]
    assert tester.check(cables) == [
        "good: pass",
        "swapped: FAIL",
        *(note for pin in supplies[1:] for note in [crossed(pin, pin + 1), crossed(pin + 1, pin)]),
        "cut: FAIL",
        *(f"  {label(pin)}: broken. Repair the leg from splice S2." for pin in cut),
        "A: FAIL",
        *short_notes,
        "B: FAIL",
        *short_notes,
        "",
        "5 tested, 1 passed, 4 failed",
        "Recurring faults:",
        f"  2 cables, shorted: splice S2 and {label(12868)}",
    ]


def check_most_splices():
    """Pins 1 and 2 are a splice, and so are 3 and 4, and so on."""
    tester = Tester(12870, lambda pin: pin - 1 + pin % 2)
    splices = sorted(range(1, 12871, 2), key=tester.source.get)
    in_pairs = {pin: [pin, 12871 - pin] for pin in tester.pins if pin not in (6435, 6436)}
    faults = in_pairs | {6435: [], 6436: []}
    report = tester.check([("A", faults), ("B", faults)])
    for pin, note in zip(splices, report[1:6436], strict=True):
        assert note.startswith(f"  splice S{pin}: cause uncertain"), note
    assert report[-6436:] == [
        "Recurring faults:",
        *(f"  2 cables, cause uncertain: splice S{pin}" for pin in splices),
    ]


def check_most_doors():
    """Each door has a pin in each half of the cable, and only door 0 is plugged in."""
    tester = Tester(12870, door=lambda pin: pin % 6435)
    unplugged = {pin: [] for pin in tester.pins if pin % 6435 != 0}
    notes = tester.check([("unplugged", unplugged)])[1:-3]
    assert notes == [broken_door(door, 2) for door in range(1, 6435)]


def check_largest_door():
    """Door 1 has every pin but the first."""
    tester = Tester(12870, door=lambda pin: int(pin > 1))
    unplugged = {pin: [] for pin in tester.pins[1:]}
    all_but_last = {pin: [] for pin in tester.pins[1:-1]}
    assert tester.check([("A", unplugged), ("B", all_but_last)]) == [
        "A: FAIL",
        broken_door(1, 12869),
        "B: FAIL",
        *(
            f"  door 1 wire (pin {pin}): broken. "
            f"Repair the wire from controller pin {tester.source[pin]}."
            for pin in all_but_last
        ),
        "",
        "2 tested, 0 passed, 2 failed",
        "Recurring faults:",
        *(f"  2 cables, broken: door 1 wire (pin {pin})" for pin in all_but_last),
    ]


def check_batch(cable_count):
    """One cable in ten has a break, a swap or a short, always in the same places."""
    tester = Tester(500)
    assert len(tester.patterns) == 12

    kinds = {
        0: ({500: []}, [
            f"  {label(500)}: broken. Repair the wire from controller pin {tester.source[500]}.",
        ]),
        10: ({256: [257], 257: [256]}, [crossed(256, 257), crossed(257, 256)]),
        20: ({1: [1, 300], 300: [1, 300]}, [
            f"  {label(1)}: shorted to {label(300)}.",
            f"  {label(300)}: shorted to {label(1)}.",
        ]),
    }
    each = cable_count // 30
    cables, expected = [], []
    for number in range(30 * each):
        faults, notes = kinds.get(number % 30, ({}, []))
        cables.append((f"C{number}", faults))
        expected += [f"C{number}: {'FAIL' if faults else 'pass'}", *notes]

    assert tester.check(cables) == expected + [
        "",
        f"{30 * each} tested, {27 * each} passed, {3 * each} failed",
        "Recurring faults:",
        f"  {each} cables, shorted: {label(1)} and {label(300)}",
        f"  {each} cables, crossed: {label(256)} and {label(257)}",
        f"  {each} cables, broken: {label(500)}",
    ]


def check_ways_of_reading():
    """A large file is shared among cores and a pipe isn't, but errors keep their place in both."""
    tester = Tester(480)
    lines, expected = [], []
    for number in range(1, 5001):
        if number % 97 == 0:
            lines.append(f"C{number}\n")
            expected.append("cablecheck: standard input: expected 12 readings after the serial "
                            f"number, but found 0, on line {number}")
        elif number % 7 == 0:
            lines.append(tester.record(f"C{number}", {8: [9], 9: [8]}))
            expected += [f"C{number}: FAIL", crossed(8, 9), crossed(9, 8)]
        else:
            lines.append(tester.record(f"C{number}", {}))
            expected.append(f"C{number}: pass")
    expected += [
        "",
        "4949 tested, 4242 passed, 707 failed",
        "Recurring faults:",
        f"  707 cables, crossed: {label(8)} and {label(9)}",
        "INCOMPLETE: 51 errors in the input",
    ]

    with open("readings.txt", "w") as file:
        file.writelines(lines)
    for command in [
        'cat readings.txt | "$PROGRAM" check wiring.csv',
        '"$PROGRAM" check wiring.csv < readings.txt',
        'STET_CORES=1 "$PROGRAM" check wiring.csv < readings.txt',
        'STET_CORES=9 "$PROGRAM" check wiring.csv < readings.txt',
    ]:
        result = subprocess.run(f"{command} 2>&1", shell=True, stdout=subprocess.PIPE)
        assert (result.returncode, result.stdout.decode().splitlines()) == (2, expected), command


def check_large_files_among_others():
    """The cores borrow the totals and the tally for a large file, and have to give them back."""
    tester = Tester(480)
    good = "".join(tester.record(f"C{number}", {}) for number in range(1000))
    assert len(good) > 1 << 20
    swap = {8: [9], 9: [8]}
    files = {
        "good": good,
        "marked": "\ufeff" + good,
        "cut": good[:-2],
        "blank": " \n" * (1 << 20),
        "large_x": good + tester.record("X", swap).rstrip(),
        "almost_large": tester.record("X", swap).rjust((1 << 20) - 1, "\n"),
        "x": tester.record("X", swap),
        "y": tester.record("Y", swap),
        "damaged": "X\n",
    }
    for name, text in files.items():
        with open(name, "w", encoding="utf-8") as file:
            file.write(text)

    incomplete = "INCOMPLETE: 1 error in the input"
    no_recurring = "No recurring faults."
    recurring = ["Recurring faults:", f"  2 cables, crossed: {label(8)} and {label(9)}"]
    for names, exit_code, summary in [
        ("good marked", 0, ["2000 tested, 2000 passed, 0 failed"]),
        ("x good", 1, ["1001 tested, 1000 passed, 1 failed", no_recurring]),
        ("x large_x large_x x", 1, ["2004 tested, 2000 passed, 4 failed", no_recurring]),
        ("y large_x", 1, ["1002 tested, 1000 passed, 2 failed", *recurring]),
        ("y almost_large", 1, ["2 tested, 0 passed, 2 failed", *recurring]),
        ("damaged good", 2, ["1000 tested, 1000 passed, 0 failed", incomplete]),
        ("cut good", 2, ["1999 tested, 1999 passed, 0 failed", incomplete]),
        ("good blank good", 2, ["2000 tested, 2000 passed, 0 failed", incomplete]),
    ]:
        result = run("check", "wiring.csv", *names.split())
        printed = result.stdout.decode().split("\n\n")[-1].splitlines()
        assert (result.returncode, printed) == (exit_code, summary), (names, printed)

    assert run("check", "wiring.csv", "marked").stdout == run("check", "wiring.csv", "good").stdout


check_largest_cable()
check_longest_splices()
check_most_splices()
check_most_doors()
check_largest_door()
check_large_files_among_others()
check_ways_of_reading()
check_batch(int(sys.argv[1]) if len(sys.argv) > 1 else 30_000)
