# Reviews

## 2027-01-08, at d620c03
Two bugs, both seen in the built program.

### What was tried
- 961,500 cables on 3,205 random lists, with and without splices, against a separate model of the
  copper. Verdicts, stated causes, one note for each wrong pin, door notes, their order and the
  recurring faults all agreed.
- Some 50 odd wiring lists: encodings, separators, quotes, short rows, odd numbers and names.
- Recordings given twice, joined, piped slowly, linked, cut short, appended to, replaced while in use,
  and the program's own output. Large damaged ones gave the same report by pipe and on 1 to 256 cores.
- 12,870 pins under noise, shorts and shuffles, which took at most about 0.3 s a cable.

### Bug 1: ditto marks in several columns lose a wire, so a cable with that wire broken passes
Each of these four rows has six cells, and `"` is typed for "as above":

    from,to,door,name,colour,gauge
    1,1,1,lock,red,22
    2,2,2,lamp,",24
    3,3,3,",","
    4,4,4,lock,blue,22

- **Right answer:** refuse the list, as with ditto marks in one column, or else test all four wires.
  NOTES.md means stray quotes to be refused, though its count of separators lets these through. A
  cable mustn't pass with a listed wire untested (SPEC.md, and rules 1 and 2).
- **What it did:** `patterns` prints `80 40 10` with no warning, so pin 3 is never driven. A cable
  whose door 3 wire is cut reads `A 80 40 10`, and `check` says `A: pass` and exits with 0.
- Five columns are enough. Under `from,to,door,name,colour`, the rows `1,1,1,lock,red`, `2,2,2,",blue`
  and `3,3,",","` lose the last wire. So does one ditto mark in each of two rows, if the first row
  is a cell short: `2,2,2,"` and then `3,3,3,",`.

### Bug 2 (minor): a garbled pin does cast doubt on the cable's other notes
With examples/wiring.csv, `A eea9 e846 86ec 446a 222b 08ad` is a plain short of pins 11 and 13.
Now let pin 6 lose one bit as well: `A eaa9 e846 86ec 446a 222b 08ad`.

- **Right answer:** pin 6 is uncertain, and pins 11 and 13 are still "shorted". NOTES.md has it as
  settled that a garbled pin "casts no doubt on the cable's other notes".
- **What it did:** pin 6 gets the garbled note, but pins 11 and 13 become "cause uncertain", and the
  short doesn't count toward recurring shorts.
- Likewise in `A ce8d c846 86e4 446e 0227 088d`, pin 14 is stuck on and gets the garbled note, and the
  break at pin 3 becomes "cause uncertain ... Check door 4 sensor (pin 14)".
- This errs on the safe side, and the owner settled on "today's answers", so it may be the sentence
  in NOTES.md that's wrong.

### Known gaps that could hurt, for the owner to decide
- **A file that's overwritten in place during a check can give a false 0.** One recording of 400,000
  cables had failures at its end, and the one of the same size that was written over it had them at its
  start. The report mixed the two, and said "400000 passed, 0 failed" with no warning.
- **A recording that's cut between two lines looks whole.** The first line of examples/readings.txt
  gives an exit code of 0, though three of the lost cables failed.
- **A silent door loses its one note beside an unrelated short** (the open question in NOTES.md, and a
  departure from the ticket). With examples/wiring.csv, `A e0a9 e046 80ec 406a 202b 00ad` is door 2
  unplugged and pins 11 and 13 shorted. It gets five notes, none about the plug, and the only firm one
  says to repair the wire from controller pin 4, which is sound.
- **A retest under `lk-102` in place of `LK-102`** is listed as a fault that recurs in two cables.
