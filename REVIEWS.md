# Reviews

## 2027-01-08, at d620c03
Two bugs, both seen in the built program.

### What was tried
- 961,500 cables on 3,205 random lists, with and without splices, against a separate model of the
  copper. Verdicts, stated causes, one note for each wrong pin, door notes, their order and the
  recurring faults all agreed.
- Some 50 odd wiring lists: encodings, separators, quotes, short rows, odd numbers and names.
- Recordings given twice, joined, piped slowly, linked, cut short, appended to, replaced while in use,
  and the program's own output. Large damaged ones gave the same report by pipe and on 1 to 256 cores.
- 12,870 pins under noise, shorts and shuffles, which took at most about 0.3 s a cable.

### Bug 1: ditto marks in several columns lose a wire, so a cable with that wire broken passes
Each of these four rows has six cells, and `"` is typed for "as above":

    from,to,door,name,colour,gauge
    1,1,1,lock,red,22
    2,2,2,lamp,",24
    3,3,3,",","
    4,4,4,lock,blue,22

- **Right answer:** refuse the list, as with ditto marks in one column, or else test all four wires.
  NOTES.md means stray quotes to be refused, though its count of separators lets these through. A
  cable mustn't pass with a listed wire untested (SPEC.md, and rules 1 and 2).
- **What it did:** `patterns` prints `80 40 10` with no warning, so pin 3 is never driven. A cable
  whose door 3 wire is cut reads `A 80 40 10`, and `check` says `A: pass` and exits with 0.
- Five columns are enough. Under `from,to,door,name,colour`, the rows `1,1,1,lock,red`, `2,2,2,",blue`
  and `3,3,",","` lose the last wire. So does one ditto mark in each of two rows, if the first row
  is a cell short: `2,2,2,"` and then `3,3,3,",`.

### Bug 2 (minor): a garbled pin does cast doubt on the cable's other notes
With examples/wiring.csv, `A eea9 e846 86ec 446a 222b 08ad` is a plain short of pins 11 and 13.
Now let pin 6 lose one bit as well: `A eaa9 e846 86ec 446a 222b 08ad`.

- **Right answer:** pin 6 is uncertain, and pins 11 and 13 are still "shorted". NOTES.md has it as
  settled that a garbled pin "casts no doubt on the cable's other notes".
- **What it did:** pin 6 gets the garbled note, but pins 11 and 13 become "cause uncertain", and the
  short doesn't count toward recurring shorts.
- Likewise in `A ce8d c846 86e4 446e 0227 088d`, pin 14 is stuck on and gets the garbled note, and the
  break at pin 3 becomes "cause uncertain ... Check door 4 sensor (pin 14)".
- This errs on the safe side, and the owner settled on "today's answers", so it may be the sentence
  in NOTES.md that's wrong.

### Known gaps that could hurt, for the owner to decide
- **A file that's overwritten in place during a check can give a false 0.** One recording of 400,000
  cables had failures at its end, and the one of the same size that was written over it had them at its
  start. The report mixed the two, and said "400000 passed, 0 failed" with no warning.
- **A recording that's cut between two lines looks whole.** The first line of examples/readings.txt
  gives an exit code of 0, though three of the lost cables failed.
- **A silent door loses its one note beside an unrelated short** (the open question in NOTES.md, and a
  departure from the ticket). With examples/wiring.csv, `A e0a9 e046 80ec 406a 202b 00ad` is door 2
  unplugged and pins 11 and 13 shorted. It gets five notes, none about the plug, and the only firm one
  says to repair the wire from controller pin 4, which is sound.
- **A retest under `lk-102` in place of `LK-102`** is listed as a fault that recurs in two cables.

## 2027-01-08, second review, at d2da1c3
No new bug. The code hasn't changed since the review above, so its two bugs are still open.

### What was tried
- 90,000 cables on 600 lists, and bench/workshop.py's million, against the builds from before splices
  (947b54c) and before door notes (bbe2b8d). With each door's note written out as its pins' notes, the
  90,000 reports were the same byte for byte. The million had the same verdicts, totals and recurring
  faults, and took about as long (0.60 s, against 0.56 s and 0.62 s).
- Retests whose faults change from one test to the next, under serial numbers that are prefixes of
  each other or 20,000 characters long, and 35 million failed serial numbers given twice. Every count
  was right.
- Doing what the "Move this wire" notes say, on 30,000 cables. Each move was right, and the cable was
  mended unless it had an uncertain note. The pins named by 115,430 uncertain notes were compared with
  the real faults too (see the gaps).
- 44 sizes of list around each step in the number of patterns, with shuffled rows and lone faults.
- Live input from a terminal, a named pipe and sockets, with hangups, resets and signals. Closed and
  full outputs, few file handles, and a report that's among its own inputs. None gave a false 0.
- A line of 1 GB, CR line endings, a million damaged lines, and a run under valgrind, which hides AVX-512.

### Known gaps that could hurt, for the owner to decide
- **The limit of eight names can drop just the pins that matter.** Take 480 wires, with pin n going to
  pin n and four to a door. Unplug doors 1 to 10, and bridge pins 41 to 43. Each bridged pin's note says
  to check pins 1 to 8 "and 35 more". Those wires are sound, and the two pins that read the same as it
  aren't named. With a bridge of two neighbors, the first pin's note left out the second in 140 of 438
  places.
- **Losing a silent door's note beside a short is common,** which bears on the open question in
  NOTES.md. The cable above gets 43 notes, and none is a door's. With just door 1 unplugged, it lost its
  note beside 24% of the bridges of two neighbors, 81% of those of three, and 94% of those of four.
- **Wrong patterns get firm orders to rewire a good cable.** Delete the row `3,3,1,lamp` from
  examples/wiring.csv, and forget to load the patterns again. A good cable then reads
  `A ce89 c846 86e4 446a 0223 088d`, and gets eight notes of "crossed. Move this wire". With the whole
  list, but the first two patterns in the wrong order (`A e846 ee89 86e4 446a 2223 088d`), it gets four.
  In both, other pins have readings that no wiring could give, but no note mentions the patterns.
- **A plug in the wrong socket gets firm orders to repair sound legs.** With examples/spliced_wiring.csv,
  `A 0880 0e60 0440 02a0` is door 1's plug in door 2's socket, with door 2's plug hanging. Pins 2 and 3
  are "broken. Repair the leg", as rule 3 for splices asks.
- **An uncertain note's list of causes can leave out the real one.** With the same list,
  `B 8480 ea60 4640 28a0` is door 2's three wires each moved round by one pin. Pin 6's own wire "may be
  broken, loose or shorted", but it's on pin 7. And a silent pin's note names just the first of the pins
  that share a reading, so it can point to the wrong one of two shorts that read alike. Of the 115,430
  notes, 14 on silent pins named none of the pins that the wire had reached.
- **Ctrl-C on a live check loses the totals and the recurring faults,** though each cable's notes have
  been printed. A raw serial line has no end of input, and hanging it up gives INCOMPLETE and 2 (tried
  on a pseudo-terminal).
- **Memory grows with each cable's faults.** README.md says some 30 bytes for each failed serial number.
  With 480 shuffled wires, as under the wrong wiring list, 100,000 cables took about 290 MB.
