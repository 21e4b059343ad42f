# Notes

## Rules that must always hold
1. Every wire gets a distinct signature with the same number of on bits. A splice is one wire.
2. A cable passes only if every pin, including every leg of a splice, shows exactly its expected
   signature, and then it always does.
3. A short or a break never looks like a good wire.
4. When several faults could explain a reading, the report says that the cause is uncertain.
5. Every pin that reads wrong is covered by exactly one note: its own, its door's, its splice's or
   the dead cable's. No note is about a pin that reads right.
6. A recording that's damaged, empty or seen to change while it's read is never taken for a pass.
7. Testing the same cable again never makes its fault look like a recurring one.
8. Each line of a recording is checked exactly once, and reported in order.
9. In a list that's accepted, every nonblank line below the headings is a wire or leg that gets
   tested.

## Other rules
### The wiring list and the patterns
- The columns may be in any order or case, and separated by commas, semicolons, tabs or bars. Extra
  ones are ignored, but no two may have the same heading.
- Splice labels are trimmed like any cell, and compared exactly. A blank label, or one that no other
  row has, is an ordinary wire.
- The list is refused, with the later line, if rows share a label but not `from`, share `from` but not
  a nonblank label, or share `to`.
- The patterns depend only on which controller pins are used, so reordering or renaming rows keeps
  them.

### Recordings
- A reading has just enough bytes for the highest `to` pin. Any other length is a damaged line. Its
  padding has to stay off, like any unlisted pin.
- A serial number is one word of visible characters, so a line is damaged if its serial number has,
  say, a zero-width or no-break space.
- Blank lines are skipped, and there are no comments. Any line may begin with a byte order mark, so
  recordings can be joined.
- A damaged line or an unreadable file is reported on standard error, the rest is still checked, and
  the summary says INCOMPLETE.
- A file is read up to the size it had when it was opened. If it changes meanwhile, the cables that
  were read are still reported and counted. Renaming or removing it, or giving its name to another
  file, isn't a change.
- If the report can't be written, standard error says so. A closed pipe ends the program with 141.

### Causes
- **"Uncertain"** means that the cable's readings don't settle which wires reach that pin, or that no
  plain break, crossing or short accounts for it.
- **"Broken"** means that a wire's signal arrives nowhere. A leg has its own rule, in step 3 below.
- **A garbled pin** is uncertain, and can make another pin's cause uncertain too. Its own wire may be
  in a short elsewhere, or it may show all the on bits of a silent pin's wire. But a wire that sits
  loosely on an unused pin is called broken at its own, beside an uncertain note on the unused one.

### Which note a wrong pin gets
It's the first of these steps that applies.
1. A cable with no signal anywhere gets a single note for all its doors.
2. If all of a splice's legs show the same wrong reading, the splice gets one note in place of
   theirs. It's "shorted" if that would be a plain short were the splice one pin, and otherwise
   uncertain.
3. A silent leg is broken if another leg reads right, and no pin outside the splice shows its exact
   signature.
4. Two remaining pins that show each other's signatures, one or both of them legs, are crossed. An
   ordinary wire's signature has to show on just one pin. Where either has a choice of partners,
   they have to be on the same door, and neither may have another choice there. A blank door is no
   door. Pairing some legs doesn't narrow the others' choices.
5. An unused pin that shows a splice's signature, while all its legs read right, is shorted to it.
6. Any other wrong leg is uncertain, and so is any other pin that wrongly shows a splice's signature.
7. Other pins are diagnosed as in a cable without splices. A splice whose exact signature arrives
   anywhere isn't suspected of being in a short. If it is suspected, and has no note of its own, all
   its legs are named.

### What the notes say
- The splices' notes come first, by controller pin. Other notes name a splice that has its own note in
  place of its legs, and before any pins.
- An "It reads as a short" note first names those of its pins and splices that show that same reading,
  and then the others. Each group has its splices first, and then its pins by number. The limit of
  eight names applies afterwards.
- A silent leg whose signal no pin could have says "Check splice S2." That happens when no leg reads
  right and they don't all read the same.
- A leg's "It has the wire for" note always ends "and its own may be broken, loose, shorted or on
  another pin." An ordinary wire's ends "and its own may be broken, loose or shorted."
- A silent door's note stands where its pins' notes would have, and for two pins it says "All 2
  wires". A door's pins are those of all the rows with its number, legs included. They needn't be
  neighbors, and rows with a blank door belong to none.

### Totals and recurring faults
- A fault recurs if two or more serial numbers have the same kind of fault on the same pins. The
  commonest is listed first. In a tie, splices come before pins, by controller pin.
- A leg's fault recurs by its pin. One whose note has a splice as its subject, or as part of a short,
  counts once under that splice, and differs from any on a leg.
- The totals of tested, passed and failed count each retest. So a cable that fails, is repaired and
  then passes still gives an exit code of 1.
