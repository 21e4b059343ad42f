# Notes

## Open questions
- **Should a lone CR in a heading count as a line break?** The ticket leaves wrapped headings as they
  are, so only a digit after an LF is taken for a hidden row. If the heading line has a stray quote and
  ends in a lone CR, while later lines end in LF, the first row can become part of a heading.

## Rules that must always hold
1. Every wire gets a distinct signature with the same number of on bits. A splice is one wire.
2. A cable passes only if every pin, including every leg of a splice, shows exactly its expected
   signature, and then it always does.
3. A short or a break never looks like a good wire. Legs of one splice carry the same signal, so
   they can't be told from each other.
4. When several faults could explain a reading, the report says that the cause is uncertain.
5. Every pin that reads wrong is covered by exactly one note: its own, its door's, its splice's or
   the dead cable's. No note is about a pin that reads right.
6. A damaged or empty recording is never taken for a pass.
7. Testing the same cable again never makes its fault look like a recurring one.
8. Each line of a recording is checked exactly once, and reported in order.
9. A list without splices gives the same patterns and reports as it did before there were splices,
   just as fast. The exceptions are a silent door's note, the note that points to the patterns, the
   order of the names in an "It reads as a short" note, and that a row with a line break is refused.
10. In a list that's accepted, every nonblank line below the headings is a wire or leg that gets
    tested.
11. A recording that's seen to change while it's read never gives an exit code of 0.

## Other rules
### Settled by the owner
- **The tester.** A pin with no signal reads off, and shorted wires read on when any of them is on.
- **The files.** The wiring list is CSV, and patterns and readings are hexadecimal text.
- **"Uncertain"** means that the cable's readings don't settle which wires reach that pin, or that no
  plain break, crossing or short accounts for it.
- **"Broken"** means that a wire's signal arrives nowhere. A wire that's on an unlisted controller
  pin, or beyond the last pin that's read, looks the same. A leg has its own rule, below.
- **A garbled pin** is uncertain, and can make another pin's cause uncertain too. Its own wire may be
  in a short elsewhere, or it may show all the on bits of a silent pin's wire. But a wire that sits
  loosely on an unused pin is called broken at its own, beside an uncertain note on the unused one.
- **A silent door with a crossed or uncertain pin** keeps its pins' notes, since its wires may not be
  open.
- **A retest.** A cable that fails, is repaired and then passes still gives an exit code of 1.
- **Legs with a blank door** aren't on the same door. If they have a choice of partners, they're
  uncertain and not crossed.
- **A silent leg whose signal no pin could have** says "Check splice S2." That happens when no leg
  reads right and they don't all read the same.

### Splices
- Rows with the same label in the `splice` column are the legs of one wire. Labels are trimmed like
  any cell, and compared exactly. A blank label, or one that no other row has, is an ordinary wire.
- The list is refused, with the later line, if rows share a label but not `from`, share `from` but not
  a nonblank label, or share `to`.
- A wrong pin's note follows the first of these that applies.
  1. A cable with no signal anywhere gets a single note for all its doors.
  2. If all of a splice's legs show the same wrong reading, the splice gets one note in place of
     theirs. It's "shorted" if that would be a plain short were the splice one pin, and otherwise
     uncertain. These notes come first, by controller pin. Other notes then name the splice in place
     of those legs, and before any pins. An "It reads as a short" note has its own order, below.
  3. A silent leg is broken if another leg reads right, and no pin outside the splice shows its exact
     signature.
  4. Two remaining pins that show each other's signatures, one or both of them legs, are crossed. An
     ordinary wire's signature has to show on just one pin. Where either has a choice of partners,
     they have to be on the same door, and neither may have another choice there. Pairing some legs
     doesn't narrow the others' choices.
  5. An unused pin that shows a splice's signature, while all its legs read right, is shorted to it.
  6. Any other wrong leg is uncertain, and so is any other pin that wrongly shows a splice's signature.
  7. Other pins are diagnosed as in a cable without splices. A splice whose exact signature arrives
     anywhere isn't suspected of being in a short. If it is suspected, and has no note of its own, all
     its legs are named.
- A leg's "It has the wire for" note always ends "and its own may be broken, loose, shorted or on
  another pin." An ordinary wire's ends "and its own may be broken, loose or shorted."
- A leg's fault recurs by its pin. One whose note has a splice as its subject, or as part of a short,
  counts once under that splice, and differs from any on a leg. In a tie, splices come before pins, by
  controller pin.

### Silent doors
- A door's pins are those of all the rows with its number, legs included. They needn't be neighbors.
  Rows with a blank door belong to none.
- If a door has two or more pins, and each would have its own note of "broken", the door gets one note
  where theirs would have stood: "door 2: broken. All 3 wires are open, so check its plug and its
  branch." For two it says "All 2 wires".
- So a dead cable keeps its single note. A silent door keeps its pins' notes if it has a leg of a
  splice that gets one note, or a pin that's crossed or uncertain.
- A silent door's faults recur by pin, like any other breaks.

### The rest
- A signature has at most 16 bits, which tell 12,870 wires apart, so pins are numbered up to 12,870.
- The patterns depend only on which controller pins are used. Reordering or renaming rows keeps them,
  but after adding or removing a wire they have to be loaded again.
- The wiring list's columns may be in any order or case, and separated by commas, semicolons, tabs or
  bars. Extra ones are ignored, but no two may have the same heading.
- A quoted heading may span lines, unless a digit follows an LF. That's taken for a stray
  quote, and the list is refused.
- A controller pin that isn't listed is never driven. A pin at the door end that isn't listed has to
  stay off, and so does the padding.
- A reading has just enough bytes for the highest `to` pin. Any other length is a damaged line.
- A serial number is one word of visible characters, so a line is damaged if its serial number has,
  say, a zero-width or no-break space. They're compared byte for byte: lk-1 and LK-1 are two cables.
- Blank lines are skipped, and there are no comments. Any line may begin with a byte order mark, so
  recordings can be joined.
- A damaged line or an unreadable file is reported on standard error, the rest is still checked, and
  the summary says INCOMPLETE.
- If the report can't be written, standard error says so. A closed pipe ends the program with 141.
- A recording has no end marker, so one that was cut off just between two lines looks whole.
- A file is read up to the size it had when it was opened. If it changes meanwhile, the cables that
  were read are still reported and counted. Renaming or removing it, or giving its name to another
  file, isn't a change.
- The diagnosis errs toward "uncertain". It may say so of overlapping shorts that a full search could
  have told apart.
- A note names at most eight other pins or splices, and then says how many more there are.
- An "It reads as a short" note first names those of its pins and splices that show that same reading,
  and then the others. Each group has its splices first, and then its pins by number. The limit of
  eight applies afterwards.
- A fault recurs if two or more serial numbers have the same kind of fault on the same pins. The
  commonest is listed first. The totals of tested, passed and failed do count each retest.
