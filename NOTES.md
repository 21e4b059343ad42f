# Notes

## Open questions
SPEC.md doesn't describe the tester or its files, so these answers are ours.
- **What does the tester read at a fault?** We assume that a pin with no signal reads off, and that
  shorted wires read on when any of them is on. Another kind of tester would pass and fail the same
  wires, but most causes would come out as uncertain, and some would be wrong: if off wins in a short,
  two wires with no on bit in common are both called broken.
- **What files does the workshop have?** We chose a CSV wiring list, and hexadecimal text for patterns
  and readings.
- **Are any wires spliced on purpose?** We assume not, and refuse a list that uses a pin twice.
- **When could "several faults explain a reading"?** We take it to mean that the cable's readings don't
  settle which wires reach that pin, or that no plain break, crossing or short accounts for it.
- **Should "broken" be said less often?** We say it when a wire's signal arrives nowhere. A wire that's
  on an unlisted controller pin, or beyond the last pin that's read, looks the same. The alternative is
  to call every break uncertain, or to word it as "broken or misplaced".
- **Should a garbled pin cast doubt on the cable's other notes?** We only call that pin uncertain. So a
  wire that sits loosely on an unused pin is called broken at its own, beside an uncertain note on the
  unused one. The alternative is to call every cause in such a cable uncertain.
- **Should a cable that's repaired and then passes still give an exit code of 1?** It does, since each
  test counts. The alternative is to go by each serial number's last test.

## Rules that must always hold
1. Every wire gets a distinct signature with the same number of on bits.
2. A cable passes only if every pin shows exactly its expected signature, and then it always does.
3. A short or a break never looks like a good wire.
4. When several faults could explain a reading, the report says that the cause is uncertain.
5. Every pin that reads wrong gets one repair note, under its own door, and no other pin gets one.
   A cable with no signal anywhere gets a single note for all its doors.
6. A damaged or empty recording is never taken for a pass.
7. Testing the same cable again never makes its fault look like a recurring one.
8. Each line of a recording is checked exactly once, and reported in order.

## Other rules
- A signature has at most 16 bits, which tell 12,870 wires apart, so pins are numbered up to 12,870.
- The patterns depend only on which controller pins are used. Reordering or renaming rows keeps them,
  but after adding or removing a wire they have to be loaded again.
- The wiring list's columns may be in any order or case, and separated by commas, semicolons, tabs or
  bars. Extra ones are ignored, but no two may have the same heading.
- A quoted cell may span lines, unless it also has enough separators for a whole row, or it's a heading
  and a digit follows the line break. Those are taken for stray quotes, such as ditto marks, and the
  list is refused.
- A controller pin that isn't listed is never driven. A pin at the door end that isn't listed has to
  stay off, and so does the padding.
- A reading has just enough bytes for the highest `to` pin. Any other length is a damaged line.
- A serial number is one word of visible characters, so a line is damaged if its serial number has,
  say, a zero-width or no-break space. They're compared byte for byte: lk-1 and LK-1 are two cables.
- Blank lines are skipped, and there are no comments. Any line may begin with a byte order mark, so
  recordings can be joined.
- A damaged line or an unreadable file is reported on standard error, the rest is still checked, and
  the summary says INCOMPLETE.
- If the report can't be written, standard error says so. A closed pipe ends the program with 141.
- A recording has no end marker, so one that was cut off just between two lines looks whole.
- A file is read up to the size it had when it was opened. If it becomes shorter, that's an error.
- The diagnosis errs toward "uncertain". It may say so of overlapping shorts that a full search could
  have told apart.
- A note names at most eight other pins, and then says how many more there are.
- A fault recurs if two or more serial numbers have the same kind of fault on the same pins. The
  commonest is listed first. The totals of tested, passed and failed do count each retest.
