# Notes

## Open questions
SPEC.md doesn't describe the tester or its files, so these answers are ours.
- **What does the tester read at a fault?** We assume that a pin with no signal reads off, and that
  shorted wires read on when any of them is on. Another kind of tester would pass and fail the same
  wires, but most causes would come out as uncertain.
- **What files does the workshop have?** We chose a CSV wiring list, and hexadecimal text for patterns
  and readings.
- **Are any wires spliced on purpose?** We assume not, and refuse a list that uses a pin twice.
- **When could "several faults explain a reading"?** We take it to mean that the cable's readings don't
  settle which wires reach that pin, or that no plain break, crossing or short accounts for it.

## Rules that must always hold
1. Every wire gets a distinct signature with the same number of on bits.
2. A cable passes only if every pin shows exactly its expected signature, and then it always does.
3. A short or a break never looks like a good wire.
4. When several faults could explain a reading, the report says that the cause is uncertain.
5. Every pin that reads wrong gets one repair note, under its own door, and no other pin gets one.
   A cable with no signal anywhere gets a single note for all its doors.
6. A damaged or empty recording is never taken for a pass.
7. Testing the same cable again never makes its fault look like a recurring one.
