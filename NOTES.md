# Notes

## Open questions
None.

## Rules that must always hold
1. No produced value is taken by two consuming loads, and none is lost unless the program stores over it.
2. Threads that wait on a word are served in the order in which they arrived.
3. A thread never has two instructions in flight.
4. A cycle goes unused only when no thread is ready.
5. A ready thread is never starved: no other thread issues twice before it does.
6. No program bytes can make the package panic, and a run that stops early says why. The one exception is that the host has to have room for the program and the input, and for the `memory_words` and `max_outputs` that the caller chose.
7. A run never has more outputs than `max_outputs`. An `emit` that would pass the limit stops the run and says so, and nothing else stops a run for too many outputs, so no output is dropped silently.
8. No program can make a run's memory grow past what the caller's settings allow.
9. A bank takes its accesses in turn: it never works on two in one cycle, never lets one overtake another, and is never idle while one is stalled at it.
10. The express thread gets no better place in a queue, or at a bank, than its arrival gives it.
11. In text that `assemble` accepts, every instruction is assembled, and a comment hides nothing past the next CR or LF.
12. When text with no lone CR is refused, no earlier line has a mistake.

## Other rules
- An emptied word keeps its last value, which `load` and the report still show.
- An instruction with a bad address, or an `emit` that would pass `max_outputs`, counts as issued, uses its cycle and is traced. It changes no register or word, and adds no output.
- A run that finishes, or stops for another cause, in exactly `max_cycles` isn't reported as out of cycles.
- A wait that the end of a run cuts short still counts in `waited`.
- A region with several faults is refused for the first of these: it has no words, it reaches past memory, it overlaps an earlier one, it's the seventeenth.
- A bank whose `busy_time` is 0 works in no cycle, so an instruction's access and that of the waiter it serves both start at once.
- A region may have more banks than its words can reach. The report lists them all.
- Regions take about 110 bytes of the host's memory for each bank, counting the report, and 16 for each cycle of the longest possible delay, which is a region's `latency` plus 128 times its `busy_time`. How many words they cover makes no difference.
- Rule 5 is about threads, so a new thread in the express slot is never held back for the issues of the one before it.
- In a run of no cycles, a bank's utilization is 0.
- A field that an opcode doesn't use is ignored, but a register number above 15 is refused even there.
- On one line, a mistake in the label is reported ahead of one in the instruction. Of several lone CRs, the first is reported.
- Using a label is no mistake if any line has that label, even a line that's refused.
- A value or an address that starts with a register and a minus sign is refused as a subtraction, whatever follows. But an address without its square brackets is refused for that first.
- `assemble` doesn't check how a program ends, or that a label has an instruction after it. Those are left to `run`.
