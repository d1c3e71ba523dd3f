# Notes

## Open questions
None.

## Rules that must always hold
1. No produced value is taken by two consuming loads, and none is lost unless the program stores over it.
2. Threads that wait on a word are served in the order in which they arrived.
3. A thread never has two instructions in flight.
4. A cycle goes unused only when no thread is ready.
5. A ready thread is never starved: no other thread issues twice before it does.
6. No program bytes can make the package panic, and a run that stops early says why. The one exception is that the host has to have room for the program and the input, and for the `memory_words` and `max_outputs` that the caller chose.
7. A run never has more outputs than `max_outputs`, and never drops one without stopping and saying so.
8. A run stops for too many outputs only at an `emit` that would pass the limit.
9. No program can make a run's memory grow past what the caller's settings allow.
10. A bank never works on two accesses in one cycle.
11. A bank never lets one access overtake another.
12. A bank is never idle while an access is stalled at it.
13. The express thread gets no better place in a queue, or at a bank, than its arrival gives it.
14. In text that `assemble` accepts, every instruction is assembled, and a comment hides nothing past the next CR or LF.
15. When text with no lone CR is refused, no earlier line has a mistake.

These hold with any regions and any express slot. A stalled thread's instruction is in flight, so the thread isn't ready, and is never part of a deadlock.

## Other rules
- An emptied word keeps its last value, which `load` and the report still show.
- An instruction with a bad address, or an `emit` that would pass `max_outputs`, counts as issued, uses its cycle and is traced. It changes no register or word, and adds no output.
- A run that finishes, or stops for another cause, in exactly `max_cycles` isn't reported as out of cycles.
- A wait that the end of a run cuts short still counts in `waited`.
- A region with several faults is refused for the first of these: it has no words, it reaches past memory, it overlaps an earlier one, it's the seventeenth.
- A bank whose `busy_time` is 0 works in no cycle, so an instruction's access and that of the waiter it serves both start at once.
- A region may have more banks than its words can reach. The report lists them all.
- While rule 5 holds the express thread back, the scan goes on as usual among the other slots. The express thread issues as soon as the rule allows, and that doesn't move the scan either.
- Rule 5 is about threads, so a new thread in the express slot is never held back for the issues of the one before it.
- In a run of no cycles, a bank's utilization is 0.
- A field that an opcode doesn't use is ignored, but a register number above 15 is always refused.
- Assembly is case-sensitive.
- A value or an address that starts with a register and a minus sign is refused as a subtraction, whatever follows. But an address without its square brackets is refused for that first.
- `assemble` doesn't check how a program ends, or that a label has an instruction after it. Those are left to `run`.
