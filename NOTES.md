# Notes

## Open questions
- **Does "slot usage" mean issue slots or thread slots?** A report gives both: the cycles that were used and unused, and what each thread slot did.
- **May a lone thread issue in two cycles in a row?** The spec asks for a different thread each cycle, and also that no cycle is wasted while one is ready. Both hold only if an instruction takes at least two cycles, so a latency of 1 isn't offered.
- **Does every load and store synchronize?** Here `consume` and `produce` do. There are also a `load` and a `store` that ignore the full bit, since threads couldn't otherwise share a routing table. So a `store` can overwrite a produced value that nobody has taken yet.
- **Is "a hundred threads" exact?** It's read as "at least". The core has 128 thread slots.

## Rules that must always hold
1. No produced value is taken by two consuming loads, and none is lost unless the program stores over it.
2. Threads that wait on a word are served in the order in which they arrived.
3. A thread never has two instructions in flight.
4. A cycle goes unused only when no thread is ready.
5. A ready thread is never starved: no other thread issues twice before it does.
6. No program bytes can make the package panic, and a run that stops early says why.

## Other rules
- An emptied word keeps its last value, which `load` and the report still show.
- An instruction with a bad address counts as issued, and changes no register or word.
- A run that finishes or deadlocks in exactly `max_cycles` isn't reported as out of cycles.
- A wait that the end of a run cuts short still counts in `waited`.
- A field that an opcode doesn't use is ignored, but a register number above 15 is always refused.
- Assembly is case-sensitive. `assemble` doesn't check how a program ends, which is left to `run`.
