# Notes

## Open questions
- **Should a run limit its outputs by default?** It doesn't, so `top: emit 1` and `jump top` fill the host's memory and end the importing program, with no report. `max_cycles` bounds that only to 24 bytes a cycle. The alternative is a `max_outputs` setting with its own `Cause`, whose default would refuse some long runs that work today.
- **Does "slot usage" mean issue slots or thread slots?** A report gives both: the cycles that were used and unused, and what each thread slot did.
- **May a lone thread issue in two cycles in a row?** The spec asks for a different thread each cycle, and also that no cycle is wasted while one is ready. Both hold only if an instruction takes at least two cycles, so a latency of 1 isn't offered.
- **Does every load and store synchronize?** Here `consume` and `produce` do. There are also a `load` and a `store` that ignore the full bit, since threads couldn't otherwise share a routing table. So a `store` can overwrite a produced value that nobody has taken yet, and never wakes a waiting consumer.
- **Is "a hundred threads" exact?** It's read as "at least". The core has 128 thread slots.

## Rules that must always hold
1. No produced value is taken by two consuming loads, and none is lost unless the program stores over it.
2. Threads that wait on a word are served in the order in which they arrived.
3. A thread never has two instructions in flight.
4. A cycle goes unused only when no thread is ready.
5. A ready thread is never starved: no other thread issues twice before it does.
6. No program bytes can make the package panic, and a run that stops early says why, unless the host's memory runs out.

## Other rules
- An emptied word keeps its last value, which `load` and the report still show.
- An instruction with a bad address counts as issued, and changes no register or word.
- A run that finishes or deadlocks in exactly `max_cycles` isn't reported as out of cycles.
- A wait that the end of a run cuts short still counts in `waited`.
- A field that an opcode doesn't use is ignored, but a register number above 15 is always refused.
- Assembly is case-sensitive, and a line ends with LF or CR LF, but not with a CR alone.
- `assemble` doesn't check how a program ends, or that a label has an instruction after it. Those are left to `run`.
