# Reviews

## 2027-01-08, at 8d52239
**No bug found.**

### What was tried
The package was called from a separate project that imports it.
- About 23,000 runs of random programs were compared with a new model in Python. The traces, reports and causes all agreed, and `run` agreed with `run_traced`. They had 1 to 128 threads, many waiting on one word, touching regions, busy banks and express slots. They ended in all five ways, and some were run again with `max_cycles` at their last cycle and one short of it.
- The assembler gave the expected bytes for a million labeled lines, in 0.7 s. It was also given 52 odd texts, such as numbers past 64 bits, labels named like registers or opcodes, and unusual white space.
- The limits: 0 and 2^28 words (3.5 GB), the longest latencies and bank lines for a billion cycles, and a runaway `emit` (242 MB). No setting made a run unduly slow. A run with all 2^32 words needs more memory than there was.
- README.md's examples run, and the demo prints its tables. An importer's `claim never panics` is proved.

### For the owner to decide
*All five have since been settled. The first four stay as built, and a lone CR is now refused.*

README.md or NOTES.md describes each of these, but each could hurt a user. A slash parts the lines of a program.

1. **Should the express thread always go first?** The ticket says so, but it's held back to keep rule 5, which is the open question in NOTES.md. So the lane does almost nothing for short instructions on a busy core, **and on a full one it does almost nothing for loads either**. An engineer could conclude that priority doesn't help. These are the cycles from one of slot 0's issues to the next in the ticket's case 6, with ten loads or ten adds in place of its two loads, and `max_cycles` 40,000:

   | Other threads | `load` (latency 100), no lane | With the lane | `add` (latency 4), no lane | With the lane |
   |-|-|-|-|-|
   | 90 | 181 | 100 | 91 | 88 |
   | 110 | 111 | 108 | 111 | 108 |
   | 127 | 128 | 125 | 128 | 125 |

2. **Should `max_cycles` have a default?** On the defaults, `t: jump t` runs until it's stopped from outside.
3. **Should a `memory_words` that the host has no room for be refused?** `halt` with 2^32 words, under an 8 GB cap, ended the calling program with "The program ran out of memory", and no failure to catch.
4. **Should a report show that a `store` overwrote a produced value?** `move r1, 7 / produce r1, [0] / store r0, [0] / consume r2, [0] / emit r2 / halt` gives [0]. That's the settled rule, but nothing says that the 7 was lost.
5. **Should `assemble` refuse a lone CR in a comment?** `"emit 1 ; c\remit 2\nhalt"` is assembled without its `emit 2`, and with no warning. It takes a file with mixed line endings.

### What the proofs let through
Each of these slips was planted in a scratch copy. It passed all 220 claims, and failed the tests against the model. The committed code has none of them.
- A run's length has one `pipeline_latency` added after its last `halt`.
- A run whose threads have all halted fails with a `bad_address` that no instruction used.
- A `consume` sets the word that it empties to 0.

## 2027-01-08, a second review, at 7082ad1
**No bug found,** and nothing to add to the five questions for the owner above.

### What was tried
This review looked where the first didn't, mostly from a separate project that imports the package.
- **Known answers.** A prime sieve of up to 127 stages, a pipeline sort with many ties and a CRC-32 with a thread for each byte agreed with Python in 120 runs, on random latencies, regions and express slots. The CRC also ran on as few as 2 slots.
- **Raw bytes.** 20,000 programs were written without the assembler, with junk in their unused fields, and many were damaged, cut short or doubled. All 9,569 valid ones ran, and each of the rest was refused with the right reason and instruction number.
- **One setting changed,** on 3,000 of those. Reversing the regions only reversed their part of the report. Regions with no busy time and plain memory's latency changed no trace or result, and nor did an express slot that no thread used. The slots' stalls added up to the banks', and a report's methods matched its counts and its trace.
- **Other ways to call it.** About 8,000 cases gave the same answers from tasks, from `tasks.isolated`, from `parallel.map`, and with `run` called inside `run_traced`'s closure. So did development, release and JavaScript builds.
- **Sweeps and memory.** Thirty runaway emitters in a row peaked at 242 MB, as one does, and ten with the largest regions at 249 MB. Ten ran under README.md's cap of 730 MB. Memory didn't grow over 20,000 deadlocked runs. A word took 13 bytes.
- **Long runs.** Runs of 4.6 and 9.2 billion cycles finished. In the second, the bank's count of accesses was right, and its 1.2 trillion stalled cycles matched the slots'.
- **Whether the lane can slow its own thread.** Ten loads never took longer with it than without, among 1 to 127 other threads that jumped or loaded, with or without a busy bank.
- **Speed.** The benchmark is about as fast as it was before each of the last three tickets. Its best of five runs is within 10% or faster, on a noisy machine.
- **The assembler** didn't panic on 30,000 damaged copies of demo/switch.asm, or on 16,900 pairs of characters and words. It accepts a byte order mark.
- **The demo** counted right with every packet sent to one port, at the edges of a burst, and with more threads than slots. Its tables match README.md line for line.
