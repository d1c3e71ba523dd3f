// What a run gives back: its results, its slot usage, and why it stopped if it didn't finish.

import ./memory { Word }
import ./slots { Slot }
import ./usage { BankUsage, RegionUsage, SlotUsage }

pub data Report {
  // What the threads emitted, in order.
  outputs: List<Output>,
  // Every word, as the run left it.
  memory: List<Word>,
  // The length of the run. Each cycle is one chance to issue an instruction.
  cycles: Int,
  // One entry for each thread slot.
  slots: List<SlotUsage>,
  // One entry for each region, in the order given.
  regions: List<RegionUsage> = [],
}

pub data Output { cycle: Int, slot: Slot, value: u32 }

// One line of a trace: in this cycle, the thread in this slot issued the instruction numbered pc.
pub data Issue { cycle: Int, slot: Slot, pc: Size }

// The emitted values alone.
pub fn Report.results(self) -> List<u32> { @outputs.map(output => output.value) }

pub fn Report.used_cycles(self) -> Int { @slots.sum(usage => usage.issued) }

pub fn Report.unused_cycles(self) -> Int { @cycles - @used_cycles() }

// The share of the cycles in which an instruction issued, from 0 to 1.
pub fn Report.utilization(self) -> F64 { @share_of_run(@used_cycles()) }

// The share of the cycles in which one of this report's banks was busy, from 0 to 1.
pub fn Report.bank_utilization(self, bank: BankUsage) -> F64 { @share_of_run(bank.busy) }

fn Report.share_of_run(self, cycles: Int) -> F64 {
  if @cycles == 0 { 0.0 } else { F64(cycles) / F64(@cycles) }
}

// A run that ended before every thread had halted, with its report up to that point.
pub data Unfinished { cause: Cause, report: Report }

pub type Cause =
  | out_of_cycles
  | bad_address(BadAddress)
  | deadlock(List<Waiter>)
  | too_many_outputs(TooManyOutputs)

// A thread that's in a queue, with the instruction that put it there and the cycle when it did.
pub data Waiter { slot: Slot, pc: Size, since: Int, need: Need }

// What a spawn, a consume or a produce is waiting for. The number is the word's address.
pub type Need = free_slot | full_word(u32) | empty_word(u32)

pub data BadAddress { slot: Slot, pc: Size, address: u32 }

// The emit that would have passed max_outputs.
pub data TooManyOutputs { slot: Slot, pc: Size }

pub Unfinished is Shown {
  fn text(self) -> Text {
    reason: Text = match @cause {
      :out_of_cycles => "the run reached max_cycles"
      :bad_address(bad) => "instruction {bad.pc} in slot {bad.slot} used address {bad.address}, "
        + "but memory_words is {@report.memory.size}"
      :deadlock(waiters) => "deadlock, with {waiters.size.with_noun("thread", "threads")} waiting"
      :too_many_outputs(emit) => "instruction {emit.pc} in slot {emit.slot} tried to emit, "
        + "but max_outputs is {@report.outputs.size}"
    }

    "stopped after {@report.cycles.with_noun("cycle", "cycles")}: {reason}"
  }
}
