// A cycle-exact simulator of a barrel processor whose memory words are each full or empty.
//
// README.md describes the machine and its instruction set.

pub module

import ./machine/config as settings
import ./machine/core
import ./machine/memory
import ./machine/region
import ./machine/report
import ./machine/slots
import ./machine/timing
import ./machine/usage
import ./program/assembler
import ./program/format

pub type Config = settings.Config
pub type Latency = timing.Latency
pub type SlotCount = settings.SlotCount
pub type WordCount = settings.WordCount
pub type Region = region.Region
pub type BankCount = region.BankCount
pub type Stripe = region.Stripe
pub type BusyTime = timing.BusyTime

pub type Report = report.Report
pub type Output = report.Output
pub type Issue = report.Issue
pub type Slot = slots.Slot
pub type SlotUsage = usage.SlotUsage
pub type RegionUsage = usage.RegionUsage
pub type BankUsage = usage.BankUsage
pub type Word = memory.Word

pub type InvalidLine = assembler.InvalidLine
pub type Problem = assembler.Problem
pub type InvalidProgram = format.InvalidProgram
pub type InvalidRegion = region.InvalidRegion
pub type RegionFault = region.RegionFault
pub type Unfinished = report.Unfinished
pub type Cause = report.Cause
pub type BadAddress = report.BadAddress
pub type TooManyOutputs = report.TooManyOutputs
pub type Waiter = report.Waiter
pub type Need = report.Need

pub data InputTooLarge { input_words: Size, memory_words: Size }

pub InputTooLarge is Shown {
  fn text(self) -> Text {
    "the input has {@input_words} words, but memory_words is {@memory_words}"
  }
}

// Turns assembly text into program bytes.
pub fn assemble(source: Str) -> List<u8> fails InvalidLine { assembler.assemble(source) }

// Runs a program until all of its threads have halted. The first thread starts at instruction 0.
// Memory begins with the input, in full words, and the rest of it is empty.
pub fn run(program: [u8], input: [u32] = [], config: Config = Config {}) -> Report
    fails InvalidProgram | InputTooLarge | InvalidRegion | Unfinished {
  claim never panics
  claim terminates
  claim (fails InvalidProgram(_)) == (format.decode(program) fails)
  claim if fails InputTooLarge(_) { input.size > config.memory_words }
  claim if fails InvalidRegion(refused) {
    input.size <= config.memory_words
      and region.is_first_at_fault(config.regions, refused.index, config.memory_words)
  }

  claim before core.run(_, _, _, _) { region.all_fit(config.regions, config.memory_words) }
  claim if succeeds { config.allows_report(result) }
  claim if fails Unfinished(stop) { config.allows_report(stop.report) and config.explains(stop) }

  // The core is given just what the caller gave, and the caller gets just what the core gave back.
  claim before core.run(decoded, words, machine, _) {
    format.spells(program, decoded.code) and words == input and machine == config
  }

  claim if succeeds { last core.run returned ended and ended == result }
  claim if fails Unfinished(stop) {
    any core.run failed ended { ended == stop }
  }

  run_traced(program, input, config, _ => {})
}

// Runs a program as run does, and calls on_issue for each cycle that's used.
pub fn run_traced(program: [u8], input: [u32], config: Config, on_issue: fn(Issue)) -> Report
    fails InvalidProgram | InputTooLarge | InvalidRegion | Unfinished {
  decoded = format.decode(program)
  if input.size > config.memory_words {
    fail InputTooLarge { input_words: input.size, memory_words: config.memory_words }
  }

  region.check_regions(config.regions, config.memory_words)
  core.run(decoded, input, config, on_issue)
}
