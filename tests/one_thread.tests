import barrel { BadAddress, Config, InputTooLarge, InvalidProgram, Output, Word }
import ./helpers { finished, small, unfinished }

fn computed(mnemonic: Str, left: u32, right: u32) -> u32 {
  operand = each("r2", "{right}")
  source = "move r1, {left}\nmove r2, {right}\n{mnemonic} r3, r1, {operand}\nemit r3\nhalt"
  finished(source).results()[0]
}

test "arithmetic is unsigned, and wraps at 32 bits" {
  (mnemonic, left, right, expected) = each(
    ("add", 0xffff_ffff, 3, 2),
    ("sub", 1, 2, 0xffff_ffff),
    ("mul", 0x8000_0003, 2, 6),
    ("and", 0b1100, 0b1010, 0b1000),
    ("or", 0b1100, 0b1010, 0b1110),
    ("xor", 0b1100, 0b1010, 0b0110),
    ("shl", 3, 31, 0x8000_0000),
    ("shl", 3, 33, 6),
    ("shr", 0x8000_0000, 31, 1),
    ("shr", 8, 32, 8),
  )

  expect computed(mnemonic, u32(left), u32(right)) == expected
}

// Whether the branch is taken when its first register is less than, equal to and above its second.
fn taken(mnemonic: Str) -> List<Bool> {
  [4, 5, 0xffff_ffff].map(left => {
    source = "move r1, {left}\nmove r2, 5\n{mnemonic} r1, r2, end\nemit 0\nend: halt"
    finished(source).outputs.is_empty()
  })
}

test "branches compare without sign" {
  expect taken("beq") == [false, true, false]
  expect taken("bne") == [true, false, true]
  expect taken("blt") == [true, false, false]
  expect taken("bge") == [false, true, true]
}

test "r0 stays 0" {
  expect finished("move r0, 5\nemit r0\nload r0, [0]\nemit r0\nhalt", [9]).results() == [0, 0]
}

test "load and store ignore the full bit" {
  report =
    finished("load r1, [0]\nstore r1, [7]\nstore r0, [0]\nload r2, [r1 + 2]\nemit r2\nhalt", [5])
  expect report.results() == [5]
  expect report.memory[0] == Word { value: 0, is_full: true }
  expect report.memory[7] == Word { value: 5, is_full: false }
}

test "a lone thread leaves its latencies unused" {
  report = finished("move r1, 1\nload r1, [0]\nemit 6\nhalt")
  expect report.outputs == [Output { cycle: 12, slot: 0, value: 6 }]
  expect (report.cycles, report.used_cycles(), report.unused_cycles()) == (15, 4, 11)
  expect report.utilization() == 4.0 / 15.0
}

test "an address outside memory stops the run, and keeps its results" {
  stop = unfinished("emit 1\n{each("load", "store")} r1, [8]\nhalt")
  expect stop.cause == :bad_address(BadAddress { slot: 0, pc: 1, address: 8 })
  expect stop.report.results() == [1]
  expect "{stop}"
    == "stopped after 3 cycles: instruction 1 in slot 0 used address 8, but memory_words is 8"
}

test "a machine may have no memory" {
  report = finished("emit 7\nhalt", config: Config { memory_words: 0, max_cycles: 1000 })
  expect report.results() == [7] and report.cycles == 5
  expect report.memory.is_empty()
}

test "a bad address in the last cycle allowed is reported as a bad address" {
  stop = unfinished("load r1, [0]\nhalt", config: Config { memory_words: 0, max_cycles: 1 })
  expect stop.cause == :bad_address(BadAddress { slot: 0, pc: 0, address: 0 })
  expect stop.report.cycles == 1
}

test "a run may take exactly max_cycles" {
  expect finished("emit 1\nhalt", config: Config { ..small, max_cycles: 3 }).cycles == 3
  limit = each(0, 1, 2)
  stop = unfinished("emit 1\nhalt", config: Config { ..small, max_cycles: limit })
  expect stop.cause == :out_of_cycles and stop.report.cycles == limit
}

test "a run of no cycles has used none of them" {
  report = unfinished("halt", config: Config { ..small, max_cycles: 0 }).report
  expect (report.used_cycles(), report.unused_cycles()) == (0, 0)
  expect report.utilization() == 0.0
}

test "a limit's message names its setting" {
  stop = unfinished("top: jump top", config: Config { ..small, max_cycles: 5 })
  expect "{stop}" == "stopped after 5 cycles: the run reached max_cycles"
  refusal = InputTooLarge { input_words: 9, memory_words: 8 }
  expect "{refusal}" == "the input has 9 words, but memory_words is 8"
}

test "the input has to fit in memory" {
  expect finished("halt", [1; 8]).memory.all(word => word.is_full)
  expect finished("halt", [1; 9]) fails InputTooLarge { input_words: 9, memory_words: 8 }
}

test "a bad program is refused whole, even if no thread would reach the fault" {
  halt = barrel.assemble("halt")
  expect barrel.run(halt + [0]) fails InvalidProgram.partial_instruction
  expect barrel.run(halt + [21, 0, 0, 0, 0, 0, 0, 0]) fails InvalidProgram.unknown_opcode(1)
  expect finished("halt\njump end\nend:") fails InvalidProgram.target_outside_program(1)
  expect finished("") fails InvalidProgram.runs_past_end
}

test "the longest latencies are timed exactly" {
  config = Config {
    pipeline_latency: 65_534,
    memory_latency: 65_535,
    memory_words: 1,
    max_cycles: 200_000,
  }

  expect finished("load r1, [0]\nemit r1\nhalt", config: config).cycles == 65_535 + 65_534 + 1
}

test "a program that mixes CR LF with LF runs whole" {
  report = finished("emit 1 ; c\r\nemit 2\nhalt", config: Config {})
  expect report.results() == [1, 2] and report.cycles == 9
}

test "a label may be named like a register or an instruction" {
  report =
    finished("jump r1\nhalt: halt\nr1: emit 5\njump halt", config: Config { max_cycles: 1000 })
  expect report.results() == [5] and report.cycles == 13
}
