// The instruction set, and its encoding as bytes. Every instruction takes eight:
//
//   1 byte   the opcode
//   3 bytes  the register numbers d, a and b
//   4 bytes  the immediate, lowest byte first
//
// A field that an opcode doesn't use is ignored, though a register number must still be in range.

// These bytes come from outside, so every index and sum here has to be proved safe.
must not panic

pub const register_count = 16
const instruction_size = 8

pub type Register = u8 where it < register_count

// What an operand means, and the fields that hold it.
pub type Operand =
  | register_d
  | register_a
  | register_b
  | value    // Register b plus the immediate.
  | address  // Register a plus the immediate.
  | target   // The immediate, as the number of an instruction.

// An opcode's byte is its position, so new ones go at the end.
pub table Opcode  | mnemonic: Str | operands: [Operand] {
  halt            | "halt"        | []
  move            | "move"        | [:register_d, :value]
  add             | "add"         | [:register_d, :register_a, :value]
  subtract        | "sub"         | [:register_d, :register_a, :value]
  multiply        | "mul"         | [:register_d, :register_a, :value]
  bit_and         | "and"         | [:register_d, :register_a, :value]
  bit_or          | "or"          | [:register_d, :register_a, :value]
  bit_xor         | "xor"         | [:register_d, :register_a, :value]
  shift_left      | "shl"         | [:register_d, :register_a, :value]
  shift_right     | "shr"         | [:register_d, :register_a, :value]
  jump            | "jump"        | [:target]
  branch_equal    | "beq"         | [:register_a, :register_b, :target]
  branch_unequal  | "bne"         | [:register_a, :register_b, :target]
  branch_less     | "blt"         | [:register_a, :register_b, :target]
  branch_at_least | "bge"         | [:register_a, :register_b, :target]
  load            | "load"        | [:register_d, :address]
  store           | "store"       | [:register_b, :address]
  consume         | "consume"     | [:register_d, :address]
  produce         | "produce"     | [:register_b, :address]
  spawn           | "spawn"       | [:target]
  emit            | "emit"        | [:value]
}

pub data Instruction {
  opcode: Opcode,
  d: Register = 0,
  a: Register = 0,
  b: Register = 0,
  immediate: u32 = 0,
}

// Code that has passed decode.
pub type Program { pub readonly code: List<Instruction> }
  claim is_runnable(@code)

// A number is that of the instruction at fault, counting from 0.
pub type InvalidProgram =
  | partial_instruction
  | unknown_opcode(Size)
  | unknown_register(Size)
  | target_outside_program(Size)
  | runs_past_end

pub InvalidProgram is Shown {
  fn text(self) -> Text {
    match self {
      :partial_instruction => "the program's size isn't a multiple of {instruction_size} bytes"
      :unknown_opcode(pc) => "instruction {pc} has an unknown opcode"
      :unknown_register(pc) => "instruction {pc} names a register above r{register_count - 1}"
      :target_outside_program(pc) => "instruction {pc} has a target outside the program"
      :runs_past_end => "the program doesn't end with a halt or a jump"
    }
  }
}

pub fn encode(code: [Instruction]) -> List<u8> {
  var bytes = List<u8>()
  for instruction in code {
    bytes.extend([u8(Int(instruction.opcode)), instruction.d, instruction.a, instruction.b])
    bytes.put_le32(instruction.immediate)
  }

  bytes
}

// Checks a whole program before it runs, so that a thread can never fetch a bad instruction.
pub fn decode(bytes: [u8]) -> Program fails InvalidProgram {
  claim if succeeds { spells(bytes, result.code) }

  // Every program that can run is accepted.
  claim every meant: List<Instruction> {
    if spells(bytes, meant) and is_runnable(meant) { succeeds }
  }

  if bytes.size % instruction_size != 0 { fail :partial_instruction }
  count = bytes.size / instruction_size
  var code = List<Instruction>()
  for pc in 0..count {
    invariant code.size == pc and every done, each in code { spells_at(bytes, done, each) }

    instruction = decode_instruction(bytes, pc)
    if instruction.opcode.has_target() and instruction.immediate >= count {
      fail :target_outside_program(pc)
    }

    code.push(instruction)
  }

  last = code.last() else fail :runs_past_end
  if last.opcode is not :halt | :jump { fail :runs_past_end }
  Program { code }
}

// Whether these bytes are exactly this code, in the layout at the top of this file.
pub spec fn spells(bytes: [u8], code: [Instruction]) -> Bool {
  bytes.size == code.size * instruction_size
    and every pc, each in code { spells_at(bytes, pc, each) }
}

spec fn spells_at(bytes: [u8], pc: Int, instruction: Instruction) -> Bool {
  at = pc * instruction_size
  0 <= at <= bytes.size - instruction_size
    and bytes[at] == Int(instruction.opcode)
    and bytes[at + 1] == instruction.d
    and bytes[at + 2] == instruction.a
    and bytes[at + 3] == instruction.b
    and little_endian(bytes[at + 4..at + 8]) == instruction.immediate
}

// Whether no thread can leave this code, by its end or by a target.
pub spec fn is_runnable(code: [Instruction]) -> Bool {
  code.size > 0 and code[code.size - 1].opcode is :halt | :jump and every each in code {
    if each.opcode.has_target() { each.immediate < code.size }
  }
}

fn decode_instruction(bytes: [u8], pc: Size) -> Instruction fails InvalidProgram {
  require pc < bytes.size / instruction_size
  claim if succeeds { spells_at(bytes, pc, result) }

  at = pc * instruction_size
  opcode = Opcode.all.get(bytes[at]) else fail :unknown_opcode(pc)
  d = Register.of(bytes[at + 1]) else fail :unknown_register(pc)
  a = Register.of(bytes[at + 2]) else fail :unknown_register(pc)
  b = Register.of(bytes[at + 3]) else fail :unknown_register(pc)
  Instruction { opcode, d, a, b, immediate: bytes.load_le32(at + 4) }
}

fn Opcode.has_target(self) -> Bool {
  claim result
    == (self is :jump | :branch_equal | :branch_unequal | :branch_less | :branch_at_least | :spawn)

  @operands.has(:target)
}
