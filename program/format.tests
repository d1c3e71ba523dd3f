const halt: List<u8> = [0, 0, 0, 0, 0, 0, 0, 0]

test "the format, worked by hand" {
  add = Instruction { opcode: :add, d: 1, a: 2, b: 15, immediate: 0x0a0b_0c0d }
  expect encode([add]) == [2, 1, 2, 15, 0x0d, 0x0c, 0x0b, 0x0a]
}

test "the opcodes keep their published numbers" {
  expect Opcode.all.map(opcode => opcode.mnemonic).join(" ")
    == "halt move add sub mul and or xor shl shr "
      + "jump beq bne blt bge load store consume produce spawn emit"
}

test "decoding undoes encoding" (body: List<Instruction>) {
  var code = body + [Instruction { opcode: :halt }]
  size = u32(code.size)
  for edit instruction in code {
    if instruction.opcode.has_target() { instruction.immediate %= size }
  }

  expect decode(encode(code)).code == code
}

test "a bad opcode or register is refused, with its place" {
  expect decode(halt + [21, 0, 0, 0, 0, 0, 0, 0]) fails :unknown_opcode(1)
  var bytes = halt + halt
  bytes[each(9, 10, 11)] = 16
  expect decode(bytes) fails :unknown_register(1)
}

test "a program that a thread could leave is refused" {
  expect decode([]) fails :runs_past_end
  expect decode(halt[..7]) fails :partial_instruction
  expect decode([11, 0, 0, 0, 0, 0, 0, 0]) fails :runs_past_end
  opcode = u8(each(10, 11, 12, 13, 14, 19))
  expect decode(halt + [opcode, 0, 0, 0, 2, 0, 0, 0] + halt).code.size == 3
  expect decode(halt + [opcode, 0, 0, 0, 3, 0, 0, 0] + halt) fails :target_outside_program(1)
}

fn verdict(bytes: [u8]) -> Text {
  _ = decode(bytes) catch e { return "{e}" }
  "accepted"
}

test "a refusal says why" {
  expect verdict([0]) == "the program's size isn't a multiple of 8 bytes"
  expect verdict(halt + [255, 0, 0, 0, 0, 0, 0, 0]) == "instruction 1 has an unknown opcode"
  expect verdict(halt + [0, 16, 0, 0, 0, 0, 0, 0]) == "instruction 1 names a register above r15"
  expect verdict([10, 0, 0, 0, 0, 0, 0, 1]) == "instruction 0 has a target outside the program"
  expect verdict([]) == "the program doesn't end with a halt or a jump"
}
