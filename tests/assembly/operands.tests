// Draws the operands of one instruction.

import barrel { assemble }
import /program/format { Opcode, Register }
import ./helpers { subtracts, verdict_on_line_2, zero_operand }

test "any operands are assembled or refused, without a panic" (
  opcode: Opcode,
  operands: List<Text>,
) {
  bytes = assemble("{opcode.mnemonic} {operands.join(",")}") catch _ { return }
  expect bytes.size % 8 == 0
}

test "every register and every bit of a number is kept" (
  d: Register,
  a: Register,
  b: Register,
  n: u32,
) {
  number = each("{n}", "0x{n.hex(8)}")
  expect assemble("add r{d}, r{a}, r{b} + {number}") == concat([[2, d, a, b], n.le_bytes()])
  expect assemble("store r{b}, [r{a} + {number}]") == concat([[16, 0, a, b], n.le_bytes()])
}

test "a register and a minus sign are a subtraction in every value and address, and nowhere else" (
  register: Register,
  rest: Text,
) {
  // Anything can follow the sign, so long as it stays within the operand.
  tail = rest.split_in(ascii_set(",;:\r\n")).join("") + each("", " + 2")
  text = "r{register}{each("", " ", "\t\u{c} ")}-{tail.trim_end()}"
  for opcode in Opcode.all {
    for i, kind in opcode.operands {
      var operands: List<Text> = opcode.operands.map(other => "{zero_operand(other)}")
      operands[i] = if kind is :address { "[ {text} ]" } else { text }
      reason = match kind {
        :value | :address => "'{text}' {subtracts}"
        :register_d | :register_a | :register_b => "'{text}' isn't a register from r0 to r15"
        :target => "the label '{text}' isn't defined"
      }

      expect verdict_on_line_2("{opcode.mnemonic} {operands.join(", ")}") == "line 2: {reason}"
    }
  }
}
