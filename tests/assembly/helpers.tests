import barrel { assemble }
import /program/format { Operand }

// The message that the text is refused with, or "accepted".
pub fn verdict(source: Str) -> Text {
  _ = assemble(source) catch e { return "{e}" }
  "accepted"
}

// The verdict on a line that comes after a good one, whose label is top.
pub fn verdict_on_line_2(line: Str) -> Text { verdict("top: halt\n{line}") }

pub const subtracts = "subtracts, but an operand can only add a number to a register"

// An operand that comes to 0, given a label called top at the start.
pub table zero_operand(kind: Operand) -> Str {
  :address => "[0]"
  :target  => "top"
  else     => "r0"
}
