// Draws programs whose lines end in every way, and checks that no instruction is dropped.

import barrel { assemble }
import /program/format { Opcode }
import ./helpers { verdict, zero_operand }

// The parts of a line, from which a test knows its bytes without reading its text.
data Parts { has_label: Bool, opcode: Opcode?, comment: Text?, ending: Ending }

table Ending | text: Str | has_lone_cr: Bool {
  lf         | "\n"      | false
  cr_lf      | "\r\n"    | false
  cr         | "\r"      | true
  cr_cr_lf   | "\r\r\n"  | true
}

// The line is never empty, so its LF can't pair with a CR that ends the line before.
fn Parts.written(self, label: Str) -> Text {
  var text: Text = if @has_label { "{label}: " } else { " " }
  if @opcode is some(opcode) {
    operands = opcode.operands.map(kind => zero_operand(kind))
    text.add("{opcode.mnemonic} {operands.join(", ")}")
  }

  if @comment is some(comment) { text.add(";" + comment.replace("\r", "").replace("\n", "")) }
  text + @ending.text
}

test "every instruction is assembled, or else a lone carriage return is refused" (
  lines: List<Parts>,
) {
  // Few long programs would be accepted, so each is also tried without its badly ended lines.
  chosen = each(lines, lines.filter(parts => not parts.ending.has_lone_cr))
  var source = "top:\n", meant = List<u8>()
  for i, parts in chosen {
    source.add(parts.written("line_{i}"))
    if parts.opcode is some(opcode) { meant.put_le64(u64(Int(opcode))) }
  }

  if chosen.find_where(parts => parts.ending.has_lone_cr) is some(i) {
    expect verdict(source) == "line {i + 2}: a carriage return has no line feed after it"
  } else {
    expect assemble(source) == meant
    expect assemble(source.trim_end()) == meant
  }
}
