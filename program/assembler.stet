// Turns assembly text into program bytes. Each part of a line is optional:
//
//   again: consume r1, [r2 + 16]  ; a comment

import ./format { Instruction, Opcode, Operand, Register, register_count }

// Lines count from 1.
pub data InvalidLine { line: Int, problem: Problem }

pub type Problem =
  | unknown_mnemonic(Text)
  | expected_operands(Size)
  | bad_register(Text)
  | bad_number(Text)
  | bad_address(Text)
  | bad_label(Text)
  | repeated_label(Text)
  | unknown_label(Text)
  | lone_carriage_return
  | subtraction(Text)

pub InvalidLine is Shown {
  fn text(self) -> Text {
    reason = match @problem {
      :unknown_mnemonic(word) => "there's no instruction called '{word}'"
      :expected_operands(count) => "this instruction takes {count.with_noun("operand", "operands")}"
      :bad_register(word) => "'{word}' isn't a register from r0 to r{register_count - 1}"
      :bad_number(word) => "'{word}' isn't a number from 0 to {u32.max_value()}"
      :bad_address(word) => "'{word}' isn't an address in square brackets"
      :bad_label(word) => "'{word}' isn't a label of letters, digits and underscores"
      :repeated_label(word) => "the label '{word}' is already defined"
      :unknown_label(word) => "the label '{word}' isn't defined"
      :lone_carriage_return => "a carriage return has no line feed after it"
      :subtraction(word) => "'{word}' subtracts, but an operand can only add a number to a register"
    }

    "line {@line}: {reason}"
  }
}

// Each label's instruction number.
type Labels = Map<Str, u32>

// A label can be used before it's defined, so a first pass finds them all. It leaves the statements
// and the labels at fault as entries, in the order of the text.
type Outline { labels: Labels = Labels(), entries: List<Entry> = [] }

type Entry { line: Int, kind: EntryKind, text: Str }
type EntryKind = statement | bad_label | repeated_label

pub fn assemble(source: Str) -> List<u8> fails InvalidLine {
  lines = source.lines()
  check_line_endings(lines)
  format.encode(parse_entries(outline_of(lines)))
}

// A CR that's left in a line may have been meant to end it, so no line can be trusted.
fn check_line_endings(lines: [Str]) fails InvalidLine {
  if lines.find_where(text => text.has('\r')) is some(index) {
    fail InvalidLine { line: index + 1, problem: :lone_carriage_return }
  }
}

fn outline_of(lines: [Str]) -> Outline {
  var outline = Outline {}, pc = 0
  outline.entries.reserve(lines.size)
  for index, text in lines {
    line = index + 1
    (label, statement) = split_line(text)
    if label is some(name) { outline.define(name, line, u32(pc)) }
    if not statement.is_empty() {
      outline.entries.push(Entry { line, kind: :statement, text: statement })
      pc += 1
    }
  }

  outline
}

// Returns a line's label and its statement, without the comment.
fn split_line(text: Str) -> (Str?, Str) {
  (uncommented, _) = text.cut(';')
  (before, after) = uncommented.cut(':')
  if after is some(statement) { (before.trim(), statement.trim()) } else { (none, before.trim()) }
}

// Even a bad label is defined, so that a line above it isn't blamed for using it. One that's
// repeated has no one right number, and is left with its last.
fn Outline.define(edit self, name: Str, line: Int, pc: u32) {
  from name

  if not is_label(name) { @entries.push(Entry { line, kind: :bad_label, text: name }) }
  if @labels.put(name, pc) is not none {
    @entries.push(Entry { line, kind: :repeated_label, text: name })
  }
}

fn is_label(name: Str) -> Bool {
  not name.is_empty() and name.bytes.all(c => c.is_letter() or c.is_digit() or c == '_')
}

// This goes from the top, so the mistake that it fails with is the earliest.
fn parse_entries(outline: Outline) -> List<Instruction> fails InvalidLine {
  var code = List<Instruction>()
  for entry in outline.entries {
    instruction = parse_entry(entry, outline.labels) catch problem {
      fail InvalidLine { line: entry.line, problem }
    }

    code.push(instruction)
  }

  code
}

fn parse_entry(entry: Entry, labels: Labels) -> Instruction fails Problem {
  match entry.kind {
    :statement => parse_statement(entry.text, labels)
    :bad_label => fail :bad_label(entry.text)
    :repeated_label => fail :repeated_label(entry.text)
  }
}

fn parse_statement(statement: Str, labels: Labels) -> Instruction fails Problem {
  mnemonic = statement.words().first() else panic("blank statements are dropped")
  opcode =
    Opcode.all.first_where(each => each.mnemonic == mnemonic) else fail :unknown_mnemonic(mnemonic)
  rest = statement.trim_prefix(mnemonic)
  operands: List<Str> = if rest.is_empty() { [] } else { rest.split(',').list() }
  if operands.size != opcode.operands.size { fail :expected_operands(opcode.operands.size) }

  var instruction = Instruction { opcode }
  for i, kind in opcode.operands {
    set_operand(edit instruction, kind, operands[i].trim(), labels)
  }

  instruction
}

fn set_operand(edit instruction: Instruction, kind: Operand, text: Str, labels: Labels)
    fails Problem {
  match kind {
    :register_d => instruction.d = parse_register(text)
    :register_a => instruction.a = parse_register(text)
    :register_b => instruction.b = parse_register(text)
    :value => (instruction.b, instruction.immediate) = parse_sum(text)
    :address => (instruction.a, instruction.immediate) = parse_address(text)
    :target => instruction.immediate = labels.get(text) else fail :unknown_label(text)
  }
}

fn parse_address(text: Str) -> (Register, u32) fails Problem {
  inside = text.strip_prefix("[")?.strip_suffix("]") else fail :bad_address(text)
  parse_sum(inside.trim())
}

// Reads "r1 + 5", "r1" or "5". A missing register is r0, which always holds 0. A subtraction is
// refused first, since it would otherwise be taken for a bad register.
fn parse_sum(text: Str) -> (Register, u32) fails Problem {
  if is_subtraction(text) { fail :subtraction(text) }

  (before, after) = text.cut('+')
  if after is some(number) {
    return (parse_register(before.trim()), parse_number(number.trim()))
  }

  if text.starts_with("r") { (parse_register(text), 0) } else { (0, parse_number(text)) }
}

// Whether the text starts with a register and a minus sign, whatever follows.
fn is_subtraction(text: Str) -> Bool {
  text.cut('-') is (start, some(_)) and register_named(start.trim()) is not none
}

fn parse_register(text: Str) -> Register fails Problem {
  register_named(text) else fail :bad_register(text)
}

fn register_named(text: Str) -> Register? {
  number = try text.strip_prefix("r")?.parse_digits(10)
  Register.of(number)
}

fn parse_number(text: Str) -> u32 fails Problem {
  parsed = if text.strip_prefix("0x") is some(hex) {
    hex.parse_digits(16)
  } else {
    text.parse_digits(10)
  }

  number = parsed else fail :bad_number(text)
  u32.of(number) else fail :bad_number(text)
}
