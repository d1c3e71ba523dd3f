test "each kind of operand goes in its own fields" {
  expect assemble("halt") == [0, 0, 0, 0, 0, 0, 0, 0]
  expect assemble("move r1, 0xffffffff") == [1, 1, 0, 0, 255, 255, 255, 255]
  expect assemble("sub r1, r2, r15") == [3, 1, 2, 15, 0, 0, 0, 0]
  expect assemble("emit\tr3+258") == [20, 0, 0, 3, 2, 1, 0, 0]
  expect assemble("consume r1, [ r2 + 16 ]") == [17, 1, 2, 0, 16, 0, 0, 0]
  expect assemble("produce r1, [7]") == [18, 0, 0, 1, 7, 0, 0, 0]
}

test "labels count instructions and not lines, and can be used before they're defined" {
  source = """
    ; note: this is a comment
    top:
      beq r1, r2, end  ; and so is this

    end: jump top
    """

  expect assemble(source) == [11, 0, 1, 2, 1, 0, 0, 0, 10, 0, 0, 0, 0, 0, 0, 0]
}

test "a label can have digits, underscores and either case" {
  expect assemble("port_2: jump Port_2\nPort_2: jump port_2") == assemble("a: jump b\nb: jump a")
}

test "a file from Windows gives the same bytes" {
  expect assemble("\u{feff}top: emit 1 ; one\r\njump top\r\n") == assemble("top: emit 1\njump top")
}

fn verdict(source: Str) -> Text {
  _ = assemble(source) catch e { return "{e}" }
  "accepted"
}

fn complaint(second_line: Str) -> Text { verdict("top: halt\n{second_line}") }

test "a mistake is reported with its line" {
  expect complaint("wait") == "line 2: there's no instruction called 'wait'"
  expect complaint("add r1, r2") == "line 2: this instruction takes 3 operands"
  expect complaint("halt r1") == "line 2: this instruction takes 0 operands"
  expect complaint("emit r16") == "line 2: 'r16' isn't a register from r0 to r15"
  expect complaint("emit -1") == "line 2: '-1' isn't a number from 0 to 4294967295"
  expect complaint("emit 4294967296") == "line 2: '4294967296' isn't a number from 0 to 4294967295"
  expect complaint("load r1, 5") == "line 2: '5' isn't an address in square brackets"
  expect complaint("a b: halt") == "line 2: 'a b' isn't a label of letters, digits and underscores"
  expect complaint(": halt") == "line 2: '' isn't a label of letters, digits and underscores"
  expect complaint("top:") == "line 2: the label 'top' is already defined"
  expect complaint("jump tip") == "line 2: the label 'tip' isn't defined"
}

test "assembly is case-sensitive" {
  expect verdict("HALT") == "line 1: there's no instruction called 'HALT'"
}

test "a mistake's line number counts the lines that have no instruction" {
  expect assemble("; a comment\n\ntop:\n{each("wait", "top:")}") fails InvalidLine { line: 4, .. }
}

test "the earliest mistake is reported, and a line's label comes before its instruction" {
  expect verdict("bogus\n-: halt") == "line 1: there's no instruction called 'bogus'"
  expect verdict("bogus\na: halt\na: halt") == "line 1: there's no instruction called 'bogus'"
  expect verdict("jump c\na: halt\na: halt\nb: halt") == "line 1: the label 'c' isn't defined"
  expect verdict("a: halt\na: bogus") == "line 2: the label 'a' is already defined"
}

test "of a subtraction and a repeated label, the earlier is reported" {
  expect verdict("jump b\na: emit r1 - 1\na: halt\nb: halt")
    == "line 2: 'r1 - 1' subtracts, but an operand can only add a number to a register"
  expect verdict("jump b\na: halt\na: emit r1 - 1\nb: halt")
    == "line 3: the label 'a' is already defined"
}

test "using a label is no mistake if any line has it, even one that's refused" {
  expect verdict("jump b\na: halt\na: halt\nb: halt") == "line 3: the label 'a' is already defined"
  expect verdict("jump b\nb: bogus") == "line 2: there's no instruction called 'bogus'"
  expect verdict("jump a-b\na-b: bogus")
    == "line 2: 'a-b' isn't a label of letters, digits and underscores"
}

table Label | text: Str | is_valid: Bool {
  a         | "a"       | true
  b         | "b"       | true
  hyphened  | "a-b"     | false
  blank     | ""        | false
}

type Statement = blank | halt | branch(Label) | wrong(Slip)

// One for each problem that a statement can have, whatever the other lines say.
table Slip | text: Str    | problem: Problem {
  mnemonic | "bogus"      | :unknown_mnemonic("bogus")
  operands | "halt r1"    | :expected_operands(0)
  register | "emit r16"   | :bad_register("r16")
  number   | "emit -1"    | :bad_number("-1")
  address  | "load r1, 5" | :bad_address("5")
}

// A line that may have mistakes.
data Draft { label: Label?, statement: Statement }

fn Draft.written(self) -> Text {
  statement: Text = match @statement {
    :blank => ""
    :halt => "halt"
    :branch(target) => "beq r1, r2, {target.text}"
    :wrong(slip) => slip.text
  }

  if @label is some(label) { "{label.text}: {statement}" } else { statement }
}

fn source_of(drafts: [Draft]) -> Text { drafts.map(draft => draft.written()).join("\n") }

// What's wrong with one line, judged without regard to the mistakes on the others.
fn problem_at(drafts: [Draft], i: Int) -> Problem? {
  if drafts[i].label is some(label) {
    if not label.is_valid { return :bad_label(label.text) }
    if drafts[..i].any(other => other.label == label) { return :repeated_label(label.text) }
  }

  match drafts[i].statement {
    :branch(target) if drafts.all(other => other.label != target) => :unknown_label(target.text)
    :wrong(slip) => slip.problem
    else => none
  }
}

fn earliest_mistake(drafts: [Draft]) -> InvalidLine? {
  for i in 0..drafts.size {
    if problem_at(drafts, i) is some(problem) { return InvalidLine { line: i + 1, problem } }
  }

  none
}

test "a program can be mended from the top, since each refusal is for its earliest mistake" (
  drawn: List<Draft>,
) {
  var drafts = copy drawn
  while earliest_mistake(drafts) is some(mistake) {
    expect verdict(source_of(drafts)) == "{mistake}"
    drafts[mistake.line - 1] = Draft { label: none, statement: :halt }
  }

  expect verdict(source_of(drafts)) == "accepted"
}

test "a lone carriage return is refused wherever it is, ahead of any other mistake" {
  (source, line) = each(
    ("emit 1 ; c\remit 2\nhalt", 1),
    ("; my program\remit 1\rhalt\r", 1),
    ("emit\r1\nhalt", 1),
    ("emit 1\r\r\nhalt", 1),
    ("emit 1\nhalt\r", 2),
    ("jump b\nhalt ; c\rb: halt", 2),
    ("bogus\r\n\r\nhalt ; c\rhalt", 3),
    ("-: halt\n\rhalt\n\r", 2),
    ("\u{feff}\r", 1),
  )

  expect verdict(source) == "line {line}: a carriage return has no line feed after it"
}

// The parts of a line, from which a test knows its bytes without reading its text.
data Parts { has_label: Bool, opcode: Opcode?, comment: Text?, ending: Ending }

table Ending | text: Str | has_lone_cr: Bool {
  lf         | "\n"      | false
  cr_lf      | "\r\n"    | false
  cr         | "\r"      | true
  cr_cr_lf   | "\r\r\n"  | true
}

// Every operand comes to 0, given a label called top at the start. The line is never empty, so its
// LF can't pair with a CR that ends the line before.
fn Parts.written(self, label: Str) -> Text {
  var text: Text = if @has_label { "{label}: " } else { " " }
  if @opcode is some(opcode) {
    operands = opcode.operands.map(kind => zero_operand(kind))
    text.add("{opcode.mnemonic} {operands.join(", ")}")
  }

  if @comment is some(comment) { text.add(";" + comment.replace("\r", "").replace("\n", "")) }
  text + @ending.text
}

table zero_operand(kind: Operand) -> Str {
  :address => "[0]"
  :target  => "top"
  else     => "r0"
}

test "every instruction is assembled, or else a lone carriage return is refused" (
  lines: List<Parts>,
) {
  // Few long programs would be accepted, so each is also tried without its badly ended lines.
  chosen = each(lines, lines.filter(parts => not parts.ending.has_lone_cr))
  var source = "top:\n", meant = List<u8>()
  for i, parts in chosen {
    source.add(parts.written("line_{i}"))
    if parts.opcode is some(opcode) { meant.put_le64(u64(Int(opcode))) }
  }

  if chosen.find_where(parts => parts.ending.has_lone_cr) is some(i) {
    expect verdict(source) == "line {i + 2}: a carriage return has no line feed after it"
  } else {
    expect assemble(source) == meant
    expect assemble(source.trim_end()) == meant
  }
}

const subtracts = "subtracts, but an operand can only add a number to a register"

test "a subtraction is refused as one, and its register isn't blamed" {
  expect verdict("load r2, [r1 - 1]\nhalt") == "line 1: 'r1 - 1' {subtracts}"
  expect verdict("emit r1 - 1\nhalt") == "line 1: 'r1 - 1' {subtracts}"
  expect verdict("emit r15-r2\nhalt") == "line 1: 'r15-r2' {subtracts}"
  expect verdict("emit r1 - 1 + 2") == "line 1: 'r1 - 1 + 2' {subtracts}"
}

test "other mistakes with a minus sign aren't called subtractions" {
  expect verdict("emit -1") == "line 1: '-1' isn't a number from 0 to 4294967295"
  expect verdict("emit r1 + -1") == "line 1: '-1' isn't a number from 0 to 4294967295"
  expect verdict("emit 2 - 1") == "line 1: '2 - 1' isn't a number from 0 to 4294967295"
  expect verdict("emit r16 - 1") == "line 1: 'r16 - 1' isn't a register from r0 to r15"
  expect verdict("move r1 - 1, 5") == "line 1: 'r1 - 1' isn't a register from r0 to r15"
  expect verdict("load r2, r1 - 1") == "line 1: 'r1 - 1' isn't an address in square brackets"
}

test "a register and a minus sign are a subtraction in every value and address, and nowhere else" (
  register: Register,
  rest: Text,
) {
  // Anything can follow the sign, so long as it stays within the operand.
  tail = rest.split_in(ascii_set(",;:\r\n")).join("") + each("", " + 2")
  text = "r{register}{each("", " ", "\t\u{c} ")}-{tail.trim_end()}"
  for opcode in Opcode.all {
    for i, kind in opcode.operands {
      var operands: List<Text> = opcode.operands.map(other => "{zero_operand(other)}")
      operands[i] = if kind is :address { "[ {text} ]" } else { text }
      reason = match kind {
        :value | :address => "'{text}' {subtracts}"
        :register_d | :register_a | :register_b => "'{text}' isn't a register from r0 to r15"
        :target => "the label '{text}' isn't defined"
      }

      expect complaint("{opcode.mnemonic} {operands.join(", ")}") == "line 2: {reason}"
    }
  }
}

const scraps: List<Text> = [
  "halt",
  "load ",
  "emit ",
  "jump ",
  "r1",
  "0x",
  "9",
  "é",
  ":",
  ";",
  ",",
  "+",
  "[",
  "]",
  " ",
  "\t",
  "\n",
  "\r",
  "\r\n",
  "\u{b}",
  "\u{c}",
  "\u{a0}",
]

fn jumble(picks: [u8]) -> Text { picks.map(pick => scraps[pick % scraps.size]).join("") }

test "any jumble of syntax is assembled, or refused at one of its lines" (picks: List<u8>) {
  source = jumble(picks)
  bytes = assemble(source) catch mistake {
    expect 1 <= mistake.line <= source.lines().size
    return
  }

  expect bytes.size % 8 == 0 and bytes.size / 8 <= source.lines().size
}

test "any jumble is refused for a carriage return just when it has a lone one" (picks: List<u8>) {
  source = jumble(picks)
  (before, after) = source.replace("\r\n", "\n").cut('\r')
  if after is none {
    expect not verdict(source).contains("carriage return")
  } else {
    line = before.count("\n") + 1
    expect verdict(source) == "line {line}: a carriage return has no line feed after it"
  }
}

test "any operands are assembled or refused, without a panic" (
  opcode: Opcode,
  operands: List<Text>,
) {
  bytes = assemble("{opcode.mnemonic} {operands.join(",")}") catch _ { return }
  expect bytes.size % 8 == 0
}

test "every register and every bit of a number is kept" (
  d: Register,
  a: Register,
  b: Register,
  n: u32,
) {
  number = each("{n}", "0x{n.hex(8)}")
  expect assemble("add r{d}, r{a}, r{b} + {number}") == concat([[2, d, a, b], n.le_bytes()])
  expect assemble("store r{b}, [r{a} + {number}]") == concat([[16, 0, a, b], n.le_bytes()])
}
