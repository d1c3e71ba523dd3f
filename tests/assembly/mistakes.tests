// Draws programs with many mistakes, and checks that the earliest is the one reported.

import barrel { InvalidLine, Problem }
import ./helpers { verdict }

table Label | text: Str | is_valid: Bool {
  a         | "a"       | true
  b         | "b"       | true
  hyphened  | "a-b"     | false
  blank     | ""        | false
}

type Statement = blank | halt | branch(Label) | wrong(Slip)

// One for each problem that a statement can have, whatever the other lines say.
table Slip    | text: Str     | problem: Problem {
  mnemonic    | "bogus"       | :unknown_mnemonic("bogus")
  operands    | "halt r1"     | :expected_operands(0)
  register    | "emit r16"    | :bad_register("r16")
  number      | "emit -1"     | :bad_number("-1")
  address     | "load r1, 5"  | :bad_address("5")
  subtraction | "emit r1 - 1" | :subtraction("r1 - 1")
}

// A line that may have mistakes.
data Draft { label: Label?, statement: Statement }

fn Draft.written(self) -> Text {
  statement: Text = match @statement {
    :blank => ""
    :halt => "halt"
    :branch(target) => "beq r1, r2, {target.text}"
    :wrong(slip) => slip.text
  }

  if @label is some(label) { "{label.text}: {statement}" } else { statement }
}

fn source_of(drafts: [Draft]) -> Text { drafts.map(draft => draft.written()).join("\n") }

// What's wrong with one line, judged without regard to the mistakes on the others.
fn problem_at(drafts: [Draft], i: Int) -> Problem? {
  if drafts[i].label is some(label) {
    if not label.is_valid { return :bad_label(label.text) }
    if drafts[..i].any(other => other.label == label) { return :repeated_label(label.text) }
  }

  match drafts[i].statement {
    :branch(target) if drafts.all(other => other.label != target) => :unknown_label(target.text)
    :wrong(slip) => slip.problem
    else => none
  }
}

fn earliest_mistake(drafts: [Draft]) -> InvalidLine? {
  for i in 0..drafts.size {
    if problem_at(drafts, i) is some(problem) { return InvalidLine { line: i + 1, problem } }
  }

  none
}

test "a program can be mended from the top, since each refusal is for its earliest mistake" (
  drawn: List<Draft>,
) {
  var drafts = copy drawn
  while earliest_mistake(drafts) is some(mistake) {
    expect verdict(source_of(drafts)) == "{mistake}"
    drafts[mistake.line - 1] = Draft { label: none, statement: :halt }
  }

  expect verdict(source_of(drafts)) == "accepted"
}
