// Plain examples of assembly. tests/assembly/ tries the assembler on generated text.

import /tests/assembly/helpers { subtracts, verdict, verdict_on_line_2 }

test "each kind of operand goes in its own fields" {
  expect assemble("halt") == [0, 0, 0, 0, 0, 0, 0, 0]
  expect assemble("move r1, 0xffffffff") == [1, 1, 0, 0, 255, 255, 255, 255]
  expect assemble("sub r1, r2, r15") == [3, 1, 2, 15, 0, 0, 0, 0]
  expect assemble("emit\tr3+258") == [20, 0, 0, 3, 2, 1, 0, 0]
  expect assemble("consume r1, [ r2 + 16 ]") == [17, 1, 2, 0, 16, 0, 0, 0]
  expect assemble("produce r1, [7]") == [18, 0, 0, 1, 7, 0, 0, 0]
}

test "labels count instructions and not lines, and can be used before they're defined" {
  source = """
    ; note: this is a comment
    top:
      beq r1, r2, end  ; and so is this

    end: jump top
    """

  expect assemble(source) == [11, 0, 1, 2, 1, 0, 0, 0, 10, 0, 0, 0, 0, 0, 0, 0]
}

test "a label can have digits, underscores and either case" {
  expect assemble("port_2: jump Port_2\nPort_2: jump port_2") == assemble("a: jump b\nb: jump a")
}

test "a file from Windows gives the same bytes" {
  expect assemble("\u{feff}top: emit 1 ; one\r\njump top\r\n") == assemble("top: emit 1\njump top")
}

test "a mistake is reported with its line" {
  expect verdict_on_line_2("wait") == "line 2: there's no instruction called 'wait'"
  expect verdict_on_line_2("add r1, r2") == "line 2: this instruction takes 3 operands"
  expect verdict_on_line_2("halt r1") == "line 2: this instruction takes 0 operands"
  expect verdict_on_line_2("emit r16") == "line 2: 'r16' isn't a register from r0 to r15"
  expect verdict_on_line_2("emit -1") == "line 2: '-1' isn't a number from 0 to 4294967295"
  expect verdict_on_line_2("emit 4294967296")
    == "line 2: '4294967296' isn't a number from 0 to 4294967295"
  expect verdict_on_line_2("load r1, 5") == "line 2: '5' isn't an address in square brackets"
  expect verdict_on_line_2("a b: halt")
    == "line 2: 'a b' isn't a label of letters, digits and underscores"
  expect verdict_on_line_2(": halt")
    == "line 2: '' isn't a label of letters, digits and underscores"
  expect verdict_on_line_2("top:") == "line 2: the label 'top' is already defined"
  expect verdict_on_line_2("jump tip") == "line 2: the label 'tip' isn't defined"
}

test "assembly is case-sensitive" {
  expect verdict("HALT") == "line 1: there's no instruction called 'HALT'"
}

test "a mistake's line number counts the lines that have no instruction" {
  expect assemble("; a comment\n\ntop:\n{each("wait", "top:")}") fails InvalidLine { line: 4, .. }
}

test "the earliest mistake is reported, and a line's label comes before its instruction" {
  expect verdict("bogus\n-: halt") == "line 1: there's no instruction called 'bogus'"
  expect verdict("bogus\na: halt\na: halt") == "line 1: there's no instruction called 'bogus'"
  expect verdict("jump c\na: halt\na: halt\nb: halt") == "line 1: the label 'c' isn't defined"
  expect verdict("a: halt\na: bogus") == "line 2: the label 'a' is already defined"
}

test "of a subtraction and a repeated label, the earlier is reported" {
  expect verdict("jump b\na: emit r1 - 1\na: halt\nb: halt")
    == "line 2: 'r1 - 1' subtracts, but an operand can only add a number to a register"
  expect verdict("jump b\na: halt\na: emit r1 - 1\nb: halt")
    == "line 3: the label 'a' is already defined"
}

test "using a label is no mistake if any line has it, even one that's refused" {
  expect verdict("jump b\na: halt\na: halt\nb: halt") == "line 3: the label 'a' is already defined"
  expect verdict("jump b\nb: bogus") == "line 2: there's no instruction called 'bogus'"
  expect verdict("jump a-b\na-b: bogus")
    == "line 2: 'a-b' isn't a label of letters, digits and underscores"
}

test "a lone carriage return is refused wherever it is, ahead of any other mistake" {
  (source, line) = each(
    ("emit 1 ; c\remit 2\nhalt", 1),
    ("; my program\remit 1\rhalt\r", 1),
    ("emit\r1\nhalt", 1),
    ("emit 1\r\r\nhalt", 1),
    ("emit 1\nhalt\r", 2),
    ("jump b\nhalt ; c\rb: halt", 2),
    ("bogus\r\n\r\nhalt ; c\rhalt", 3),
    ("-: halt\n\rhalt\n\r", 2),
    ("\u{feff}\r", 1),
  )

  expect verdict(source) == "line {line}: a carriage return has no line feed after it"
}

test "a subtraction is refused as one, and its register isn't blamed" {
  expect verdict("load r2, [r1 - 1]\nhalt") == "line 1: 'r1 - 1' {subtracts}"
  expect verdict("emit r1 - 1\nhalt") == "line 1: 'r1 - 1' {subtracts}"
  expect verdict("emit r15-r2\nhalt") == "line 1: 'r15-r2' {subtracts}"
  expect verdict("emit r1 - 1 + 2") == "line 1: 'r1 - 1 + 2' {subtracts}"
}

test "other mistakes with a minus sign aren't called subtractions" {
  expect verdict("emit -1") == "line 1: '-1' isn't a number from 0 to 4294967295"
  expect verdict("emit r1 + -1") == "line 1: '-1' isn't a number from 0 to 4294967295"
  expect verdict("emit 2 - 1") == "line 1: '2 - 1' isn't a number from 0 to 4294967295"
  expect verdict("emit r16 - 1") == "line 1: 'r16 - 1' isn't a register from r0 to r15"
  expect verdict("move r1 - 1, 5") == "line 1: 'r1 - 1' isn't a register from r0 to r15"
  expect verdict("load r2, r1 - 1") == "line 1: 'r1 - 1' isn't an address in square brackets"
}
