// Draws jumbles of the assembler's syntax, which mostly make no sense.

import barrel { assemble }
import ./helpers { verdict }

const scraps: List<Text> = [
  "halt",
  "load ",
  "emit ",
  "jump ",
  "r1",
  "0x",
  "9",
  "é",
  ":",
  ";",
  ",",
  "+",
  "[",
  "]",
  " ",
  "\t",
  "\n",
  "\r",
  "\r\n",
  "\u{b}",
  "\u{c}",
  "\u{a0}",
]

fn jumble(picks: [u8]) -> Text { picks.map(pick => scraps[pick % scraps.size]).join("") }

test "any jumble of syntax is assembled, or refused at one of its lines" (picks: List<u8>) {
  source = jumble(picks)
  bytes = assemble(source) catch mistake {
    expect 1 <= mistake.line <= source.lines().size
    return
  }

  expect bytes.size % 8 == 0 and bytes.size / 8 <= source.lines().size
}

test "any jumble is refused for a carriage return just when it has a lone one" (picks: List<u8>) {
  source = jumble(picks)
  (before, after) = source.replace("\r\n", "\n").cut('\r')
  if after is none {
    expect not verdict(source).contains("carriage return")
  } else {
    line = before.count("\n") + 1
    expect verdict(source) == "line {line}: a carriage return has no line feed after it"
  }
}
