test "a line is a keyword and its operands" {
  expect Line.parse(3, `  read cc "a b.c" x#y # why`)
    == Line { number: 3, keyword: "read", operands: ["cc", "a b.c", "x#y"] }
  expect Line.parse(3, each("", " \t", "# it's a comment")) is none
}

test "broken quoting and empty names are refused" {
  expect Line.parse(3, each("read cc it's", `read cc a\`, "read cc ''")) fails BadInput {
    line: 3,
    ..,
  }
}

test "a name can't add a line to the report, or control the terminal" {
  expect quote("src/a.c") == "src/a.c"
  expect quote("a b") == "'a b'"
  expect quote("a\n\u{1b}[2J'") == `$'a\x0a\x1b[2J\''`
}

test "a name that isn't UTF-8 keeps its bytes" {
  line = Line.parse(1, concat(["read caf", [0xe9]])) else panic("the line isn't blank")
  expect quote(line.operands[0]) == `$'caf\xe9'`
}
