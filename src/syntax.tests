test "a line is a keyword and its operands" {
  expect Line.parse(3, `  read cc "a b.c" x#y # why`)
    == Line { number: 3, keyword: "read", operands: ["cc", "a b.c", "x#y"] }
  expect Line.parse(3, each("", " \t", "# it's a comment")) is none
}

test "broken quoting and empty names are refused" {
  expect Line.parse(3, each("read cc it's", `read cc a\`, "read cc ''")) fails BadInput {
    line: 3,
    ..,
  }
}

test "a name can't add a line to the report, or control the terminal" {
  expect quote("src/a.c") == "src/a.c"
  expect quote("a b") == "'a b'"
  expect quote("a\n\u{1b}[2J'") == `$'a\x0a\x1b[2J\''`
}

test "a name that isn't UTF-8 keeps its bytes" {
  line = Line.parse(1, concat(["read caf", [0xe9]])) else panic("the line isn't blank")
  expect quote(line.operands[0]) == `$'caf\xe9'`
}

type Quoting = backslash | single | double | hex | octal

// Spells one byte in one of the ways that a shell allows.
fn Quoting.spell(self, byte: u8) -> List<u8> {
  match self {
    :single if byte != '\'' => ['\'', byte, '\'']
    :double if byte is '"' | '\\' | '$' | '`' => ['"', '\\', byte, '"']
    :backslash if byte != '\n' => ['\\', byte]
    :backslash | :single | :double => ['"', byte, '"']
    :hex => "$'\\x{byte.hex(2)}'".into_bytes()
    :octal => "$'\\{Int(byte).to_radix(8, 3)}'".into_bytes()
  }
}

// A name is made of these, so that it often has both whole characters and stray bytes. An escape is
// one of the characters that stand for a stray byte in a Text.
type Piece = byte(u8) | char(Char) | escape(u8)

fn name_from(pieces: [Piece]) -> List<u8> {
  var name: List<u8> = ['f']
  for piece in pieces {
    match piece {
      :byte(byte) => name.push(byte)
      :char(char) => name.extend("{char}")
      :escape(byte) => name.extend(system.decode_file_name([byte]))
    }
  }

  name.filter(byte => byte != 0)
}

fn operands_of(bytes: [u8]) -> List<Text> {
  Line.parse(1, concat(["pin ", bytes]))?.operands else []
}

test "a name is its bytes, however each of them is quoted" (
  pieces: List<Piece>,
  quotings: [Quoting; 5],
) {
  name = name_from(pieces)
  var spelled = List<u8>()
  for at, byte in name { spelled += quotings[at % quotings.size].spell(byte) }
  expect operands_of(spelled) == [system.decode_file_name(name)]
}

test "any name reads back as it's printed" (pieces: List<Piece>) {
  name = system.decode_file_name(name_from(pieces))
  expect operands_of(quote(name)) == [name]
  expect not quote(name).chars.any(char => char.is_unsafe_to_print())
}
