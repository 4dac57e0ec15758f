// Splits a line into words by a shell's quoting rules. It works on bytes, as a shell does, because
// shlex.split refuses an escape that isn't UTF-8, and a file's name may need one.

pub type BadQuoting {}

const blank = ascii_set(" \t\r\n")

// A # that begins a word begins a comment.
pub fn split(line: [u8]) -> List<List<u8>> {
  var words = List<List<u8>>(), scanner = Scanner { line }
  loop {
    scanner.at = line.skip(scanner.at, blank)
    if scanner.peek() is none | some('#') { return words }
    words.push(scanner.read_word())
  }
}

// Decodes the escapes that $'…' allows, which include all of C's.
pub fn unescape(text: [u8]) -> List<u8> {
  var word = List<u8>(), scanner = Scanner { line: text }
  while scanner.peek() is some(byte) {
    scanner.at += 1
    if byte == '\\' { scanner.read_escape(edit word) } else { word.push(byte) }
  }

  word
}

data Scanner { line: [u8], at: Size = 0 }

fn Scanner.peek(self) -> u8? { @line.get(@at) }

// For use where the line can't end, as in a quote.
fn Scanner.next(edit self) -> u8 {
  byte = @peek() else fail BadQuoting {}
  @at += 1
  byte
}

fn Scanner.read_word(edit self) -> List<u8> {
  var word = List<u8>()
  while @peek() is some(byte) and not blank.has(byte) {
    @at += 1
    match byte {
      '\\' => word.push(@next())
      '\'' => @read_quoted(:single, edit word)
      '"' => @read_quoted(:double, edit word)
      '$' if @peek() is some('\'') => {
        @at += 1
        @read_quoted(:dollar, edit word)
      }
      else => word.push(byte)
    }
  }

  word
}

table Quote | closer: u8 {
  single    | '\''
  double    | '"'
  dollar    | '\''
}

fn Scanner.read_quoted(edit self, quote: Quote, edit word: List<u8>) {
  loop {
    byte = @next()
    if byte == quote.closer { return }
    match (quote, byte, @peek()) {
      (:double, '\\', some('$' | '`' | '"' | '\\')) => word.push(@next())
      (:dollar, '\\', _) => @read_escape(edit word)
      else => word.push(byte)
    }
  }
}

// Reads what follows a backslash in $'…'.
fn Scanner.read_escape(edit self, edit word: List<u8>) {
  if @peek() is some('0'..='7') {
    word.push(u8.of(@read_code(radix: 8, max_digits: 3)) else fail BadQuoting {})
    return
  }

  letter = @next()
  match letter {
    'x' => word.push(u8(@read_code(radix: 16, max_digits: 2)))
    'u' | 'U' => {
      code = @read_code(radix: 16, max_digits: if letter == 'u' { 4 } else { 8 })
      word.extend("{Char.of(code) else fail BadQuoting {}}")
    }
    'a' => word.push(0x07)
    'b' => word.push(0x08)
    't' => word.push('\t')
    'n' => word.push('\n')
    'v' => word.push(0x0b)
    'f' => word.push(0x0c)
    'r' => word.push('\r')
    'e' | 'E' => word.push(0x1b)
    '\\' | '\'' | '"' | '?' => word.push(letter)
    'c' => fail BadQuoting {}  // Shells differ on what it means.
    else => word.extend(['\\', letter])
  }
}

// The code can't be 0, since no name has a NUL.
fn Scanner.read_code(edit self, radix: Int, max_digits: Size) -> u32 {
  ahead = @line[@at..].first_items(max_digits)
  digits = ahead[..ahead.find_where(byte => byte.to_digit(radix) is none) else ahead.size]
  code = digits.parse_digits(radix) else fail BadQuoting {}
  if code == 0 { fail BadQuoting {} }
  @at += digits.size
  u32(code)
}
