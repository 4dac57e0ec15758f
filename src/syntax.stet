// What the build file and the trace have in common: lines of words, quoted as in a shell.
import shlex
import system
import ./words

// Why an input is refused. There's no line if the fault is in the input as a whole.
pub data BadInput { line: Int? = none, message: Text }

pub data Line { number: Int, keyword: Text, operands: List<Text> }

// Returns none for a blank line or a comment. The bytes needn't be UTF-8, as file names needn't.
pub fn Line.parse(number: Int, bytes: [u8]) -> Line? {
  // No name has one, and a crash may leave them in place of lines that were lost.
  if bytes.has(0) {
    fail BadInput { line: number, message: "the line has a NUL byte" }
  }

  unquoted = words.split(bytes) catch _ {
    fail BadInput { line: number, message: "a quote or an escape is unfinished or invalid" }
  }

  // Only whole words are decoded, so that a name doesn't depend on where its quotes were.
  var names = unquoted.map(word => system.decode_file_name(word))
  if names.is_empty() { return none }
  if names.has("") { fail BadInput { line: number, message: "a name is empty" } }

  keyword = names.remove(0)
  Line { number, keyword, operands: names }
}

pub fn Line.error(self, message: Str) -> BadInput { BadInput { line: @number, message } }

// Writes a name as one shell word, with nothing in it that a terminal would act on.
pub fn quote(name: Str) -> Text {
  bytes = system.raw_name_bytes(name)
  if bytes.utf8() == name and not name.chars.any(char => char.is_unsafe_to_print()) {
    return shlex.quote(name)
  }

  escaped = bytes.map(byte => match byte {
    '\'' | '\\' => "\\{Char(byte)}"
    ' '..='~' => "{Char(byte)}"
    else => "\\x{byte.hex(2)}"
  })

  "$'{escaped.join("")}'"
}
