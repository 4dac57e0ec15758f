// What the build file and the trace have in common: lines of words, quoted as in a shell.
import shlex
import system

// Why an input is refused. There's no line if the fault is in the input as a whole.
pub data BadInput { line: Int? = none, message: Text }

pub data Line { number: Int, keyword: Text, operands: List<Text> }

// Returns none for a blank line or a comment. The bytes needn't be UTF-8, as file names needn't.
pub fn Line.parse(number: Int, bytes: [u8]) -> Line? {
  var words = shlex.split(system.decode_file_name(bytes), skip_comments: true)
    else fail BadInput { line: number, message: "a quote or an escape is unfinished or invalid" }
  if words.is_empty() { return none }
  if words.has("") { fail BadInput { line: number, message: "a name is empty" } }

  keyword = words.remove(0)
  Line { number, keyword, operands: words }
}

pub fn Line.error(self, message: Str) -> BadInput { BadInput { line: @number, message } }

// Writes a name as one shell word, with nothing in it that a terminal would act on.
pub fn quote(name: Str) -> Text {
  // A name that's spelled with $'\U…' may not be the decoding of any bytes. It stands for itself.
  bytes = system.encode_file_name(name) else copy name.bytes
  if bytes.utf8() is not none and not name.chars.any(char => char.is_unsafe_to_print()) {
    return shlex.quote(name)
  }

  escaped = bytes.map(byte => match byte {
    '\'' | '\\' => "\\{Char(byte)}"
    ' '..='~' => "{Char(byte)}"
    else => "\\x{byte.hex(2)}"
  })

  "$'{escaped.join("")}'"
}
