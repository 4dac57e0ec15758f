// The syntax of what `strace -f -y -ttt` writes, with or without -x, -xx or -T. It knows nothing of
// what any call does.
import system
import ../words

const needs_y: Str = "a file descriptor has no path: record it with strace -y"

pub table Fault  | message: Str {
  no_pid         | "the line doesn't begin with a process id: record it with strace -f -o"
  no_time        | "the line has no time in seconds: record it with strace -ttt"
  no_path        | needs_y
  bad_descriptor | needs_y  // It's not even a number, so nothing excuses it.
  malformed      | "the line isn't a whole call, a signal or an exit"
  bad_argument   | "an argument of the call is missing or can't be understood"
  nul_byte       | "the line has a NUL byte"
}

// Seconds and nanoseconds.
pub type Time = (Int, Int)

pub data Line { pid: Int, time: Time, body: Body }

pub type Body =
  | call([u8])
  | unfinished([u8])
  | resumed(name: [u8], rest: [u8])
  | signal
  | exit(is_success: Bool)
  | superseded(thread: Int)  // That thread called execve, and takes over this process id.

const digits = ascii_set_where(byte => byte is '0'..='9')
const number_bytes = ascii_set("-0123456789abcdefx")

// A call that strace couldn't identify is named ???.
const call_name_bytes = ascii_set_where(byte => byte is 'a'..='z' | '0'..='9' | '_' | '?')

pub fn Line.parse(bytes: [u8]) -> Line {
  if bytes.has(0) { fail Fault.nul_byte }

  (first, after_pid) = bytes.cut(' ')
  pid = first.parse_digits(10) else fail Fault.no_pid
  (second, body) = (after_pid else fail Fault.no_time).trim_start().cut(' ')
  time = parse_time(second) else fail Fault.no_time
  Line { pid, time, body: parse_body(body else fail Fault.malformed) }
}

fn parse_time(text: [u8]) -> Time? {
  (seconds, some(fraction)) = text.cut('.') else return none
  if fraction.size > 9 { return none }
  (try seconds.parse_digits(10), (try fraction.parse_digits(10)) * 10.pow(9 - fraction.size))
}

fn parse_body(text: [u8]) -> Body {
  if between(text, "--- ", " ---") is not none { return :signal }
  if between(text, "+++ killed by ", " +++") is not none { return :exit(false) }
  if between(text, "+++ exited with ", " +++") is some(code) { return :exit(number(code) == 0) }
  if between(text, "+++ superseded by execve in pid ", " +++") is some(thread) {
    return :superseded(number(thread))
  }

  if text.strip_prefix("<... ") is some(resumption) {
    (name, some(rest)) = resumption.cut_bytes(" resumed>") else fail Fault.malformed
    return :resumed(name, rest)
  }

  // A result's path may end in the same way, but there's no space before its <.
  if text.strip_suffix(" ...>") is some(paused)
      and paused.cut_last('<') is (spaced, some(why))
      and spaced.strip_suffix(" ") is some(start) {
    if why != "unfinished" and not why.starts_with("pid changed to ") { fail Fault.malformed }
    if call_name(start) is none { fail Fault.malformed }
    return :unfinished(start)
  }

  :call(text)
}

fn between(text: [u8], prefix: [u8], suffix: [u8]) -> [u8]? {
  (try text.strip_prefix(prefix)).strip_suffix(suffix)
}

pub fn number(text: [u8]) -> Int { text.parse_digits(10) else fail Fault.malformed }

pub fn call_name(text: [u8]) -> Str? {
  end = text.skip(0, call_name_bytes)
  if end > 0 and text.get(end) == '(' { text[..end].utf8() } else { none }
}

// A structure's fields count as arguments of their own.
pub data Call { name: Str, args: List<[u8]>, outcome: Outcome }

pub type Outcome =
  | returned([u8])
  | failed(error: [u8])
  | interrupted  // The call is to be restarted, or its process ended first.

pub fn Call.parse(text: [u8]) -> Call {
  name = call_name(text) else fail Fault.malformed

  // Only parentheses are counted, since a call whose process is killed may leave a brace open.
  var args = List<[u8]>(), start = name.size + 1, at = start, depth = 1
  while depth > 0 {
    byte = text.get(at) else fail Fault.malformed
    match byte {
      '"' => at = find_closer(text, at + 1, '"')
      '<' if starts_path(text[at + 1..]) => at = find_closer(text, at + 1, '>')
      '(' => depth += 1
      ')' => depth -= 1
      else => {}
    }

    if depth == 0 or (depth == 1 and byte == ',') {
      args.push(text[start..at].trim())
      start = at + 1
    }

    at += 1
  }

  answer = text[at..].trim_start().strip_prefix("= ") else fail Fault.malformed
  Call { name, args, outcome: parse_outcome(without_duration(answer)) }
}

// With -T, an answer ends with the time that the call took, as in `0 <0.000019>`.
fn without_duration(answer: [u8]) -> [u8] {
  timed = answer.strip_suffix(">") else return answer
  (untimed, some(duration)) = timed.cut_last_bytes(" <") else return answer
  if parse_time(duration) is none { answer } else { untimed }
}

fn find_closer(text: [u8], from: Int, closer: u8) -> Int {
  var at = from
  loop {
    byte = text.get(at) else fail Fault.malformed
    if byte == closer { return at }
    at += if byte == '\\' { 2 } else { 1 }
  }
}

fn parse_outcome(text: [u8]) -> Outcome {
  if text == "?" or text.starts_with("? ") { return :interrupted }
  if text.strip_prefix("-1 ") is some(error) { return :failed(error.cut(' ').0) }

  end = text.skip(0, number_bytes)
  is_number = text[..end].find_in(digits) is some(0 | 1) and text.get(end) is none | some(' ' | '<')
  if not is_number or text == "-1" { fail Fault.malformed }
  :returned(text)
}

pub fn Call.arg(self, at: Size) -> [u8] { @args.get(at) else fail Fault.bad_argument }

// Reads an argument such as "a.c".
pub fn quoted_name(arg: [u8]) -> Text {
  unescape(between(arg, "\"", "\"") else fail Fault.bad_argument)
}

// Whether a call, or the start of one, shows any descriptor's path.
pub fn shows_path(text: [u8]) -> Bool {
  var at = 0
  while text.get(at) is some(byte) {
    if byte == '<' and starts_path(text[at + 1..]) { return true }
    if byte == '"' {
      at = find_closer(text, at + 1, '"') catch :malformed { return false }
    }

    at += 1
  }

  false
}

pub type Descriptor =
  | file(path: Text)  // As in 3</b/a.c>.
  | not_a_file        // As in 4<pipe:[7]>.
  | no_path           // A bare number.

pub fn Descriptor.parse(text: [u8]) -> Descriptor {
  if text.parse_digits(10) is not none { return :no_path }
  (_, some(shown)) = text.cut('<') else fail Fault.bad_descriptor
  path = shown.strip_suffix(">") else shown.strip_suffix(">(deleted)") else fail Fault.malformed
  if starts_path(path) { :file(unescape(path)) } else { :not_a_file }
}

fn starts_path(text: [u8]) -> Bool { text.starts_with("/") or text.starts_with(`\x2f`) }

fn unescape(text: [u8]) -> Text {
  system.decode_file_name(words.unescape(text) catch _ { fail Fault.bad_argument })
}
