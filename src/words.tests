import shlex

// Whatever the library can split is split in the same way. It refuses bytes that aren't UTF-8.
fn expect_as_library(line: Str) {
  words = split(line) catch _ {
    expect shlex.split(line, skip_comments: true) is none
    return
  }

  texts: List<Text> = words.filter_map(word => (copy word).into_text())
  if texts.size == words.size { expect shlex.split(line, skip_comments: true) == texts }
}

const fragments: List<Text> = [
  " ",
  "\t",
  "\r",
  "'",
  "\"",
  "$",
  "$'",
  "\\",
  "#",
  "`",
  "n",
  "x4",
  "é",
  "''",
  `\'`,
  `\"`,
]

test "quotes, blanks and comments are as the library has them" (picks: [u8; 10]) {
  parts = picks.map(pick => copy fragments[Int(pick) % fragments.size])
  for end in 0..=parts.size { expect_as_library(parts[..end].join("")) }
}

test "so is every escape" {
  for letter in u8(' ')..=u8('~') {
    for digits in ["", "0", "00", "4", "77", "414", "00e9a", "d800", "110000", "0001f600f"] {
      for (opener, closer) in [("", ""), ("'", "'"), ("\"", "\""), ("$'", "'"), ("$'", "")] {
        expect_as_library("{opener}\\{Char(letter)}{digits}{closer}")
      }
    }
  }
}
