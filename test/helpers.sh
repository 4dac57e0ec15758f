# Helpers that each script reads in. Only `check` runs the built program.

fail() {
  printf '%s\n' "$1"
  exit 1
}

skip() {
  printf '%s\n' "$1" > "$SKIP_FILE"
  exit 0
}

skip_without_strace() {
  strace -o /dev/null true 2> /dev/null || skip "strace is missing, or may not trace here"
}

# expect_exit CODE COMMAND...: Runs a command, and saves what it prints in the files out and err.
expect_exit() {
  expected_code=$1
  shift
  code=0
  "$@" > out 2> err || code=$?
  [ "$code" = "$expected_code" ] ||
    fail "$*: expected exit code $expected_code, but got $code: $(cat err)"
}

# check CODE ARGUMENT...: The same for the built program, which gets a minute.
check() {
  wanted=$1
  shift
  expect_exit "$wanted" timeout 60 "$PROGRAM" "$@"
}

# expect_text FILE TEXT: Some line has the text in it.
expect_text() {
  grep -qF -- "$2" "$1" || fail "expected '$2' in $1, but got: $(cat "$1")"
}

# expect_line FILE LINE: Some line is just that.
expect_line() {
  grep -qxF -- "$2" "$1" || fail "expected the line '$2' in $1, but got: $(cat "$1")"
}

# expect_count FILE COUNT TEXT: That many lines have the text in them.
expect_count() {
  found=$(grep -cF -- "$3" "$1" || true)
  [ "$found" = "$2" ] || fail "expected $2 lines with '$3' in $1, but got $found"
}
