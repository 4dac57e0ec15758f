// Input that can't be read or understood.
import server/scenarios { run_command, write_file }
import ../main { build_file, expect_result, refused, trace_file, with_tool }

test "input that can't be read or understood gets no report" with scenarios {
  with_tool(() => {
    expect run_command("x trace") == refused(`"x": no such file or folder`)
    expect run_command("build x") == refused(`"x": no such file or folder`)
    expect run_command("build -") == refused("-: the trace has no events")
    expect run_command("build").exit_code == 2

    write_file("trace", trace_file + "clock ld")
    expect run_command("build trace") == refused("trace:5: step ld isn't in the build file")
    write_file("build", build_file + "step cc")
    expect run_command("build trace") == refused("build:8: step cc is declared twice")
  })
}

// Changes one byte of a valid input, or cuts the input short there.
test "damaged input gets a report or a refusal" (is_trace: Bool, position: u16, new_byte: u8?)
    with scenarios {
  (name, text) = if is_trace { ("trace", trace_file) } else { ("build", build_file) }
  var input = copy text.bytes
  index = Int(position) % input.size
  if new_byte is some(byte) { input[index] = byte } else { input.truncate(index) }
  with_tool(() => {
    write_file(name, input)
    outcome = run_command("build trace")
    expect if outcome.stdout.is_empty() {
      outcome.exit_code == 2
    } else {
      outcome.exit_code is 0 | 1
    }
  })
}

test "a trace whose end was lost to a run of NULs gets no report" with scenarios {
  build = "root /b\nship out\nstep a\noutputs out\n"
  events = "write a out/app\nwrite a out/ma" + "\u{0}".repeat(40)
  expect_result(build, events, refused("trace:2: the line has a NUL byte"))
}

test "a NUL anywhere in either input is refused, with its line" (is_trace: Bool, position: u16)
    with scenarios {
  (name, text) = if is_trace { ("trace", trace_file) } else { ("build", build_file) }
  var input = concat(["# A comment may have swallowed the lines after it.\n", text])
  index = Int(position) % input.size
  input[index] = 0
  line = input[..index].count(byte => byte == '\n') + 1
  with_tool(() => {
    write_file(name, input)
    expect run_command("build trace") == refused("{name}:{line}: the line has a NUL byte")
  })
}

test "`accept` is refused before the first step" with scenarios {
  build = "root /b\nship app\naccept /etc\nstep cc\noutputs app\n"
  message = "build:3: `accept` has to come after a `step` line"
  expect_result(build, "write cc app\n", refused(message))
}

test "`accept-clock` is refused with a word after it" with scenarios {
  build = "root /b\nship app\nstep cc\naccept /etc\naccept-clock cc\noutputs app\n"
  message = "build:5: expected nothing after `accept-clock`"
  expect_result(build, "write cc app\n", refused(message))
}
