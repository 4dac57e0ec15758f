// These tests run the real main on a simulated machine.
import server/scenarios { CommandResult, run_command, write_file }

const build_file = "root /b\nship app\npin /usr\nstep gen\noutputs a.h\nstep cc\noutputs app\n"
const trace_file = "write gen a.h\nread cc 'a.h'\nread cc /usr/bin/cc\nwrite cc app\n"

fn with_tool(scene: fn()) {
  scenarios.run(
    main,
    autostart: false,
    files: [("build", build_file), ("trace", trace_file)],
    scene,
  )
}

test "a race fails the check until the dependency is declared" with scenarios {
  with_tool(() => {
    expect run_command("build trace").exit_code == 1
    write_file("build", build_file + "needs gen\n")
    clean = CommandResult { stdout: "Found 0 possible causes of variation.\n" }
    expect run_command("build trace") == clean
    expect run_command("build -", input: trace_file) == clean
  })
}

const example_build: [u8] = embed "../example/hello.build"
const example_trace: [u8] = embed "../example/hello.trace"
const example_report: [u8] = embed "../example/hello.report"

test "the example in the README" with scenarios {
  with_tool(() => {
    write_file("build", example_build)
    write_file("trace", example_trace)
    expect run_command("build trace")
      == CommandResult { exit_code: 1, stdout: example_report.utf8_lossy() }
  })
}

fn refused(message: Str) -> CommandResult {
  CommandResult { exit_code: 2, stderr: "buildcheck: {message}\n" }
}

test "input that can't be read or understood gets no report" with scenarios {
  with_tool(() => {
    expect run_command("x trace") == refused(`"x": no such file or folder`)
    expect run_command("build x") == refused(`"x": no such file or folder`)
    expect run_command("build -") == refused("-: the trace has no events")
    expect run_command("build").exit_code == 2

    write_file("trace", trace_file + "clock ld")
    expect run_command("build trace") == refused("trace:5: step ld isn't in the build file")
    write_file("build", build_file + "step cc")
    expect run_command("build trace") == refused("build:8: step cc is declared twice")
  })
}

// Changes one byte of a valid input, or cuts the input short there.
test "damaged input gets a report or a refusal" (is_trace: Bool, position: u16, new_byte: u8?)
    with scenarios {
  (name, text) = if is_trace { ("trace", trace_file) } else { ("build", build_file) }
  var input = copy text.bytes
  index = Int(position) % input.size
  if new_byte is some(byte) { input[index] = byte } else { input.truncate(index) }
  with_tool(() => {
    write_file(name, input)
    outcome = run_command("build trace")
    expect if outcome.stdout.is_empty() {
      outcome.exit_code == 2
    } else {
      outcome.exit_code is 0 | 1
    }
  })
}
