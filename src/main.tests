// These tests run the real main on a simulated machine. Those in command/ do too, with a file for
// each subject, and share the helpers here.
import server/scenarios { CommandResult, run_command, write_file }

pub const build_file = "root /b\nship app\npin /usr\nstep gen\noutputs a.h\nstep cc\noutputs app\n"
pub const trace_file = "write gen a.h\nread cc 'a.h'\nread cc /usr/bin/cc\nwrite cc app\n"

pub fn with_tool(scene: fn()) {
  scenarios.run(
    main,
    autostart: false,
    files: [("build", build_file), ("trace", trace_file)],
    scene,
  )
}

pub fn expect_result(build: Str, events: Str, expected: CommandResult) {
  with_tool(() => {
    write_file("build", build)
    write_file("trace", events)
    expect run_command("build trace") == expected
  })
}

pub fn refused(message: Str) -> CommandResult {
  CommandResult { exit_code: 2, stderr: "buildcheck: {message}\n" }
}

test "a race fails the check until the dependency is declared" with scenarios {
  with_tool(() => {
    expect run_command("build trace").exit_code == 1
    write_file("build", build_file + "needs gen\n")
    clean = CommandResult { stdout: "Found 0 possible causes of variation.\n" }
    expect run_command("build trace") == clean
    expect run_command("build -", input: trace_file) == clean
  })
}

const example_build: [u8] = embed "../example/hello.build"
const example_trace: [u8] = embed "../example/hello.trace"
const example_report: [u8] = embed "../example/hello.report"

test "the build in example/ gets the report that's beside it" with scenarios {
  with_tool(() => {
    write_file("build", example_build)
    write_file("trace", example_trace)
    expect run_command("build trace")
      == CommandResult { exit_code: 1, stdout: example_report.utf8_lossy() }
  })
}

test "lists stop at five items, unless --all is given" with scenarios {
  first_five = """
    Found 1 possible cause of variation. 1 can reach a shipped file.

    1. clock request in [a]: reaches 6 of 6 shipped files
       chain: clock -> [a] -> out/1
       chain: clock -> [a] -> out/2
       chain: clock -> [a] -> out/3
       chain: clock -> [a] -> out/4
       chain: clock -> [a] -> out/5
    """
  var events = "clock a"
  for n in 1..=6 { events.add("\nwrite a out/{n}") }
  with_tool(() => {
    write_file("build", "root /b\nship out\nstep a\noutputs out\n")
    write_file("trace", events)
    shortened = "{first_five}\n   and 1 more chain, which --all shows\n"
    expect run_command("build trace") == CommandResult { exit_code: 1, stdout: shortened }

    whole = "{first_five}\n   chain: clock -> [a] -> out/6\n"
    for command in ["--all build trace", "build trace -a"] {
      expect run_command(command) == CommandResult { exit_code: 1, stdout: whole }
    }
  })
}
