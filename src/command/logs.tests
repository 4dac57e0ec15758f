// Builds that are recorded with strace.
import server/scenarios { CommandResult, read_file, run_command, write_file }
import ../main { refused, with_tool }

// Each folder here has a build file, its logs and any output that's expected.
const strace_cases = embed "../strace/cases/"

const clock_warning = "buildcheck: warning: strace misses most clock requests\n"

fn with_case(case: Str, scene: fn()) {
  with_tool(() => {
    for (path, contents) in strace_cases {
      if path.strip_prefix("{case}/") is some(name) { write_file(name, contents) }
    }

    scene()
  })
}

fn case_output() -> Text { read_file("output") else panic("the case has output") }

fn log_of(call: Str) -> Text { "7 1.000001 {call}\n7 1.000002 +++ exited with 0 +++\n" }

fn expect_same_report_as_events() {
  printed = run_command("--strace --events build logs")
  expect printed.exit_code == 0
  from_trace = run_command("--all build -", input: printed.stdout)
  from_logs = run_command("--all --strace build logs")
  expect (from_logs.exit_code, from_logs.stdout) == (from_trace.exit_code, from_trace.stdout)
}

fn expect_failing_report(case: Str) {
  with_case(case, () => {
    expect run_command("--strace build logs")
      == CommandResult { exit_code: 1, stdout: case_output(), stderr: clock_warning }
    expect_same_report_as_events()
  })
}

test "logs get a report, with a warning about clocks" with scenarios {
  with_tool(() => {
    write_file("build", "root /b\nship app\nstep cc\noutputs app\n")
    write_file("logs/cc.strace", log_of(`creat("app", 0777) = 3</b/app>`))
    expect run_command("--strace build logs")
      == CommandResult { stdout: "Found 0 possible causes of variation.\n", stderr: clock_warning }
  })
}

test "logs show a race and a run of date, and that both steps made sure of a folder"
    with scenarios {
  expect_failing_report("stamp")
}

test "steps that are recorded from a terminal don't race on it" with scenarios {
  expect_failing_report("terminal")
}

test "steps race on an output stream that's redirected to a file" with scenarios {
  expect_failing_report("redirected_stream")
}

test "a glob races with the making of its folder, even if it runs first" with scenarios {
  expect_failing_report("glob_first")
}

test "--events prints the logs as a trace" with scenarios {
  case = each(
    "working_folders",
    "failed_calls",
    "removed_first",
    "folder_rename",
    "missing_folders",
    "long_paths",
    "more_options",
    "missing_paths",
    "rename_in_place",
  )
  with_case(case, () => {
    expect run_command("--strace --events build logs") == CommandResult { stdout: case_output() }
    expect_same_report_as_events()
  })
}

test "a log that's cut short gets no output" with scenarios {
  command = "--strace {each("", "--events")} build logs"
  message = "the log is cut short: it doesn't show its first process exiting with 0"
  with_case("cut_short", () => {
    expect run_command(command) == refused("logs/cc.strace: {message}")
  })
}

test "a faulty line is named with its log" with scenarios {
  with_case("without_y", () => {
    expect run_command("--strace --events build logs/")
      == refused("logs/cc.strace:2: a file descriptor has no path: record it with strace -y")
  })
}

test "only logs are read, and each has to be of a declared step" with scenarios {
  with_tool(() => {
    write_file("build", "root /b\nship app\nstep 'obj/a b.o'\n")
    write_file("logs/obj/a b.o.strace", log_of(`unlink("#\n\351") = 0`))
    write_file("logs/notes.txt", "")
    write_file("logs/old/cc.strace", "")
    expect run_command("--strace --events build logs")
      == CommandResult { stdout: `remove 'obj/a b.o' $'#\x0a\xe9'` + "\n" }
    expect_same_report_as_events()

    write_file("logs/ld.strace", log_of("time(NULL) = 1"))
    expect run_command("--strace build logs")
      == refused("logs/ld.strace: step ld isn't in the build file")
  })
}

test "logs that have no events get no report, as an empty trace doesn't" with scenarios {
  with_tool(() => {
    write_file("logs/cc.strace", log_of("getpid() = 7"))
    expect run_command("--strace build logs") == refused("logs: the trace has no events")
    expect_same_report_as_events()
  })
}

test "--strace needs a folder, and --events needs --strace" with scenarios {
  command =
    each("--strace build -", "--strace build trace", "--strace build x", "--events build trace")
  with_tool(() => {
    outcome = run_command(command)
    expect outcome.exit_code == 2 and outcome.stdout.is_empty()
  })
}
