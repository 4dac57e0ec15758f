// The command itself. It's the only module that reads files or prints.
import cli
import io
import system
import ./builds { Build }
import ./file_names
import ./plans { Plan, StepId }
import ./report { Report }
import ./strace/events
import ./strace/logs { Log }
import ./syntax { BadInput, quote }
import ./traces { Trace }

// Finds races and machine-specific inputs that could make two builds differ. BUILD declares the
// steps, and TRACE records what they did. A TRACE of - is standard input. Reading or writing
// /dev/null, /dev/zero, /dev/tty, /dev/stdout, /dev/stderr or a path below /dev/pts is never a
// cause, and passes nothing between steps.
data Options {
  build: cli.File,
  trace: cli.FileOrDash,
  all: Bool,     // don't shorten long lists
  strace: Bool,  // TRACE is a folder of logs from strace -f -y -ttt -o TRACE/STEP.strace
  events: Bool,  // with --strace, print the logs as a trace, and not the report
} where strace or not events, "--events needs --strace"

Options is cli.Cli { build as "BUILD", trace as "TRACE", all as "-a --all" }

data Refusal { file: Text, fault: BadInput }

fn Refusal.message(self) -> Text {
  place = if @fault.line is some(line) { "{@file}:{line}" } else { @file }
  "{place}: {@fault.message}"
}

fn read_plan(file: cli.File) -> Plan {
  bytes = io.reader(file.path()).read_all()
  plans.parse(bytes) catch fault { fail Refusal { file: file.text(), fault } }
}

fn read_trace(file: cli.FileOrDash, plan: Plan) -> Trace {
  {
    var reader = traces.Reader.new()
    io.reader_or_stdin(file.path()).each_line(line => reader.add_line(plan, line))
    reader.finish()
  } catch BadInput(fault) {
    fail Refusal { file: file.text(), fault }
  }
}

fn refusal_of(file: Str, message: Str) -> Refusal { Refusal { file, fault: BadInput { message } } }

fn read_logs(folder: cli.FileOrDash, plan: Plan) -> Map<StepId, Log> {
  top = folder.path() else fail refusal_of(folder.text(), "--strace needs a folder of logs")

  // A step that's named like a path has its log in a subfolder.
  subfolders = Set.of(plan.steps.flat_map(step => file_names.folders_above(step.name)))
  var by_step = Map<StepId, Log>()
  for entry in io.walk(top, enter: below => subfolders.has(below)) {
    name = entry.name.strip_suffix(".strace") else continue
    file = "{folder.text().trim_suffix("/")}/{quote(entry.name)}"
    step =
      plan.ids.get(name) else fail refusal_of(file, "step {quote(name)} isn't in the build file")
    path = top.inside(entry.name) else panic("a walk stays inside its folder")
    by_step[step] = read_log(path, plan) catch BadInput(fault) { fail Refusal { file, fault } }
  }

  by_step
}

fn read_log(path: Path, plan: Plan) -> Log {
  var reader = logs.Reader.new()
  io.reader(path).each_line(line => reader.add_line(line))
  reader.finish(plan.root)
}

fn trace_of_logs(folder: cli.FileOrDash, plan: Plan) -> Trace {
  {
    var reader = traces.Reader.new()
    events.write_trace(plan, read_logs(folder, plan), line => reader.add_line(plan, line))
    reader.finish()
  } catch BadInput(fault) {
    fail Refusal { file: folder.text(), fault }
  }
}

fn print_events(options: Options) -> u8 {
  plan = read_plan(options.build)
  by_step = read_logs(options.trace, plan)
  io.with_stdout(add => events.write_trace(plan, by_step, line => add("{line}\n"))) catch e {
    return io.report(2, "buildcheck: the trace is incomplete: {e}")
  }

  0
}

fn read_build(options: Options) -> Build {
  plan = read_plan(options.build)
  recorded = if options.strace {
    trace_of_logs(options.trace, plan)
  } else {
    read_trace(options.trace, plan)
  }

  Build.of(plan, recorded)
}

fn print_report(options: Options) -> u8 {
  checked = Report { build: read_build(options), shows_all: options.all }
  if options.strace {
    io.print_error("buildcheck: warning: strace misses most clock requests")
  }

  var passes = false
  io.with_stdout(add => { passes = checked.write(line => add("{line}\n")) }) catch e {
    return io.report(2, "buildcheck: the report is incomplete: {e}")
  }

  if passes { 0 } else { 1 }
}

fn main() -> u8 {
  options = cli.read<Options>("buildcheck") catch e { return cli.report(e) }
  (if options.events { print_events(options) } else { print_report(options) }) catch e {
    match e {
      Refusal(refusal) => io.report(2, "buildcheck: {system.unquoted_line(refusal.message())}")
      io.Error(error) => io.report(2, "buildcheck: {error}")
    }
  }
}
