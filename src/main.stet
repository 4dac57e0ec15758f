// The command itself. It's the only module that reads files or prints.
import cli
import io
import system
import ./builds { Build }
import ./plans { Plan }
import ./report { Report }
import ./syntax { BadInput }
import ./traces { Trace }

// Finds races and machine-specific inputs that could make two builds differ. BUILD declares the
// steps, and TRACE records what they did. A TRACE of - is standard input. Reading or writing
// /dev/null or /dev/zero is never a cause, and passes nothing between steps.
data Options {
  build: cli.File,
  trace: cli.FileOrDash,
  all: Bool,  // don't shorten long lists
}

Options is cli.Cli { build as "BUILD", trace as "TRACE", all as "-a --all" }

data Refusal { file: Text, fault: BadInput }

fn Refusal.message(self) -> Text {
  place = if @fault.line is some(line) { "{@file}:{line}" } else { @file }
  "{place}: {@fault.message}"
}

fn read_plan(file: cli.File) -> Plan {
  bytes = io.reader(file.path()).read_all()
  plans.parse(bytes) catch fault { fail Refusal { file: file.text(), fault } }
}

fn read_trace(file: cli.FileOrDash, plan: Plan) -> Trace {
  {
    var reader = traces.Reader.new()
    io.reader_or_stdin(file.path()).each_line(line => reader.add_line(plan, line))
    reader.finish()
  } catch BadInput(fault) {
    fail Refusal { file: file.text(), fault }
  }
}

fn read_build(options: Options) -> Build {
  plan = read_plan(options.build)
  recorded = read_trace(options.trace, plan)
  Build.of(plan, recorded)
}

fn main() -> u8 {
  options = cli.read<Options>("buildcheck") catch e { return cli.report(e) }
  build = read_build(options) catch e {
    return match e {
      Refusal(refusal) => io.report(2, "buildcheck: {system.unquoted_line(refusal.message())}")
      io.Error(error) => io.report(2, "buildcheck: {error}")
    }
  }

  checked = Report { build, shows_all: options.all }
  var passes = false
  io.with_stdout(add => { passes = checked.write(line => add("{line}\n")) }) catch e {
    return io.report(2, "buildcheck: the report is incomplete: {e}")
  }

  if passes { 0 } else { 1 }
}
