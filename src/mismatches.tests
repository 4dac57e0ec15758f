import ./helpers { Outcome, checked }

// Returns the outcome with just the list of mismatches as its text.
fn compared(declarations: Str, events: Str) -> Outcome {
  outcome = checked(declarations, events)
  Outcome {
    ..outcome,
    text: outcome.text.lines().filter_map(line => line.strip_prefix("- ")).join("\n"),
  }
}

test "a declared folder matches a file below it" {
  expect compared("ship out; step a; outputs out/bin", "write a out/bin/app")
    == Outcome { passes: true, text: "" }
}

test "a misspelled shipped file doesn't pass for a clean build" {
  expect compared("ship ap; {each("", "pin .")}; step a; outputs app", "clock a; write a app")
    == Outcome { passes: false, text: "ap is shipped, but no step wrote it and no pin names it" }
  expect compared("ship LICENSE; pin LICENSE; step a", "clock a")
    == Outcome { passes: true, text: "" }
}

test "nor does a trace that's cut short" {
  steps = "ship app; step a; outputs app; step b; outputs x y"
  expect compared(steps, "write a app")
    == Outcome { passes: false, text: "[b] has no events in the trace" }
  expect compared(steps, "write a app; write a y; write b x")
    == Outcome { passes: false, text: "[b] never wrote its declared outputs: y" }
  expect checked(steps, "write a app").text.contains("causes may be missing")
}

test "a silent step fails the check if it declares any file" {
  steps = "ship app; step a; outputs app; step b; {each("inputs", "outputs")} x"
  expect compared(steps, "write a app")
    == Outcome { passes: false, text: "[b] has no events in the trace" }
}

test "a step that only groups others may be silent" {
  expect compared("ship app; step a; outputs app; step all; needs a", "write a app")
    == Outcome { passes: true, text: "[all] has no events in the trace" }
}

test "an undeclared output is noted if it's shipped or another step reads it" {
  events = "write a app; write a x; read b x; write a /tmp/t; read a /tmp/t"
  expect compared("ship app; step a; step b; needs a", events)
    == Outcome { passes: true, text: "[a] wrote undeclared outputs: app, x" }
}

test "a long list of files is shortened" {
  events = ["1", "2", "3", "4", "5", "6"].map(name => "write a {name}").join("; ")
  expect compared("ship .; step a", events).text
    == "[a] wrote undeclared outputs: 1, 2, 3, 4, 5 and 1 more"
}

test "a folder that another step lists isn't an undeclared output" {
  steps = "ship app; step a; outputs app obj/a.o; step b; needs a"
  expect compared(steps, "write a app; write a obj/a.o; list b obj")
    == Outcome { passes: true, text: "" }
}

test "only a step's own write to that device satisfies its output" {
  steps = "ship app; step a; outputs app; step b; outputs"
  expect compared("{steps} {each("/dev/null", "/dev")}", "write a app; write b ../dev/null")
    == Outcome { passes: true, text: "" }

  event = each("read b /dev/null", "write b /dev/zero")
  expect compared("{steps} /dev/null", "write a app; write a /dev/null; {event}")
    == Outcome { passes: false, text: "[b] never wrote its declared outputs: /dev/null" }
}

test "a written device on a `ship` line isn't a shipped file, nor said to be unwritten" {
  outcome =
    checked("ship app /dev/null; step a; outputs app", "clock a; write a app; write a /dev/null")
  expect outcome.text.contains("reaches 1 of 1 shipped file")
  expect not outcome.text.contains("/dev/null")
}

test "a mkdir satisfies an output but no `ship` line, and is never an undeclared output" {
  path = each("dist", "/dev/null")
  expect compared("ship {path}; step a; outputs {path}; step b", "mkdir a {path}; mkdir b {path}")
    == Outcome {
      passes: false,
      text: "{path} is shipped, but no step wrote it and no pin names it",
    }
}

test "a removal is never an output, declared or undeclared" {
  path = each("x", "/dev/null")
  events = "write a app; read a {path}; remove b {path}"
  steps = "ship app; pin .; step a; outputs app; step b; needs a"
  expect compared(steps, events) == Outcome { passes: true, text: "" }
  expect compared("{steps}; outputs {path}", events)
    == Outcome { passes: false, text: "[b] never wrote its declared outputs: {path}" }
}

test "a pin doesn't ship a file that's gone, but still ships a folder that loses one" {
  expect compared("ship LICENSE; pin LICENSE; step a", "remove a LICENSE")
    == Outcome { passes: false, text: "LICENSE is shipped, but the build removes it" }
  expect compared("ship doc; pin doc; step a", "write a doc/tmp; remove a doc/tmp")
    == Outcome { passes: true, text: "" }
}

test "a folder that's removed and made again is no shipped file" {
  events = "clock a; remove a out/old; remove a out; mkdir a out; write a out/app"
  expect checked("ship out; step a; outputs out", events).text.contains("1 of 1 shipped file")
}

// The rest compares the list with a slow model, on generated builds that have no causes.
type Job = a | b | c

table Name | path: Str | is_file: Bool {
  out      | "out"     | false
  app      | "out/app" | true
  manual   | "out/doc" | true
  object   | "x"       | true
}

type Deed = reads | writes | removes | makes_folder | declares_input | declares_output

data Fact { job: Job, deed: Deed, name: Name }

data World { shipped: (Name, Name), facts: [Fact; 10] }

fn World.has(self, job: Job, deed: Deed, name: Name) -> Bool {
  @facts.has(Fact { job, deed, name }) and (name.is_file or deed is not :reads | :writes | :removes)
}

fn World.names(self, job: Job, deed: Deed) -> List<Name> {
  Name.all.filter(name => @has(job, deed, name))
}

// Each step needs the one before it and everything is pinned, so only a mismatch can fail the
// check.
fn World.outcome(self) -> Outcome {
  var declarations = "pin .; ship {@shipped.0.path}; ship {@shipped.1.path}; step start"
  var events = "write start started", previous: Str = "start"
  for job in Job.all {
    declarations.add("; step {job}; needs {previous}")
    previous = job.name
    for name in @names(job, :declares_input) { declarations.add("; inputs {name.path}") }
    for name in @names(job, :declares_output) { declarations.add("; outputs {name.path}") }
    for name in @names(job, :reads) { events.add("; read {job} {name.path}") }
    for name in @names(job, :writes) { events.add("; write {job} {name.path}") }
    for name in @names(job, :removes) { events.add("; remove {job} {name.path}") }
    for name in @names(job, :makes_folder) { events.add("; mkdir {job} {name.path}") }
  }

  checked(declarations, events)
}

fn Name.stands_for(self, file: Name) -> Bool { file.path.starts_with(@path) }

// The steps run one after another, and each one's removals come after its writes.
fn World.is_gone(self, file: Name) -> Bool {
  last = Job.all.last_where(job => @has(job, :writes, file) or @has(job, :removes, file))
  last is some(job) and @has(job, :removes, file)
}

fn World.is_of_concern(self, file: Name, writer: Job) -> Bool {
  ((@shipped.0.stands_for(file) or @shipped.1.stands_for(file)) and not @is_gone(file))
    or Job.all.any(job => job != writer and @has(job, :reads, file))
}

fn paths(names: [Name]) -> Text { names.map(name => name.path).join(", ") }

// Returns each line of the list, and whether it fails the check.
fn World.expected_lines(self) -> Map<Text, Bool> {
  var lines = Map<Text, Bool>()
  for name in [@shipped.0, @shipped.1] {
    files = Name.all.filter(file => name.stands_for(file))
    kept = files.filter(file => not @is_gone(file))
    if kept.any(file => Job.all.any(job => @has(job, :writes, file))) { continue }
    if kept == files {
      lines["{name.path} is shipped, but no step wrote it and no pin names it"] = true
    } else {
      lines["{name.path} is shipped, but the build removes it"] = true
    }
  }

  for job in Job.all {
    written = @names(job, :writes)
    outputs = @names(job, :declares_output)
    made = written + @names(job, :makes_folder)
    if made.is_empty() and @names(job, :reads).is_empty() and @names(job, :removes).is_empty() {
      declared = outputs + @names(job, :declares_input)
      lines["[{job}] has no events in the trace"] = not declared.is_empty()
      continue
    }

    missing = outputs.filter(name => not made.any(file => name.stands_for(file)))
    if not missing.is_empty() {
      lines["[{job}] never wrote its declared outputs: {paths(missing)}"] = true
    }

    extra = written.filter(
      file => @is_of_concern(file, job) and not outputs.any(name => name.stands_for(file))
    )
    if not extra.is_empty() {
      lines["[{job}] wrote undeclared outputs: {paths(extra)}"] = false
    }
  }

  lines
}

test "the list is the model's, and fails the check exactly when the trace lacks something" (
  world: World,
) {
  outcome = world.outcome()
  expected = world.expected_lines()
  has_gap = expected.values().has(true)
  listed = outcome.text.lines().filter_map(line => line.strip_prefix("- "))
  expect listed.join("\n") == expected.keys().join("\n")
  expect outcome.passes == not has_gap
  expect outcome.text.contains("causes may be missing") == has_gap
}
