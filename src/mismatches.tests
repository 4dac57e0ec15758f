import ./helpers { Outcome, checked }

// Returns the outcome with just the list of mismatches as its text.
fn compared(declarations: Str, events: Str) -> Outcome {
  outcome = checked(declarations, events)
  Outcome {
    ..outcome,
    text: outcome.text.lines().filter_map(line => line.strip_prefix("- ")).join("\n"),
  }
}

test "a declared folder matches a file below it" {
  expect compared("ship out; step a; outputs out/bin", "write a out/bin/app")
    == Outcome { passes: true, text: "" }
}

test "a misspelled shipped file doesn't pass for a clean build" {
  expect compared("ship ap; {each("", "pin .")}; step a; outputs app", "clock a; write a app")
    == Outcome { passes: false, text: "ap is shipped, but no step wrote it and no pin names it" }
  expect compared("ship LICENSE; pin LICENSE; step a", "clock a")
    == Outcome { passes: true, text: "" }
}

test "nor does a trace that's cut short" {
  steps = "ship app; step a; outputs app; step b; outputs x y"
  expect compared(steps, "write a app")
    == Outcome { passes: false, text: "[b] has no events in the trace" }
  expect compared(steps, "write a app; write a y; write b x")
    == Outcome { passes: false, text: "[b] never wrote its declared outputs: y" }
  expect checked(steps, "write a app").text.contains("causes may be missing")
}

test "a silent step fails the check if it declares any file" {
  steps = "ship app; step a; outputs app; step b; {each("inputs", "outputs")} x"
  expect compared(steps, "write a app")
    == Outcome { passes: false, text: "[b] has no events in the trace" }
}

test "a step that only groups others may be silent" {
  expect compared("ship app; step a; outputs app; step all; needs a", "write a app")
    == Outcome { passes: true, text: "[all] has no events in the trace" }
}

test "an undeclared output is noted if it's shipped or another step reads it" {
  events = "write a app; write a x; read b x; write a /tmp/t; read a /tmp/t"
  expect compared("ship app; step a; step b; needs a", events)
    == Outcome { passes: true, text: "[a] wrote undeclared outputs: app, x" }
}

test "only a step's own write to that device satisfies its output" {
  steps = "ship app; step a; outputs app; step b; outputs"
  expect compared("{steps} {each("/dev/null", "/dev")}", "write a app; write b ../dev/null")
    == Outcome { passes: true, text: "" }

  event = each("read b /dev/null", "write b /dev/zero")
  expect compared("{steps} /dev/null", "write a app; write a /dev/null; {event}")
    == Outcome { passes: false, text: "[b] never wrote its declared outputs: /dev/null" }
}

test "a written device on a `ship` line isn't a shipped file, nor said to be unwritten" {
  outcome =
    checked("ship app /dev/null; step a; outputs app", "clock a; write a app; write a /dev/null")
  expect outcome.text.contains("reaches 1 of 1 shipped file")
  expect not outcome.text.contains("/dev/null")
}
