import ./helpers { build_of }

// Returns the shipped files that step a can affect.
fn reached(steps: Str, events: Str) -> Text {
  build = build_of("ship out; {steps}", events)
  files = Flow.of(build).reached_from(build, [build.plan.ids["a"]])
  files.map(id => build.trace.resources[id].name).join(" ")
}

const in_order = "step a; step b; needs a; step c; needs b"

test "variation passes through intermediate files" {
  events = "write a x; read b x; write b y; write b out/1; read c y; write c out/2"
  expect reached(in_order, events) == "out/1 out/2"
}

test "a dependency alone passes nothing on" {
  expect reached(in_order, "write a x; read a y; read b y; write b out/1") == ""
}

test "an unordered reader can see a write, even if it didn't in this trace" {
  expect reached("step a; step b", "read b x; write b out/1; write a x") == "out/1"
}

test "a reader that's declared to come first can't, even if it did in this trace" {
  expect reached("step a; needs b; step b", "write a x; read b x; write b out/1") == ""
}

test "a file's name passes through a listing" {
  expect reached(in_order, "write a logs/monday; list c logs; write c out/1") == "out/1"
}

test "steps may feed each other" {
  expect reached("step a; step b", "write a x; read b x; write b out/1; read a out/1") == "out/1"
}
