fn trace_of(text: Str) -> Trace {
  plan = plans.parse("root /b\nship app\nstep cc\nstep ld\nneeds cc")
  var reader = Reader.new()
  for line in text.lines() { reader.add_line(plan, line) }
  reader.finish()
}

test "a file keeps each step's first read and first write" {
  recorded = trace_of("read ld a.o\n# a comment\nwrite cc ./a.o\nread cc /b/a.o\nread ld a.o")
  readers = Map<StepId, Int>.of_pairs([(0, 4), (1, 1)])
  expect recorded.resources
    == [Resource { kind: :file, name: "a.o", readers, writers: Map.of_pairs([(0, 3)]) }]
  expect recorded.resources[0].readers.keys() == [0, 1]
}

test "a write changes the listed folders above it" {
  recorded = trace_of("write cc obj/x/a.o\nlist ld obj")
  expect recorded.resources.map(
    resource => "{resource.kind} {resource.name} {resource.writers.keys()}"
  ) == ["folder obj [0]", "file obj/x/a.o [0]"]
}

test "a step that asks for the time counts once" {
  expect trace_of("clock ld\nclock cc\nclock ld").clock_users == [0, 1]
}

test "an event that isn't understood is refused, and not skipped" {
  event = each("open cc a", "read cc", "read cc a b", "clock", "clock cc now", "write cc #a#")
  expect trace_of("clock cc\n{event}") fails BadInput { line: 2, .. }
  expect trace_of("read as a") fails BadInput {
    line: 1,
    message: "step as isn't in the build file",
  }

  expect trace_of("\n") fails BadInput { line: none, message: "the trace has no events" }
}
