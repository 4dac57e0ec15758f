fn trace_of(text: Str, root: Str = "/b") -> Trace {
  plan = plans.parse("root {root}\nship app\nstep cc\nstep ld\nneeds cc")
  var reader = Reader.new()
  for line in text.lines() { reader.add_line(plan, line) }
  reader.finish()
}

test "a file keeps each step's first read and first write" {
  recorded = trace_of("read ld a.o\n# a comment\nwrite cc ./a.o\nread cc /b/a.o\nread ld a.o")
  readers = Map<StepId, Int>.of_pairs([(0, 4), (1, 1)])
  var written = Writers.new()
  written.add(:write, step: 0, line: 3)
  expect recorded.resources == [Resource { kind: :file, name: "a.o", readers, writers: written }]
  expect written.by_any == Map.of_pairs([(0, 3)])
  expect recorded.resources[0].readers.keys() == [0, 1]
}

test "a write changes the listed folders above it" {
  recorded = trace_of("write cc obj/x/a.o\nlist ld obj")
  expect recorded.resources.map(
    resource => "{resource.kind} {resource.name} {resource.writers.by_any.keys()}"
  ) == ["folder obj [0]", "file obj/x/a.o [0]"]
}

test "however far above it they are" {
  recorded = trace_of("write cc a/b/c/d/e\nlist ld {each(".", "a", "a/b", "a/b/c", "a/b/c/d")}")
  expect recorded.resources.map(resource => resource.writers.by_any.keys()) == [[0], [0]]
}

test "using an inert device is an event, but touches no resource" {
  action = each("read", "write", "mkdir", "remove")
  device = each("/dev/null", "/dev/zero")
  recorded = trace_of("{action} ld {device}")
  expect recorded.resources.is_empty()
  expect recorded.active_steps.keys() == [1]
  expect trace_of("{action} as {device}") fails BadInput { line: 1, .. }
}

test "a path that only looks like an inert device is a file" {
  name = each("/dev/null2", "/dev/null/x", "/dev/NULL", "/dev/full", "/dev", "dev/zero", "null")
  recorded = trace_of("{each("read", "write")} cc {name}")
  expect recorded.resources is [file] and file.name == name
}

test "the terminal's paths are inert and their neighbors aren't, wherever the root is" {
  root = each("/b", "/", "/dev", "/dev/pts", "/dev/pts/0", "/dev/tty")
  inert = ["tty", "stdout", "stderr", "pts/0", "pts/ptmx", "pts/0/x", "./pts//12", "pts/../tty"]
  for name in inert {
    expect trace_of("write cc /dev/{name}", root).resources.is_empty()
  }

  ordinary = ["stdin", "ttyS0", "tty/x", "pts", "pts/0/..", "pts0", "ptmx", "../b/dev/pts/0"]
  for name in ordinary {
    expect trace_of("write cc /dev/{name}", root).resources.size == 1
  }
}

test "a step that asks for the time counts once" {
  expect trace_of("clock ld\nclock cc\nclock ld").clock_users == [0, 1]
}

test "an event that isn't understood is refused, and not skipped" {
  event = each("open cc a", "read cc", "read cc a b", "clock", "clock cc now", "write cc #a#")
  expect trace_of("clock cc\n{event}") fails BadInput { line: 2, .. }
  expect trace_of(each("mkdir cc", "mkdir cc a b", "mkdir as a")) fails BadInput { line: 1, .. }
  expect trace_of(each("remove cc", "remove cc a b", "remove as a")) fails BadInput { line: 1, .. }
  expect trace_of("read as a") fails BadInput {
    line: 1,
    message: "step as isn't in the build file",
  }

  expect trace_of("\n") fails BadInput { line: none, message: "the trace has no events" }
}

// Paths in one tree. Their parts are also prefixes of each other, as text.
table Spot | path: Str {
  top      | ""
  a        | "a/"
  aa       | "aa/"
  a_a      | "a/a/"
  a_aa     | "a/aa/"
  a_a_a    | "a/a/a/"
}

test "a listed folder has each step's first write to it or below it" (
  writes: [(Bool, Spot); 5],
  listed: Spot,
) {
  tree = each("./", "/", "/tmp/")
  var events = "", expected = Map<StepId, Int>()
  for index, (is_link, spot) in writes {
    (name, step) = if is_link { ("ld", 1) } else { ("cc", 0) }
    events.add("write {name} {tree}{spot.path}\n")
    if spot.path.starts_with(listed.path) and not expected.has(step) { expected[step] = index + 1 }
  }

  recorded = trace_of("{events}list ld {tree}{listed.path}")
  expect recorded.resources.filter(resource => not resource.readers.is_empty()) is [folder]
    and folder.kind is :folder
    and folder.writers.by_any == expected
}
