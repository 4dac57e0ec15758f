import ./helpers { build_of, checked }

// Step b comes after a, and c is ordered with neither. `declarations` continue a's.
fn found(declarations: Str, events: Str) -> Text {
  build = build_of("ship app; step a; {declarations}; step b; needs a; step c", events)
  build.trace.resources
    .filter_map(resource => {
      :reported(input) = judge(build, resource) else return none
      readers = input.readers.map(id => build.plan.steps[id].name).join(" ")
      "{input.kind} {resource.name}: {readers}"
    })
    .join("; ")
}

test "a file from outside the build folder is reported unless it's pinned" {
  events = "read a /etc/hostname; read c ../etc/hostname"
  expect found(each("", "inputs /etc/hostname", "pin /et ."), events)
    == "host_file /etc/hostname: a c"
  expect found(each("pin /etc/hostname", "pin /etc"), events) == ""
}

test "a source file has to be declared by each step that reads it" {
  events = "read a src/x; read b src/x"
  expect found(each("inputs src/x", "inputs src", "inputs ."), events) == "undeclared src/x: b"
  expect found("pin /", events) == "undeclared src/x: a b"
  expect found("pin src", events) == ""
}

test "a file that the build makes isn't an input" {
  expect found("", "read b /tmp/x; write a /tmp/x") == ""
  expect found("", "write a /tmp/x; read a /tmp/x") == ""
  expect found("", "write c x; read a x") == ""
}

test "a cache that steps read and then update is still the machine's" {
  events = "read a /cache; write a /cache; read c /cache; write c /cache; read b /cache"
  expect found("", events) == "host_file /cache: a c"
}

test "a file that only a later step makes is a leftover, even if it's declared" {
  expect found("inputs x", "write b x; read a x") == "leftover x: a"
  expect found("inputs x", "read a x; read b x; write b x") == "undeclared x: b"
}

test "a listing is reported even if its folder is pinned" {
  expect found("pin src; inputs src", "list a src") == "listing src: a"
}

test "the report names each input, and each step that asks for the time" {
  text = checked("ship app; step a; step b", "clock b; list a /; read a x; read b x").text
  expect text.contains("clock request in [b]") and not text.contains("clock request in [a]")
  expect text.contains("listing of /") and text.contains("listed by [a]: the order")
  expect text.contains("undeclared input x") and text.contains("read by [a], [b]: it isn't")
}

// Whether a step declares a path as an input, an output, both or neither.
data Roles { is_input: Bool, is_output: Bool }

// Only the first four cover the file, each more closely than the last.
const declarable: List<Text> = [
  ".", "out", "out/lib", "out/lib/x.a", "out/lib/x", "/", "out/lib/x.a/y",
]

test "an old file that a step adds to is a leftover if its outputs name it most closely" (
  roles: [Roles; 7],
) {
  var declarations = "", input_depth = -1, output_depth = -1
  for depth, path in declarable {
    if roles[depth].is_input { declarations.add("; inputs {path}") }
    if roles[depth].is_output { declarations.add("; outputs {path}") }
    if depth < 4 and roles[depth].is_input { input_depth = depth }
    if depth < 4 and roles[depth].is_output { output_depth = depth }
  }

  file = "out/lib/x.a"
  if_only_read = if input_depth >= 0 { "" } else { "undeclared {file}: a" }
  if_added_to = if output_depth > input_depth { "leftover {file}: a" } else { if_only_read }
  expect found(declarations, "read a {file}; write a {file}") == if_added_to
  expect found(declarations, "read a {file}") == if_only_read
  expect found(declarations, "write a {file}; read a {file}; write a {file}") == ""
  expect found("{declarations}; pin out", "read a {file}; write a {file}") == ""
}

test "a step's own output is still a host file outside the root, and no input once it's built" {
  expect found("outputs /x", "read a /x; write a /x") == "host_file /x: a"
  expect found("needs c; outputs x", "write c x; read a x; write a x") == ""
}

test "a removal never makes an earlier read a leftover, but a write after it does" {
  step = each("a", "b")
  expect found("inputs .; outputs x", "read a x; remove {step} x") == ""
  expect found("outputs x", "read a x; remove {step} x") == "undeclared x: a"
  expect found("inputs .; outputs x", "read a x; remove {step} x; write {step} x")
    == "leftover x: a"
}

test "a file that's removed before it's appended to is no old output" {
  expect found("outputs x", "remove a x; read a x; write a x") == ""
  expect found("needs c; outputs x", "remove c x; read a x; write a x") == ""
}

test "a later step's append makes an earlier read a leftover only if it's to an old output" {
  later = "needs c; inputs .; outputs x"
  expect found(later, "read c x; read a x; write a x; read b x") == "leftover x: c a"
  expect found(later, "read c x; remove a x; read a x; write a x") == "undeclared x: c"
  expect found("{later}; inputs x", "read c x; read a x; write a x") == "undeclared x: c"
  expect found("{later}; pin x", "read c x; read a x; write a x") == ""
}
