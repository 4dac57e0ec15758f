import ./helpers { build_of, checked }

// Step b comes after a, and c is ordered with neither. `declarations` continue a's.
fn found(declarations: Str, events: Str) -> Text {
  build = build_of("ship app; step a; {declarations}; step b; needs a; step c", events)
  build.trace.resources
    .flat_map(resource => find(build, resource).map(input => {
      readers = input.readers.map(id => build.plan.steps[id].name).join(" ")
      "{input.source} {resource.name}: {readers}"
    }))
    .join("; ")
}

test "a file from outside the build folder is reported unless it's pinned" {
  events = "read a /etc/hostname; read c ../etc/hostname"
  expect found(each("", "inputs /etc/hostname", "pin /et ."), events)
    == "host_file /etc/hostname: a c"
  expect found(each("pin /etc/hostname", "pin /etc"), events) == ""
}

test "a source file has to be declared by each step that reads it" {
  events = "read a src/x; read b src/x"
  expect found(each("inputs src/x", "inputs src", "inputs ."), events) == "undeclared src/x: b"
  expect found("pin /", events) == "undeclared src/x: a b"
  expect found("pin src", events) == ""
}

test "a file that the build makes isn't an input" {
  expect found("", "read b /tmp/x; write a /tmp/x") == ""
  expect found("", "write a /tmp/x; read a /tmp/x") == ""
  expect found("", "write c x; read a x") == ""
}

test "a cache that steps read and then update is still the machine's" {
  events = "read a /cache; write a /cache; read c /cache; write c /cache; read b /cache"
  expect found("", events) == "host_file /cache: a c"
}

test "a file that only a later step makes is a leftover, even if it's declared" {
  expect found("inputs x", "write b x; read a x") == "leftover x: a"
  expect found("inputs x", "read a x; read b x; write b x") == "undeclared x: b"
}

test "a listing is reported even if its folder is pinned" {
  expect found("pin src; inputs src", "list a src") == "listing src: a"
}

test "the report names each input, and each step that asks for the time" {
  text = checked("ship app; step a; step b", "clock b; list a /; read a x; read b x").text
  expect text.contains("clock request in [b]") and not text.contains("clock request in [a]")
  expect text.contains("listing of /") and text.contains("listed by [a]: the order")
  expect text.contains("undeclared input x") and text.contains("read by [a], [b]: it isn't")
}
