import ./helpers { checked }

fn headings(declarations: Str, events: Str) -> List<Text> {
  text = checked(declarations, events).text
  text.lines().filter(line => line.contains(": reaches ")).map(line => copy line)
}

test "causes are ranked by the shipped files that they reach" {
  events =
    "clock a; write a log; clock b; write b out/1; read c /etc/x; write c out/2; write c out/3"
  expect headings("ship out; step a; step b; step c", events) == [
    "1. host file /etc/x: reaches 2 of 3 shipped files",
    "2. clock request in [b]: reaches 1 of 3 shipped files",
    "3. clock request in [a]: reaches no shipped file",
  ]
}

test "in a tie, races come first, then clock requests, and then inputs by name" {
  events = "read a z; list a y; clock a; read a zz; write b zz; write a app"
  expect headings("ship app; step a; step b", events).map(line => copy line.cut(':').0)
    == ["1. race on zz", "2. clock request in [a]", "3. listing of y/", "4. undeclared input z"]
}

test "a file and a listing of one name tie in the same order, whichever is traced first" {
  events = each("list a x; read b x", "read b x; list a x")
  expect headings("ship app; step a; step b", events).map(line => copy line.cut(':').0)
    == ["1. undeclared input x", "2. listing of x/"]
}

test "racing writes vary the file, but a racing read only varies the reader" {
  steps = "ship app; step a; step b"
  expect headings(steps, "write a app; write b app")
    == ["1. race on app: reaches 1 of 1 shipped file"]
  expect headings(steps, "write a app; read b app") == ["1. race on app: reaches no shipped file"]
}

test "racing writes reach a step that waits for both, but not one that both wait for" {
  events = "write a x; write b x; read c x; write c app"
  expect headings("ship app; pin x; step a; step b; step c; needs a b", events)
    == ["1. race on x: reaches 1 of 1 shipped file"]
  expect headings("ship app; pin x; step a; needs c; step b; needs c; step c", events)
    == ["1. race on x: reaches no shipped file"]
}

test "an input that's shipped as it is reaches itself" {
  steps = "ship out; step a; step b; needs a"
  expect headings(steps, "read a out/x")
    == ["1. undeclared input out/x: reaches 1 of 1 shipped file"]
  expect headings(steps, "read a out/x; write b out/x")
    == ["1. leftover file out/x: reaches no shipped file"]
}

test "the shipped files are the traced files under any `ship` path, even pinned or outside ones" {
  steps = "ship out; ship /opt/app; pin out/license; step a"
  events = "read a out/license; list a out; write a out/x/app; write a /opt/app; write a output"
  expect headings(steps, events) == ["1. listing of out/: reaches 2 of 3 shipped files"]
}

test "a mkdir doesn't make its path a shipped file, though a read or a write still does" {
  steps = "ship out; step a; step b; needs a"
  events = "clock a; mkdir a out; write b out/x"
  expect headings(steps, events) == ["1. clock request in [a]: reaches no shipped file"]
  expect headings(steps, "{events}; {each("read", "write")} a out")[0]
    == "1. clock request in [a]: reaches 1 of 2 shipped files"
}

test "only a race, or an input that reaches a shipped file, fails the check" {
  steps = "ship app; step a; step b"
  expect checked(steps, "write a app; clock b").passes
  expect not checked(steps, "write a app; clock a").passes
  expect not checked(steps, "write a app; write a log; write b log").passes
  expect not checked("ship out; step a", "clock a; write a out/1; write a out/2").passes
}

test "a shared log doesn't carry a cause back to a step that has already finished" {
  steps = "ship out; pin log; step link; step check; needs link; step install; needs link; step lint; step doc"
  events = """
    read link log; write link log; write link app
    read lint log; write lint log
    clock check; read check log; write check log
    read install app; write install out/a; write install out/b
    read doc /etc/hostname; write doc out/doc
    """
  expect headings(steps, events) == [
    "1. race on log: reaches 2 of 3 shipped files",
    "2. host file /etc/hostname: reaches 1 of 3 shipped files",
    "3. clock request in [check]: reaches no shipped file",
  ]
}
