import ./helpers { Outcome, checked }

test "a step accepts only its own clock requests" {
  events = "clock a; clock a; write a app; clock b"
  text = """
    Found 1 possible cause of variation. 0 can reach a shipped file.
    Left out 1 accepted cause.

    1. clock request in [b]: reaches no shipped file
    """
  expect checked("ship app; step a; outputs app; accept-clock; step b; needs a", events)
    == Outcome { passes: true, text }
}

test "another step's clock request is followed through a step that accepts its own" {
  steps = "ship app; step a; step b; needs a"
  events = "clock a; write a x; read b x; write b app"
  expect checked("{steps}; accept-clock", events) == checked(steps, events)
}

test "the count of accepted causes has commas" {
  var steps = "ship app; step a; outputs app", events = "write a app"
  for n in 0..1200 {
    steps.add("; step s{n}; accept-clock")
    events.add("; clock s{n}")
  }

  expect checked(steps, events).text
    == "Found 0 possible causes of variation.\nLeft out 1,200 accepted causes."
}

test "a race stays as it is, though all its steps accept the path" {
  steps = "ship app; step a; accept .; step b; accept {each("d", ".")}; outputs app"
  events = each("write a d/x; read b d/x", "write a d/x; write b d/x", "mkdir a d; write b d/x")
    + "; write b app"
  outcome = checked(steps, events)
  expect outcome == checked("ship app; step a; step b; outputs app", events)
  expect not outcome.passes and outcome.text.contains("1. race on d/")
}

test "an accepted listing still races with an unordered write below it" {
  text = """
    Found 1 possible cause of variation. 1 can reach a shipped file.
    Left out 1 accepted cause.

    1. race on d/: reaches 1 of 1 shipped file
       [b] lists it, unordered with writes below it by [a]
       chain: d/ -> [b] -> app
    """
  expect checked(
    "ship app; step a; step b; accept d; outputs app",
    "list b d; write b app; write a d/x",
  ) == Outcome { passes: false, text }
}

test "an old output that another step reads undeclared is left out and counted as one cause" {
  steps = "ship app; step a; outputs x; accept x; step b; outputs app"
  events = "read b x; write b app; read a x; write a x"
  text = checked(steps, events).text
  expect text.contains("leftover file x") and text.contains("read by [b]:")
  expect not text.contains("Left out") and not text.contains("undeclared input")
  expect checked("{steps}; accept x", events).text.contains("Left out 1 ")
}

test "a step that accepts a cause doesn't decide what it's called" {
  steps = "ship app; step a; accept x; step b; outputs x; step c"
  text = checked(steps, "read a x; read b x; write b x; read c x").text
  expect text.starts_with("Found 2 ") and text.contains("2. leftover file x")
  expect text.contains("read by [b], [c]:")
}

test "accepting what's no cause changes nothing" {
  steps = "ship app; pin /usr; step a; inputs src; outputs app"
  events = "read a /usr/cc; read a src/x; read a /dev/null; write a app; read a app; read a /etc/x"
  line = each("accept", "accept . /usr /dev", "accept /et /etc/x/y", "accept-clock")
  expect checked("{steps}; {line}", events) == checked(steps, events)
}
