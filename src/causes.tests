import ./helpers { Outcome, checked }

test "a step accepts only its own clock requests" {
  events = "clock a; clock a; write a app; clock b"
  text = """
    Found 1 possible cause of variation. 0 can reach a shipped file.
    Left out 1 accepted cause.

    1. clock request in [b]: reaches no shipped file
    """
  expect checked("ship app; step a; outputs app; accept-clock; step b; needs a", events)
    == Outcome { passes: true, text }
}

test "another step's clock request is followed through a step that accepts its own" {
  steps = "ship app; step a; step b; needs a"
  events = "clock a; write a x; read b x; write b app"
  expect checked("{steps}; accept-clock", events) == checked(steps, events)
}

test "the count of accepted causes has commas" {
  var steps = "ship app; step a; outputs app", events = "write a app"
  for n in 0..1200 {
    steps.add("; step s{n}; accept-clock")
    events.add("; clock s{n}")
  }

  expect checked(steps, events).text
    == "Found 0 possible causes of variation.\nLeft out 1,200 accepted causes."
}
