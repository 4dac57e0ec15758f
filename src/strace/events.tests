// The steps are declared in this order, though b waits for c.
type Job = a | b | c

// A call's step, the second at which it's made, and its text.
type Timed = (Job, Int, Text)

fn trace_of(timed: [Timed]) -> Text {
  plan = plans.parse("root /b\nship out\nstep a\nstep b\nneeds c\nstep c")
  var by_step = Map<StepId, Log>()
  for job in Job.all {
    var reader = logs.Reader.new()
    for (caller, second, call) in timed {
      if caller == job { reader.add_line("7 {second}.000000 {call}") }
    }

    reader.add_line("7 999.000000 +++ exited with 0 +++")
    by_step[plan.ids[job.name]] = reader.finish(plan.root)
  }

  var printed = List<Text>()
  write_trace(plan, by_step, line => printed.push(line))
  printed.join("; ")
}

// The calls are made one after another.
fn events_of(made: [(Job, Text)]) -> Text {
  trace_of(List.filled_by(made.size, at => (made[at].0, at, copy made[at].1)))
}

// These span a change in the number of digits.
type Second = Int where 8 <= it <= 11

test "the merge always takes the earliest next line, of the step that's declared first" (
  times: List<(Job, Second)>,
) {
  timed =
    List<Timed>.filled_by(times.size, at => (times[at].0, times[at].1, "unlink(\"{at}\") = 0"))
  var left = List.filled_by(times.size, at => at), expected = List<Text>()
  loop {
    heads = Job.all.filter_map(job => left.find_where(at => times[at].0 == job))
    next = left.remove(heads.min_by(head => times[left[head]].1) else break)
    expected.push("remove {times[next].0} {next}")
  }

  expect trace_of(timed) == expected.join("; ")
}

test "opening what any log shows to be a folder is no read" {
  open: (Job, Text) = (:a, `open("d", O_RDONLY) = 3</b/d>`)
  sign = each(
    `mkdir("d", 0777) = 0`,
    `chdir("d") = 0`,
    "fchdir(3</b/d>) = 0",
    "getdents64(3</b/d>, 0x1, 9) = 0",
    `open("d", O_RDONLY|O_DIRECTORY) = 3</b/d>`,
  )
  expect not events_of([open, (:b, sign)]).contains("read")
  expect events_of([open, (:b, `open("d", O_PATH|O_DIRECTORY) = -1 ENOTDIR`)]) == "read a d"
  expect events_of([(:a, `open(".", O_RDONLY) = 3</b>`)]) == ""
}
