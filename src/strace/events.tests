// The steps are declared in this order, though b waits for c.
type Job = a | b | c

// A call's step, the second at which it's made, and its text.
type Timed = (Job, Int, Text)

fn trace_of(timed: [Timed]) -> Text {
  plan = plans.parse("root /b\nship out\nstep a\nstep b\nneeds c\nstep c")
  var by_step = Map<StepId, Log>()
  for job in Job.all {
    var reader = logs.Reader.new()
    for (caller, second, call) in timed {
      if caller == job { reader.add_line("7 {second}.000000 {call}") }
    }

    reader.add_line("7 999.000000 +++ exited with 0 +++")
    by_step[plan.ids[job.name]] = reader.finish(plan.root)
  }

  var printed = List<Text>()
  write_trace(plan, by_step, line => printed.push(line))
  printed.join("; ")
}

// The calls are made one after another.
fn events_of(made: [(Job, Text)]) -> Text {
  trace_of(List.filled_by(made.size, at => (made[at].0, at, copy made[at].1)))
}

// These span a change in the number of digits.
type Second = Int where 8 <= it <= 11

test "the merge always takes the earliest next line, of the step that's declared first" (
  times: List<(Job, Second)>,
) {
  timed =
    List<Timed>.filled_by(times.size, at => (times[at].0, times[at].1, "unlink(\"{at}\") = 0"))
  var left = List.filled_by(times.size, at => at), expected = List<Text>()
  loop {
    heads = Job.all.filter_map(job => left.find_where(at => times[at].0 == job))
    next = left.remove(heads.min_by(head => times[left[head]].1) else break)
    expected.push("remove {times[next].0} {next}")
  }

  expect trace_of(timed) == expected.join("; ")
}

test "opening what any log shows to be a folder is no read" {
  open: (Job, Text) = (:a, `open("d", O_RDONLY) = 3</b/d>`)
  sign = each(
    `mkdir("d", 0777) = 0`,
    `chdir("d") = 0`,
    "fchdir(3</b/d>) = 0",
    "getdents64(3</b/d>, 0x1, 9) = 0",
    `open("d", O_RDONLY|O_DIRECTORY) = 3</b/d>`,
  )
  expect not events_of([open, (:b, sign)]).contains("read")
  expect events_of([open, (:b, `open("d", O_PATH|O_DIRECTORY) = -1 ENOTDIR`)]) == "read a d"
  expect events_of([(:a, `open(".", O_RDONLY) = 3</b>`)]) == ""
}

const creation: Text = `creat("x", 0666) = 3</b/x>`

test "an open of a missing file is a read if an unordered step writes it" {
  (opener, writer) = (each(Job.all), each(Job.all))
  is_unordered = (opener is :a) != (writer is :a)
  expect events_of([(opener, `open("x", O_RDWR) = -1 ENOENT`), (writer, creation)])
    == if is_unordered { "read {opener} x; write {writer} x" } else { "write {writer} x" }
}

test "a removal of a missing file counts if any step writes it" {
  removal = each(`unlink("x")`, `rmdir("x")`, `unlinkat(3</b>, "x", 0)`) + " = -1 ENOENT"
  writer = each(Job.all)
  expect events_of([(:b, removal), (writer, creation)]) == "remove b x; write {writer} x"
  expect events_of([(:b, removal), (writer, `mkdir("x", 0777) = 0`)]) == "mkdir {writer} x"
  expect events_of([(writer, `unlink("x") = 0`), (:b, removal)]) == "remove {writer} x"
}

test "a mkdir of a folder that's there counts if any step makes it" {
  failed: Text = `mkdirat(AT_FDCWD</b>, "d/", 0777) = -1 EEXIST`
  expect events_of([(:a, failed), (:b, `mkdir("d", 0777) = 0`)]) == "mkdir a d; mkdir b d"
  expect events_of([(:a, failed), (:b, failed), (:b, `chdir("d") = 0`)]) == ""
}

test "no other failed call counts" {
  failed = each(
    `open("x", O_RDONLY) = -1 EACCES`,
    `open("x", O_WRONLY|O_CREAT|O_EXCL, 0666) = -1 EEXIST`,
    `open("x", O_RDONLY|O_PATH) = -1 ENOENT`,
    `open("x", O_RDONLY|O_DIRECTORY) = -1 ENOENT`,
    `unlinkat(3</b/x>, "", 0) = -1 ENOENT`,
    `rmdir("x") = -1 ENOTDIR`,
    `execve("x", [], NULL) = -1 ENOENT`,
    `rename("x", "y") = -1 ENOENT`,
  )
  expect events_of([(:a, failed), (:b, creation)]) == "write b x"
}
