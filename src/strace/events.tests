// The steps are declared in this order, though b waits for c.
type Job = a | b | c

// A call's step, the second at which it's made, and its text.
type Timed = (Job, Int, Text)

fn trace_of(timed: [Timed]) -> Text {
  plan = plans.parse("root /b\nship out\nstep a\nstep b\nneeds c\nstep c")
  var by_step = Map<StepId, Log>()
  for job in Job.all {
    var reader = logs.Reader.new()
    for (caller, second, call) in timed {
      if caller == job { reader.add_line("7 {second}.000000 {call}") }
    }

    reader.add_line("7 999.000000 +++ exited with 0 +++")
    by_step[plan.ids[job.name]] = reader.finish(plan.root)
  }

  var printed = List<Text>()
  write_trace(plan, by_step, line => printed.push(line))
  printed.join("; ")
}

// The calls are made one after another.
fn events_of(made: [(Job, Text)]) -> Text {
  trace_of(List.filled_by(made.size, at => (made[at].0, at, copy made[at].1)))
}

// These span a change in the number of digits.
type Second = Int where 8 <= it <= 11

test "the merge always takes the earliest next line, of the step that's declared first" (
  times: List<(Job, Second)>,
) {
  timed =
    List<Timed>.filled_by(times.size, at => (times[at].0, times[at].1, "unlink(\"{at}\") = 0"))
  var left = List.filled_by(times.size, at => at), expected = List<Text>()
  loop {
    heads = Job.all.filter_map(job => left.find_where(at => times[at].0 == job))
    next = left.remove(heads.min_by(head => times[left[head]].1) else break)
    expected.push("remove {times[next].0} {next}")
  }

  expect trace_of(timed) == expected.join("; ")
}

test "opening what any log shows to be a folder is no read" {
  open: (Job, Text) = (:a, `open("d", O_RDONLY) = 3</b/d>`)
  sign = each(
    `mkdir("d", 0777) = 0`,
    `chdir("d") = 0`,
    "fchdir(3</b/d>) = 0",
    "getdents64(3</b/d>, 0x1, 9) = 0",
    `open("d", O_RDONLY|O_DIRECTORY) = 3</b/d>`,
  )
  expect not events_of([open, (:b, sign)]).contains("read")
  expect events_of([open, (:b, `open("d", O_PATH|O_DIRECTORY) = -1 ENOTDIR`)]) == "read a d"
  expect events_of([(:a, `open(".", O_RDONLY) = 3</b>`)]) == ""
}

const creation: Text = `creat("x", 0666) = 3</b/x>`

test "an open of a missing file is a read if an unordered step writes it" {
  (opener, writer) = (each(Job.all), each(Job.all))
  is_unordered = (opener is :a) != (writer is :a)
  expect events_of([(opener, `open("x", O_RDWR) = -1 ENOENT`), (writer, creation)])
    == if is_unordered { "read {opener} x; write {writer} x" } else { "write {writer} x" }
}

test "an open of a missing file is a read if an unordered step removes it or renames it away" {
  (opener, remover) = (each(Job.all), each(Job.all))
  removal = each(`unlink("x")`, `unlinkat(3</b>, "x", 0)`, `rename("x", "y")`)
  outcome = each("0", "-1 ENOENT", "-1 EACCES")
  attempt: (Job, Text) = (remover, "{removal} = {outcome}")
  is_read = (opener is :a) != (remover is :a) and outcome == "0"
  expect events_of([attempt, (opener, `open("x", O_RDONLY) = -1 ENOENT`)])
    == events_of([attempt]) + if is_read { "; read {opener} x" } else { "" }
}

test "a failed removal makes no open a read, even where it counts as a removal" {
  expect events_of([
    (:a, `unlink("x") = -1 ENOENT`),
    (:b, `open("x", O_RDONLY) = -1 ENOENT`),
    (:b, creation),
  ]) == "remove a x; write b x"
}

test "an open of a folder that an unordered step has taken away is no read" {
  open: (Job, Text) = (:a, `open("d", O_RDONLY) = -1 ENOENT`)
  removal = each(`rmdir("d") = 0`, `unlinkat(3</b>, "d", AT_REMOVEDIR) = 0`)
  expect events_of([(:b, removal), open]) == "remove b d"
  expect events_of([(:c, `mkdir("d", 0777) = 0`), (:b, `rename("d", "e") = 0`), open])
    == "mkdir c d; mkdir b e; remove b d"
}

test "a removal of a missing file counts if any step writes it" {
  removal = each(`unlink("x")`, `rmdir("x")`, `unlinkat(3</b>, "x", 0)`) + " = -1 ENOENT"
  writer = each(Job.all)
  expect events_of([(:b, removal), (writer, creation)]) == "remove b x; write {writer} x"
  expect events_of([(:b, removal), (writer, `mkdir("x", 0777) = 0`)]) == "mkdir {writer} x"
  expect events_of([(writer, `unlink("x") = 0`), (:b, removal)]) == "remove {writer} x"
}

test "a mkdir of a folder that's there counts if any step makes it" {
  failed: Text = `mkdirat(AT_FDCWD</b>, "d/", 0777) = -1 EEXIST`
  expect events_of([(:a, failed), (:b, `mkdir("d", 0777) = 0`)]) == "mkdir a d; mkdir b d"
  expect events_of([(:a, failed), (:b, failed), (:b, `chdir("d") = 0`)]) == ""
}

table Attempt    | call: Str {
  make           | `mkdir("x", 0777) = 0`
  make_again     | `mkdir("x", 0777) = -1 EEXIST`
  make_below     | `mkdir("x/y", 0777) = 0`
  make_other     | `mkdir("y", 0777) = 0`
  link           | `symlink("y", "x") = 0`
  unlink         | `unlink("x") = 0`
  unlink_missing | `unlink("x") = -1 ENOENT`
  rmdir          | `rmdir("x") = 0`
  move_in        | `rename("y", "x") = 0`
  move_out       | `rename("x", "y") = 0`
  read           | `open("x", O_RDONLY) = 3</b/x>`
  read_missing   | `open("x", O_RDONLY) = -1 ENOENT`
}

test "a missing folder is listed if an unordered step changes its path, and nothing else differs" (
  attempts: [(Job, Attempt); 3],
  opener: Job,
) {
  others = attempts.map(((job, attempt)) => (job, copy attempt.call))
  without = events_of(others)
  is_raced = without.split_text("; ").any(line => {
    line.words().list() is ["mkdir" | "write" | "remove", job, "x"]
      and (job == "a") != (opener is :a)
  })

  open: List<(Job, Text)> = [(opener, `open("x/", O_RDONLY|O_DIRECTORY) = -1 ENOENT`)]
  expect events_of(open + others) == if is_raced { "list {opener} x; {without}" } else { without }
  expect events_of(others + open) == if is_raced { "{without}; list {opener} x" } else { without }
}

test "no other failed call counts" {
  failed = each(
    `open("x", O_RDONLY) = -1 EACCES`,
    `open("x", O_WRONLY|O_CREAT|O_EXCL, 0666) = -1 EEXIST`,
    `open("x", O_RDONLY|O_PATH) = -1 ENOENT`,
    `open("x", O_RDONLY|O_PATH|O_DIRECTORY) = -1 ENOENT`,
    `open("x", O_RDWR|O_TMPFILE, 0600) = -1 ENOENT`,
    `open("x", O_RDWR|O_DIRECTORY|O_TMPFILE, 0600) = -1 ENOENT`,
    `open("x", O_RDONLY|O_DIRECTORY) = -1 ENOTDIR`,
    `openat(3</b/x>, "", O_RDONLY|O_DIRECTORY) = -1 ENOENT`,
    `unlinkat(3</b/x>, "", 0) = -1 ENOENT`,
    `rmdir("x") = -1 ENOTDIR`,
    `execve("x", [], NULL) = -1 ENOENT`,
    `rename("x", "y") = -1 ENOENT`,
  )
  expect events_of([(:a, failed), (:b, creation)]) == "write b x"
}

fn by_one_step(made: List<Text>) -> Text { events_of(made.map(call => (Job.a, copy call))) }

test "a folder that the logs didn't make is renamed as a file is" {
  expect by_one_step([`symlink("x", "d/x") = 0`, `rename("d", "e") = 0`])
    == "write a d/x; read a d; write a e; remove a d"

  // A new folder of that name doesn't hold the old one's files.
  expect by_one_step([
    `symlink("x", "d/x") = 0`,
    `rename("d", "e") = 0`,
    `mkdir("d", 0777) = 0`,
    `rename("d", "f") = 0`,
  ]).ends_with("mkdir a d; mkdir a f; remove a d")
}

test "what a rename makes counts for other calls" {
  expect events_of([
    (:a, `open("e/x", O_RDONLY) = -1 ENOENT`),
    (:b, `mkdir("d", 0777) = 0`),
    (:b, `symlink("x", "d/x") = 0`),
    (:b, `rename("d/", "e/") = 0`),
    (:a, `open("e", O_RDONLY) = 3</b/e>`),
    (:a, `mkdir("e", 0777) = -1 EEXIST`),
  ])
      .split_text("; ")
      .filter(line => line.contains(" a "))
    == ["read a e/x", "mkdir a e"]
}

test "a rename that leaves its old name in place removes nothing" {
  expect by_one_step([`rename("x", "./x") = 0`]) == ""
  expect by_one_step([`renameat2(3</b>, "x", 3</b>, "y", RENAME_EXCHANGE) = 0`])
    == "read a x; read a y; write a y; write a x"
}

// The rest makes generated calls on a pretend disk, and logs those that work. The names are also
// prefixes of each other, as text.
table Spot | path: Str | parent: Str {
  d        | "d"       | "."
  dd       | "dd"      | "."
  d_d      | "d/d"     | "d"
  d_e      | "d/e"     | "d"
  dd_d     | "dd/d"    | "dd"
  d_d_d    | "d/d/d"   | "d/d"
}

type Deed = make(Spot) | create(Spot) | delete(Spot) | move(Spot, Spot, is_exchange: Bool)

// Each path, and whether it's a folder.
type Files = Map<Text, Bool>

fn holds(folder: Str, path: Str) -> Bool { "{path}/".starts_with("{folder}/") }

fn is_filled(files: Files, folder: Str) -> Bool {
  files.any((path, _) => path.starts_with("{folder}/"))
}

fn swapped(path: Str, first: Str, second: Str) -> Text {
  if holds(first, path) { return second + path[first.size..] }
  if holds(second, path) { first + path[second.size..] } else { path }
}

// Returns the call, or none if it would fail.
fn Deed.run(self, edit files: Files) -> Text? {
  match self {
    :make(spot) | :create(spot) => {
      if files.has(spot.path) or files.get(spot.parent) != true { return none }
      files[spot.path] = self is :make(_)
      if self is :make(_) {
        "mkdir(\"{spot.path}\", 0777)"
      } else {
        "symlink(\"x\", \"{spot.path}\")"
      }
    }
    :delete(spot) => {
      if is_filled(files, spot.path) { return none }
      is_folder = try files.swap_remove(spot.path)
      "{if is_folder { "rmdir" } else { "unlink" }}(\"{spot.path}\")"
    }
    :move(from, to, is_exchange) => {
      if not files.has(from.path) or files.get(to.parent) != true { return none }
      if holds(from.path, to.path) != holds(to.path, from.path) { return none }
      if is_exchange and not files.has(to.path) { return none }
      if not is_exchange and from != to and files.has(to.path) {
        if files[to.path] != files[from.path] or is_filled(files, to.path) { return none }
        files.swap_remove(to.path)
      }

      files =
        Map.of_pairs(files.map((path, is_folder) => (swapped(path, from.path, to.path), is_folder)))
      flags = if is_exchange { "RENAME_EXCHANGE" } else { "0" }
      "renameat2(AT_FDCWD, \"{from.path}\", AT_FDCWD, \"{to.path}\", {flags})"
    }
  }
}

test "replaying the events leaves just what the calls left" (deeds: [Deed; 30]) {
  var files = Files.of_pairs([(".", true)]), made = List<Text>()
  var replayed = copy files
  for deed in [Deed.make(:d), Deed.make(:d_d)][..] + deeds[..] {
    if deed.run(edit files) is some(call) { made.push("{call} = 0") }
  }

  for line in by_one_step(made).split_text("; ") {
    [keyword, _, path] = line.words().list() else panic("each event here has a path")
    match keyword {
      "read" => expect replayed.get(path) == false
      "remove" => expect not is_filled(replayed, path) and replayed.swap_remove(path) is not none
      else => replayed[path] = keyword == "mkdir"
    }
  }

  expect replayed == files
}
