fn log_of(bytes: [u8]) -> Log {
  var reader = Reader.new()
  for line in bytes.lines() { reader.add_line(line) }
  reader.finish(Root.of("/b") else panic("the root is absolute"))
}

// Puts a time into lines that have just a process id and a body.
fn timed(untimed: [Text]) -> Text {
  untimed.map(line => line.replace_first(" ", " 1.000000 ") + "\n").join("")
}

fn exit(pid: Int) -> Text { "{pid} +++ exited with 0 +++" }

// Returns the paths that a log reads or removes.
fn touched(untimed: List<Text>) -> List<Text> {
  log_of(timed(untimed)).filter_map(entry => {
    if entry.action is :touch(:read | :remove, name) { some(copy name) } else { none }
  })
}

test "a split call happens where it resumes, and one that never does gives nothing" {
  expect touched([
    "1 fork() = 2",
    `1 unlink("a" <unfinished ...>`,
    `2 unlink("b") = 0`,
    "1 <... unlink resumed>) = 0",
    `2 unlink("c" <unfinished ...>`,
    "2 +++ killed by SIGKILL +++",
    exit(1),
  ]) == ["b", "a"]
}

test "half of a split call is refused" {
  begun = `1 unlink("a" <unfinished ...>`
  expect touched(["1 <... unlink resumed>) = 0", exit(1)]) fails BadInput { line: 1, .. }
  next = each("1 <... rmdir resumed>) = 0", "1 getpid() = 1", "1 pause( <unfinished ...>")
  expect touched([begun, next, exit(1)]) fails BadInput { line: 2, .. }
}

test "a thread's execve resumes under its process's id, in the thread's own folder" {
  expect touched([
    "1 clone(flags=CLONE_FS|CLONE_THREAD) = 2",
    "2 unshare(CLONE_FS) = 0",
    `2 chdir("d") = 0`,
    `1 unlink("a") = 0`,
    "1 pause( <unfinished ...>",
    `2 execve("x", [], NULL <unfinished ...>`,
    "1 +++ superseded by execve in pid 2 +++",
    "1 <... execve resumed>) = 0",
    exit(1),
  ]) == ["a", "d/x"]
}

test "a child copies its parent's folder at its first line or the parent's result, if that's sooner" {
  (removal, resumption) = (`3 unlink("x") = 0`, "2 <... fork resumed>) = 3")
  (sooner, later) = each((removal, resumption), (resumption, removal))
  expect touched([
    "1 clone(flags=CLONE_FS) = 2",
    "2 fork( <unfinished ...>",
    `1 chdir("d") = 0`,
    sooner,
    `1 chdir("e") = 0`,
    later,
    exit(3),
    exit(2),
    exit(1),
  ]) == ["d/x"]
}

test "a process that nothing started is refused once its working folder matters" {
  expect touched(["1 getpid() = 1", `2 unlink("/b/a") = 0`, exit(2), exit(1)]) == ["a"]
  expect touched(["1 getpid() = 1", `2 unlink("a") = 0`, exit(2), exit(1)]) fails BadInput {
    line: 2,
    ..,
  }
}

test "only the first process has to exit with 0" {
  failure = each("+++ exited with 1 +++", "+++ killed by SIGKILL +++")
  expect touched(["1 fork() = 2", exit(2), "1 {failure}"]) fails BadInput { line: 3, .. }
  expect touched(["1 fork() = 2", "2 {failure}", exit(1)]).is_empty()

  // A later process may get the first one's id.
  expect touched(["1 fork() = 2", exit(1), "2 fork() = 1", "1 {failure}", exit(2)]).is_empty()
}

test "a child that has no lines means that the log is cut short, unless it's a thread" {
  expect touched(["1 fork() = 2", exit(1)]) fails BadInput { line: none, .. }
  expect touched(["1 clone(flags=CLONE_THREAD) = 2", exit(1)]).is_empty()
}

// Returns what one process's lines say about files.
fn actions_of(bodies: List<Text>) -> List<Action> {
  log_of(timed(bodies.map(body => "1 {body}") + [exit(1)])).map(entry => copy entry.action)
}

const shown_path: Text = "close(3</b/t>) = 0"

test "once a path has been shown, a call only loses what starts from a descriptor that has none" {
  call = each(
    `openat(FD, "NAME", O_RDWR) = 5`,
    `openat2(FD, "NAME", {flags=O_DIRECTORY}, 24) = 5`,
    `openat(FD, "NAME", O_RDONLY) = -1 ENOENT`,
    `openat(FD, "NAME", O_DIRECTORY) = -1 ENOENT`,
    `symlinkat("a", FD, "NAME") = 0`,
    `execveat(FD, "NAME", [], NULL, 0) = 0`,
    `linkat(FD, "NAME", 3</d>, "a", 0) = 0`,
    `linkat(3</d>, "a", FD, "NAME", 0) = 0`,
    `renameat(FD, "NAME", 3</d>, "a") = 0`,
    `renameat2(3</d>, "a", FD, "NAME", RENAME_EXCHANGE) = 0`,
    `unlinkat(FD, "NAME", 0) = 0`,
    `unlinkat(FD, "NAME", 0) = -1 ENOENT`,
    `mkdirat(FD, "NAME", 0777) = 0`,
    `mkdirat(FD, "NAME", 0777) = -1 EEXIST`,
  )
  whole = actions_of([shown_path, call.replace("FD", "4</b>").replace("NAME", "date")])
  expect not whole.is_empty()
  expect actions_of([shown_path, call.replace("FD", "4").replace("NAME", "/b/date")]) == whole
  expect actions_of([shown_path, call.replace("FD", "AT_FDCWD").replace("NAME", "date")]) == whole

  lost = call.replace("FD", "4").replace("NAME", "date")
  expect actions_of([shown_path, lost]).is_empty()
  expect actions_of([lost, shown_path]) fails BadInput { line: 1, .. }
}

test "an open that shows its result's path needs no other, and a creat falls back as an open does" {
  expect actions_of([shown_path, `openat(4, "a", O_WRONLY|O_TRUNC) = 5</x>`])
    == [:touch(:write, "/x")]
  expect actions_of([shown_path, `creat("a", 0666) = 5`]) == [:touch(:write, "a")]
  expect actions_of([shown_path, `open("a", O_RDWR) = 5<pipe:[7]>`]).is_empty()
}

test "a descriptor with no path may be listed or run, but not entered" {
  call = each("getdents64(4, 0x1, 9) = 0", `execveat(4, "", [], NULL, AT_EMPTY_PATH) = 0`)
  expect actions_of([shown_path, call]).is_empty()
  expect actions_of([shown_path, "fchdir(4) = 0"]) fails BadInput { line: 2, .. }
}

test "a missing path excuses no other fault" {
  call = each(`renameat(4, "a") = 0`, "unlinkat(4, 0x1, 0) = 0", "getdents64(x, 0x1, 9) = 0")
  expect actions_of([shown_path, call]) fails BadInput { line: 2, .. }
}

test "any earlier line may show the path, but not a string or the call's own line" {
  open: Text = `openat(AT_FDCWD</b>, "a", O_WRONLY|O_TRUNC) = 4`
  written: List<Action> = [:touch(:write, "a")]
  for sign in ["dup(3) = 5</b/t>", `faccessat(AT_FDCWD</b>, "t", R_OK) = -1 ENOENT`] {
    expect actions_of([sign, open]) == written
  }

  begun: Text = `openat(AT_FDCWD</b>, "a", O_WRONLY|O_TRUNC <unfinished ...>`
  expect actions_of([begun, "<... openat resumed>) = 4"]) == written
  expect actions_of([open]) fails BadInput { line: 1, .. }
  expect actions_of([`write(1, "\"3</b/t>", 8) = 8`, open]) fails BadInput { line: 2, .. }
}

// Which strings strace prints in hex, by default, with -x and with -xx.
type Hex = no_string | non_ascii | every_string

fn Hex.escaped(self, name: Str, is_descriptor: Bool) -> Text {
  is_hex = self is :every_string or (self is :non_ascii and not name.is_ascii())
  escapes = name.bytes.map(byte => match byte {
    _ if is_hex => "\\x{byte.hex(2)}"
    '"' | '\\' => "\\{Char(byte)}"
    ' '..='~' if not (is_descriptor and byte is '<' | '>') => "{Char(byte)}"
    else => "\\{Int(byte).to_radix(8, 3)}"
  })

  escapes.join("")
}

// Parts of a name, most of which look like strace's own syntax.
table Piece | text: Str {
  letter    | "a"
  accent    | "é"
  duration  | " <0.000019>"
  escape    | `\x2f`
  ending    | `") = 3, `
  dots      | " ..."
}

test "-x, -xx and -T change nothing that a log says" (pieces: List<Piece>) {
  (hex, duration) = (each(Hex.all), each("", " <0.000019>"))
  name = "/n" + pieces.map(piece => piece.text).join("")
  (string, path) = (hex.escaped(name, false), hex.escaped(name, true))
  pipe = hex.escaped("pipe:[7]", true)
  made: List<Text> = [
    "open(\"{string}\", O_RDONLY) = 3<{path}>",
    "open(\"{string}\", O_RDONLY) = 3<{path}>(deleted)",
    "open(\"{string}\", O_RDONLY) = 3<{pipe}>",
    "open(\"{string}\", O_RDONLY) = -1 ENOENT (No such file or directory)",
    "creat(\"{string}\", 0666) = 3",
    "getdents64(3<{path}>, 0x1, 9) = 0",
    "clone(flags=CLONE_THREAD) = 2",
  ]
  kinds: List<calls.Touch> = [:open_to_read, :open_to_read, :open_missing, :write, :list]
  expect actions_of(made.map(call => call + duration))
    == kinds.map(kind => Action.touch(kind, name))
}

// The rest runs generated processes on a pretend kernel, which logs them as strace would.
type Pid = Int where 1 <= it <= 3
type Move = fork(child: Pid, shares_folder: Bool, is_split: Bool) | descend | ascend | unlink | exit

data Process { folder: Size, awaited_child: Int? = none, needs_copy: Bool = false }

data Kernel {
  processes: Map<Int, Process> = Map.of_pairs([(1, Process { folder: 0 })]),
  folders: List<Text> = [""],
  log: List<Text> = ["1 getpid() = 1"],
  removed: List<Text> = [],
}

// A split call happens where it resumes, unless a line of its child shows that it already has.
fn Kernel.finish_fork(edit self, child: Int) {
  edit process = @processes.get(child) else return
  if not process.needs_copy { return }
  @folders.push(@folders[process.folder])
  process = Process { folder: @folders.size - 1 }
}

fn Kernel.run(edit self, pid: Int, move: Move) {
  @finish_fork(pid)
  at = @processes.get(pid)?.folder else return
  if @processes[pid].awaited_child.take() is some(child) {
    @log.push("{pid} <... clone resumed>) = {child}")
    @finish_fork(child)
  }

  match move {
    :fork(child, shares_folder, is_split) => {
      if @processes.any((other, process) => other == child or process.awaited_child == child) {
        @log.push("{pid} fork() = -1 EAGAIN (Resource temporarily unavailable)")
        return
      }

      @processes[child] = Process { folder: at, needs_copy: not shares_folder }
      call = "{pid} clone(flags={if shares_folder { "CLONE_FS" } else { "SIGCHLD" }}"
      @log.push(if is_split { "{call} <unfinished ...>" } else { "{call}) = {child}" })
      if is_split { @processes[pid].awaited_child = child } else { @finish_fork(child) }
    }
    :descend => {
      @folders[at].add("{pid}/")
      @log.push("{pid} chdir(\"{pid}\") = 0")
    }
    :ascend => if @folders[at].is_empty() {
      @log.push("{pid} chdir(\"..\") = -1 EACCES (Permission denied)")
    } else {
      @folders[at].truncate(@folders[at].size - 2)
      @log.push("{pid} chdir(\"..\") = 0")
    }
    :unlink => {
      @removed.push("{@folders[at]}x")
      @log.push("{pid} unlink(\"x\") = 0")
    }
    :exit => {
      @processes.swap_remove(pid)
      @log.push(exit(pid))
    }
  }
}

fn Kernel.after(moves: [(Pid, Move)]) -> Kernel {
  var kernel = Kernel {}
  for (pid, move) in moves { kernel.run(pid, move) }
  for pid in 1..=3 {
    kernel.run(pid, :unlink)
    kernel.run(pid, :exit)
  }

  kernel
}

test "relative paths start where the kernel has them start" (moves: [(Pid, Move); 30]) {
  kernel = Kernel.after(moves)
  expect touched(kernel.log) == kernel.removed
}

test "a log that's cut at any byte before its last line break is refused" (
  moves: [(Pid, Move); 8],
) {
  whole = timed(Kernel.after(moves).log)
  for size in 0..whole.size - 1 { expect log_of(whole.bytes[..size]) fails BadInput { .. } }
}
