// What each system call does to files and to its process.
import ./lines { Call, Descriptor, Fault }

pub type Touch =
  | read
  | write
  | remove
  | remove_folder
  | mkdir
  | list
  | open_to_read  // It's only a read if the path isn't a folder, which another log may show.
  | use_as_folder
  // These calls failed, but might have worked had the steps run in another order.
  | open_missing
  | list_missing
  | remove_missing
  | mkdir_existing

// A relative path starts at the process's working folder.
pub type Action = touch(Touch, Text) | clock | rename(from: Text, to: Text) | exchange(Text, Text)

pub data Child { pid: Int, shares_folder: Bool, is_thread: Bool }

pub type Effect =
  | act(Action)
  | enter(Text)
  | start(Child)
  | unshare_folder
  | replace_by(thread: Int)
  | end

type Family =
  | open
  | creat
  | symlink
  | execve
  | link
  | rename
  | unlink
  | mkdir
  | getdents
  | time
  | clock_gettime
  | chdir
  | fchdir
  | clone
  | unshare

table family_of(name: Str) -> Family? {
  "open" or "openat" or "openat2"          => :open
  "creat"                                  => :creat
  "symlink" or "symlinkat"                 => :symlink
  "execve" or "execveat"                   => :execve
  "link" or "linkat"                       => :link
  "rename" or "renameat" or "renameat2"    => :rename
  "unlink" or "unlinkat" or "rmdir"        => :unlink
  "mkdir" or "mkdirat"                     => :mkdir
  "getdents" or "getdents64"               => :getdents
  "time" or "gettimeofday"                 => :time
  "clock_gettime" or "clock_gettime64"     => :clock_gettime
  "chdir"                                  => :chdir
  "fchdir"                                 => :fchdir
  "fork" or "vfork" or "clone" or "clone3" => :clone
  "unshare"                                => :unshare
  else                                     => none
}

pub fn effects_of(call: Call, has_shown_path: Bool) -> List<Effect> {
  family = family_of(call.name) else return []
  effects = match call.outcome {
    :returned(answer) => of_success(family, call, answer)
    :failed(error) => of_failure(family, call, error)
    :interrupted => return []
  }

  effects else without_path(family, call, has_shown_path)
}

// Settles a call that needs the path of a descriptor that has none. strace shows no path that's
// over 4,096 bytes, so once a log has shown one, this doesn't mean that -y was left out.
fn without_path(family: Family, call: Call, has_shown_path: Bool) -> List<Effect> {
  // Without its fchdir, a process's later paths would all get the wrong names.
  if not has_shown_path or family is :fchdir { fail Fault.no_path }

  // An open falls back on the path that it asked for, and any other call goes unseen.
  if family is :open | :creat
      and call.outcome is :returned(_)
      and path_from(call, 0) is some(path) {
    return of_open(family, call, path)
  }

  []
}

fn touch(kind: Touch, take path: Text) -> Effect { :act(:touch(kind, path)) }

// From here on, none always means that the call needs the path of a descriptor that has none.
fn of_success(family: Family, call: Call, answer: [u8]) -> List<Effect>? {
  match family {
    :open | :creat => match Descriptor.parse(answer) {
      :file(path) => of_open(family, call, path)
      :not_a_file => []
      :no_path => none
    }
    :symlink => [touch(:write, try path_from(call, 1))]
    :execve => {
      program = try path_from(call, 0)
      var effects: List<Effect> = [touch(:read, program)]
      if program == "date" or program.ends_with("/date") { effects.push(:act(:clock)) }
      effects
    }
    :link => {
      (from, to) = try both_paths(call)
      [touch(:read, from), touch(:write, to)]
    }
    :rename => {
      (from, to) = try both_paths(call)
      is_exchange = flags_of(call).has("RENAME_EXCHANGE")
      [:act(if is_exchange { :exchange(from, to) } else { :rename(from, to) })]
    }
    :unlink => {
      is_folder = call.name == "rmdir" or flags_of(call).has("AT_REMOVEDIR")
      [touch(if is_folder { :remove_folder } else { :remove }, try path_from(call, 0))]
    }
    :mkdir => [touch(:mkdir, try path_from(call, 0))]
    :getdents => [touch(:list, try folder_at(call, 0))]
    :time => [:act(:clock)]
    :clock_gettime => if is_realtime(call.arg(0)) { [:act(:clock)] } else { [] }
    :chdir => [:enter(try path_from(call, 0))]
    :fchdir => [:enter(try folder_at(call, 0))]
    :clone => {
      flags = flags_of(call)
      (shares_folder, is_thread) = (flags.has("CLONE_FS"), flags.has("CLONE_THREAD"))
      [:start(Child { pid: lines.number(answer), shares_folder, is_thread })]
    }
    :unshare => {
      // The two namespaces imply CLONE_FS.
      is_unshared = flags_of(call).any(flag => flag is "CLONE_FS" | "CLONE_NEWNS" | "CLONE_NEWUSER")
      if is_unshared { [:unshare_folder] } else { [] }
    }
  }
}

fn of_failure(family: Family, call: Call, error: [u8]) -> List<Effect>? {
  kind: Touch = match family {
    :open if error == "ENOENT" => {
      flags = flags_of(call)
      if not opens_contents(flags) { return [] }
      if flags.has("O_DIRECTORY") { :list_missing } else { :open_missing }
    }
    :unlink if error == "ENOENT" => :remove_missing
    :mkdir if error == "EEXIST" => :mkdir_existing
    else => return []
  }

  // An empty name is always missing, and doesn't stand for the folder that it starts from.
  if call.args.has(`""`) { [] } else { [touch(kind, try path_from(call, 0))] }
}

fn is_realtime(clock: [u8]) -> Bool { clock.starts_with("CLOCK_REALTIME") or clock == "CLOCK_TAI" }

fn opens_contents(flags: [Str]) -> Bool { not flags.any(flag => flag is "O_PATH" | "O_TMPFILE") }

fn of_open(family: Family, call: Call, path: Str) -> List<Effect> {
  if family is :creat { return [touch(:write, path)] }

  flags = flags_of(call)
  if flags.has("O_DIRECTORY") { return [touch(:use_as_folder, path)] }
  if not opens_contents(flags) { return [] }

  var effects = List<Effect>()
  if not flags.any(flag => flag is "O_TRUNC" | "O_EXCL") {
    effects.push(touch(:open_to_read, path))
  }

  if flags.any(flag => flag is "O_WRONLY" | "O_RDWR" | "O_CREAT" | "O_TRUNC") {
    effects.push(touch(:write, path))
  }

  effects
}

const flag_separators = ascii_set(`|={} `)

// A file may be named like a flag, so strings and descriptors are left out.
fn flags_of(call: Call) -> List<Str> {
  var flags = List<Str>()
  for arg in call.args {
    if arg.has('"') or arg.has('<') { continue }
    flags.append((arg.utf8() else fail Fault.bad_argument).split_in(flag_separators))
  }

  flags
}

// Whether each of a call's paths takes two arguments, a folder and a name.
fn shows_folders(call: Call) -> Bool {
  call.name != "creat" and call.name.trim_suffix("2").ends_with("at")
}

fn path_from(call: Call, at: Size) -> Text? {
  if not shows_folders(call) { return lines.quoted_name(call.arg(at)) }

  // Older versions of strace show no path for AT_FDCWD, even with -y.
  name = lines.quoted_name(call.arg(at + 1))
  if name.starts_with("/") or call.arg(at) == "AT_FDCWD" { return name }
  folder = try folder_at(call, at)
  if name.is_empty() { folder } else { "{folder}/{name}" }
}

fn both_paths(call: Call) -> (Text, Text)? {
  // Both are read, so that a first that's unknown hides no fault in the second.
  (first, second) = (path_from(call, 0), path_from(call, if shows_folders(call) { 2 } else { 1 }))
  (try first, try second)
}

fn folder_at(call: Call, at: Size) -> Text? {
  match Descriptor.parse(call.arg(at)) {
    :file(path) => path
    :not_a_file => fail Fault.bad_argument
    :no_path => none
  }
}
