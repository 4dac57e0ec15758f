fn described(text: Str) -> Text {
  effects_of(Call.parse(text), has_shown_path: false)
    .map(effect => match effect {
      :act(:touch(kind, path)) => "{kind} {path}"
      :act(:rename(from, to)) => "rename {from} {to}"
      :act(action) => "{action}"
      :enter(path) => "enter {path}"
      :start(child) => "start {child.pid}{if child.shares_folder { " sharing" } else { "" }}"
      else => "{effect}"
    })
    .join("; ")
}

// Each variant has to agree, and to use the path in its result.
fn opened(flags: Str) -> Text {
  effects = described(`open("O_PATH", ` + flags + ") = 3</x>")
  for call in [
    `openat(AT_FDCWD</b|O_PATH|>, "link", ` + flags + ", 0666)",
    `openat2(4</b>, "link", {flags=` + flags + `, resolve=0}, 24)`,
  ] {
    expect described("{call} = 3</x>") == effects
    expect described("{call} = 3<pipe:[7]>") == ""
    expect described("{call} = 3") fails :no_path
  }

  effects
}

test opened {
  "O_RDONLY|O_CLOEXEC"          => "open_to_read /x"
  "O_WRONLY"                    => "open_to_read /x; write /x"
  "O_RDWR"                      => "open_to_read /x; write /x"
  "O_RDONLY|O_CREAT"            => "open_to_read /x; write /x"
  "O_WRONLY|O_CREAT|O_TRUNC"    => "write /x"
  "O_RDWR|O_CREAT|O_EXCL"       => "write /x"
  "O_RDONLY|O_TRUNC"            => "write /x"
  "O_RDONLY|O_DIRECTORY"        => "use_as_folder /x"
  "O_RDONLY|O_PATH|O_DIRECTORY" => "use_as_folder /x"
  "O_RDONLY|O_PATH"             => ""
  "O_RDWR|O_TMPFILE"            => ""
}

test described {
  `creat("link", 0666) = 3</x>`                         => "write /x"
  `symlink("app", "alias") = 0`                         => "write alias"
  `symlinkat("app", 3</d>, "alias") = 0`                => "write /d/alias"
  `execve("/bin/date", ["d"], 0x1 /* 1 var */) = 0`     => "read /bin/date; clock"
  `execve("date", ["date"], NULL) = 0`                  => "read date; clock"
  `execve("date/update", ["date"], NULL) = 0`           => "read date/update"
  `execveat(3</date>, "", [], NULL, AT_EMPTY_PATH) = 0` => "read /date; clock"
  `link("a", "b") = 0`                                  => "read a; write b"
  `linkat(3</d>, "a", AT_FDCWD</e>, "b", 0) = 0`        => "read /d/a; write /e/b"
  `rename("a", "b") = 0`                                => "rename a b"
  `renameat(AT_FDCWD, "a", -1, "/b") = 0`               => "rename a /b"
  `renameat2(3</d>, "a", 4</e>, "b", 0) = 0`            => "rename /d/a /e/b"
  `unlink("a") = 0`                                     => "remove a"
  `rmdir("a") = 0`                                      => "remove_folder a"
  `unlinkat(3</d>, "a", AT_REMOVEDIR) = 0`              => "remove_folder /d/a"
  `mkdir("a", 0777) = 0`                                => "mkdir a"
  `mkdirat(3</d>, "/a", 0777) = 0`                      => "mkdir /a"
  "getdents(3</d>, 0x1 /* 0 entries */, 99) = 0"        => "list /d"
  "time(NULL) = 1799386328 (2027-01-08T05:32:08+0000)"  => "clock"
  `gettimeofday({tv_sec=1, tv_usec=2}, NULL) = 0`       => "clock"
  `clock_gettime64(CLOCK_REALTIME_COARSE, {tv_sec=1}) = 0` => "clock"
  `clock_gettime(CLOCK_TAI, {tv_sec=1}) = 0`            => "clock"
  `clock_gettime(CLOCK_MONOTONIC, {tv_sec=1}) = 0`      => ""
  `chdir("a") = 0`                                      => "enter a"
  "fchdir(3</d>) = 0"                                   => "enter /d"
  "fork() = 11"                                         => "start 11"
  "clone(child_stack=NULL, flags=CLONE_FILES) = 11"     => "start 11"
  `clone3({flags=CLONE_FS|CLONE_VM, stack=0x1}, 88) = 11` => "start 11 sharing"
  "unshare(CLONE_FS) = 0"                               => "unshare_folder"
  "unshare(CLONE_FILES) = 0"                            => ""
  `access("a", R_OK) = 0`                               => ""
  `chdir("a") = -1 ENOENT (No such file or directory)`  => ""
  "unlink(0x1) = -1 EFAULT (Bad address)"               => ""
  "vfork() = ? ERESTARTNOINTR (To be restarted)"        => ""
}

test "a call that matters is refused if its paths can't be told" {
  call = each(`unlinkat(3, "a", 0)`, "fchdir(3)", "getdents64(3, 0x1, 9)", `creat("a", 0666)`)
  expect described("{call} = 0") fails :no_path
  expect described(
    each(`rename("a") = 0`, "unlink(0x1) = 0", "fchdir(3<pipe:[7]>) = 0")
  ) fails :bad_argument
}
