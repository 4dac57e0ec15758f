test "a line has a process id, a time and a body" {
  expect Line.parse("10    1800000001.000100 getpid() = 10")
    == Line { pid: 10, time: (1800000001, 100_000), body: :call("getpid() = 10") }
  expect Line.parse("4194303 7.000000009 +++ exited with 0 +++")
    == Line { pid: 4194303, time: (7, 9), body: :exit(true) }
}

test parse_body {
  "+++ exited with 10 +++"                      => :exit(false)
  "+++ killed by SIGSEGV (core dumped) +++"     => :exit(false)
  "+++ superseded by execve in pid 12 +++"      => :superseded(12)
  "--- stopped by SIGSTOP ---"                  => :signal
  "wait4(-1,  <unfinished ...>"                 => :unfinished("wait4(-1, ")
  `execve("x", [], 0x1 <pid changed to 10 ...>` => :unfinished(`execve("x", [], 0x1`)
  `creat("a <b ...") = 3</a \74b ...>`          => :call(`creat("a <b ...") = 3</a \74b ...>`)
  "<... wait4 resumed>NULL, 0, NULL) = 11"      => :resumed("wait4", "NULL, 0, NULL) = 11")
  "<... pause resumed> <unfinished ...>) = ?"   => :resumed("pause", " <unfinished ...>) = ?")
}

test "a line that lacks what an option adds is refused" {
  expect Line.parse(each("1.5 getpid() = 1", "[pid 10] 1.5 getpid() = 1", "")) fails :no_pid
  expect Line.parse("10 {each("", "12:00:01.5 ", "1800000001 ", "1. ")}getpid() = 1") fails :no_time
}

test "a descriptor with no path is told from what's no descriptor" {
  expect Descriptor.parse("3") is :no_path
  expect Descriptor.parse(each("x", "-1", "AT_FDCWD")) fails :bad_descriptor
}

test "a broken line is refused" {
  body = each("+++ exited with x +++", "<... read", "read(3 <detached ...>", "x <unfinished ...>")
  expect Line.parse("10 1.5 {body}") fails :malformed
  expect Line.parse("10 1.5 close(\u{0}) = 0") fails :nul_byte
}

test "a broken call is refused" {
  answer = each("", " =", " = ", " = bad", " = -1", " = 1z")
  expect Call.parse("close(3){answer}") fails :malformed
  expect Call.parse(each("hello", "+++ exited with 0", `write(1, ") = 1`)) fails :malformed
  expect Descriptor.parse(each("3</b/a", "3</b/a>x")) fails :malformed
}

test "nothing in a string or a path is taken for syntax" {
  call = Call.parse(`write(5</b/a \"q, (y) = 1>(deleted), "\", x) = -1 </\\"..., 9)   = 9`)
  expect call.name == "write" and call.outcome == :returned("9")
  expect call.args.map(arg => arg.utf8_lossy())
    == [`5</b/a \"q, (y) = 1>(deleted)`, `"\", x) = -1 </\\"...`, "9"]
}

fn outcome_of(text: Str) -> Outcome { Call.parse(text).outcome }

test outcome_of {
  `unlink("x") = -1 ENOENT (No such file or directory)`         => :failed("ENOENT")
  "pause() = ? ERESTARTNOHAND (To be restarted if no handler)"  => :interrupted
  `recvmsg(3<socket:[7]>, {msg_namelen=1 <unfinished ...>) = ?` => :interrupted
  `wait4(-1, [{WIFEXITED(s) && WEXITSTATUS(s) == 0}], 0) = 11`  => :returned("11")
  `capget({pid=0}, {effective=1<<CAP_CHOWN}) = 0`               => :returned("0")
  "fcntl(3</b>, F_GETFD) = 0x1 (flags FD_CLOEXEC)"              => :returned("0x1 (flags FD_CLOEXEC)")
}

test "escapes in names are decoded" {
  expect quoted_name(`"caf\303\251 \"\\\n\t\x41\18"`) == "café \"\\\n\tA\u{1}8"
  expect quoted_name(`"\351"`) == system.decode_file_name([0xe9])
  expect Descriptor.parse(`3</b/\74a\0761>` + each("", "(deleted)")) == :file("/b/<a>1")
  expect Descriptor.parse(each("3<pipe:[7]>", "3<anon_inode:[eventfd]>")) is :not_a_file
  expect quoted_name(each("NULL", `"abc"...`, `"a\0"`, `"\777"`)) fails :bad_argument
}
