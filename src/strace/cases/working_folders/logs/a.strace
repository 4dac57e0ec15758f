10    1800000001.000100 execve("./run", ["./run"], 0x7ffe16aa1f30 /* 1 var */) = 0
10    1800000001.000200 openat(AT_FDCWD</b>, ".", O_RDONLY) = 3</b>
10    1800000001.000300 chdir("out") = 0
10    1800000001.000400 vfork( <unfinished ...>
11    1800000001.000500 execve("../tool", ["../tool"], 0x55ff048e5738 /* 2 vars */ <unfinished ...>
10    1800000001.000600 <... vfork resumed>)              = 11
11    1800000001.000700 <... execve resumed>)             = 0
11    1800000001.000800 mkdir("bin", 0777) = 0
11    1800000001.000900 chdir("bin") = 0
11    1800000001.001000 symlink("app", "alias") = 0
11    1800000001.001100 +++ exited with 0 +++
10    1800000001.001200 --- SIGCHLD {si_signo=SIGCHLD, si_code=CLD_EXITED, si_pid=11, si_uid=0, si_status=0, si_utime=0, si_stime=0} ---
10    1800000001.001300 unlink("old") = 0
10    1800000001.001400 openat(AT_FDCWD</b/out>, "caf\303\251 >1", O_WRONLY|O_CREAT|O_APPEND, 0666) = 4</b/out/caf\303\251 \0761>
10    1800000001.001500 openat(AT_FDCWD</b/out>, "/dev/stderr", O_WRONLY|O_CREAT|O_TRUNC, 0666) = 5<pipe:[4711]>
10    1800000001.001600 clone3({flags=CLONE_VM|CLONE_FS|CLONE_FILES|CLONE_SIGHAND|CLONE_THREAD, exit_signal=0, stack=0x7f682e000000, stack_size=0x7fff80}, 88) = 12
12    1800000001.001700 fchdir(3</b>) = 0
12    1800000001.001800 +++ exited with 0 +++
10    1800000001.001900 rmdir("empty") = 0
10    1800000001.002000 openat(AT_FDCWD</b>, "src", O_RDONLY|O_NOFOLLOW) = 6</b/src>
10    1800000001.002100 getdents64(6</b/src>, 0x563c3bade120 /* 3 entries */, 32768) = 80
10    1800000001.002200 getdents64(6</b/src>, 0x563c3bade120 /* 0 entries */, 32768) = 0
10    1800000001.002300 unlinkat(6</b/src>, "x.bak", 0) = 0
10    1800000001.002400 +++ exited with 0 +++
