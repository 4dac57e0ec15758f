10    1800000001.000100 execve("/usr/bin/sh", ["sh", "-c", "mkdir -p out; exec date > out/da"...], 0x7ffe16aa1f30 /* 1 var */) = 0
10    1800000001.000200 mkdir("out", 0777) = 0
10    1800000001.000300 openat(AT_FDCWD</b>, "out/date.h", O_WRONLY|O_CREAT|O_TRUNC, 0666) = 3</b/out/date.h>
10    1800000001.000400 execve("/usr/bin/date", ["date"], 0x55ff048e5738 /* 2 vars */) = 0
10    1800000001.000500 openat(AT_FDCWD</b>, "/lib/libc.so.6", O_RDONLY|O_CLOEXEC) = 4</usr/lib/libc.so.6>
10    1800000001.000600 +++ exited with 0 +++
