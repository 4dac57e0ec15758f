20    1800000002.000100 execve("/usr/bin/cc", ["cc"], 0x7ffe16aa1f30 /* 1 var */) = 0
20    1800000002.000200 mkdir("out", 0777) = -1 EEXIST (File exists)
20    1800000002.000300 openat(AT_FDCWD</b>, "out/date.h", O_RDONLY|O_NOCTTY) = 3</b/out/date.h>
20    1800000002.000400 read(3</b/out/date.h>, "unlink(\"out/app\") = 0\n", 4096) = 22
20    1800000002.000500 openat(AT_FDCWD</b>, "out/app", O_RDWR|O_CREAT|O_TRUNC, 0666) = 4</b/out/app>
20    1800000002.000600 exit_group(0)                     = ?
20    1800000002.000700 +++ exited with 0 +++
