10 1.000001 openat(AT_FDCWD</b>, "t.c", O_RDONLY) = 3</b/t.c>
10 1.000002 mkdir("deep", 0777) = 0
10 1.000003 chdir("deep") = 0
10 1.000004 openat(AT_FDCWD, "x", O_WRONLY|O_CREAT|O_TRUNC, 0666) = 3
10 1.000005 openat(AT_FDCWD, "..", O_RDONLY) = 4
10 1.000006 getdents64(4, 0x564bc4b8aaa0 /* 3 entries */, 32768) = 80
10 1.000007 openat(4, "..", O_RDONLY) = 5
10 1.000008 openat(5, "etc/hostname", O_RDONLY) = 6</etc/hostname>
10 1.000009 unlinkat(4, "deep/x", 0) = 0
10 1.000010 unlinkat(4, "/tmp/t", 0) = 0
10 1.000011 chdir("..") = 0
10 1.000012 openat(AT_FDCWD</b>, "out", O_WRONLY|O_CREAT|O_TRUNC, 0666) = 3</b/out>
10 1.000013 +++ exited with 0 +++
