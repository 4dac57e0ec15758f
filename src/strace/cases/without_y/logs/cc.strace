10    1800000001.000100 mkdir("obj", 0777) = 0
10    1800000001.000200 openat(AT_FDCWD, "app", O_WRONLY|O_CREAT|O_TRUNC, 0777) = 3
10    1800000001.000300 +++ exited with 0 +++
