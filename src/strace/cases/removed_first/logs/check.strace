30 3.000001 openat(AT_FDCWD</b>, "cache", O_RDONLY) = -1 ENOENT (No such file or directory)
30 3.000002 +++ exited with 0 +++
