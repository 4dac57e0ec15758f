10 1800000000.000001 openat(AT_FDCWD</b>, "gen", O_RDONLY|O_DIRECTORY) = -1 ENOENT (No such file or directory)
10 1800000000.000002 openat(AT_FDCWD</b>, "doc", O_RDONLY|O_DIRECTORY) = -1 ENOENT (No such file or directory)
10 1800000000.000003 openat(AT_FDCWD</b>, "x", O_RDONLY) = -1 ENOENT (No such file or directory)
10 1800000000.000004 openat(AT_FDCWD</b>, "x", O_RDONLY|O_DIRECTORY) = -1 ENOENT (No such file or directory)
10 1800000000.000099 +++ exited with 0 +++
