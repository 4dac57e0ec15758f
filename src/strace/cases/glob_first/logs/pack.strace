10 1.000001 openat(AT_FDCWD</b>, "gen/", O_RDONLY|O_NONBLOCK|O_CLOEXEC|O_DIRECTORY) = -1 ENOENT (No such file or directory)
10 1.000002 openat(AT_FDCWD</b>, "out", O_WRONLY|O_CREAT|O_TRUNC, 0666) = 3</b/out>
10 1.000003 openat(AT_FDCWD</b>, "gen/*.txt", O_RDONLY) = -1 ENOENT (No such file or directory)
10 1.000004 +++ exited with 0 +++
