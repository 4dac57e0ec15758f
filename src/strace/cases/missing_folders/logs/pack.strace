20 2.000001 openat(AT_FDCWD</b>, "old", O_RDONLY|O_NONBLOCK|O_CLOEXEC|O_DIRECTORY) = -1 ENOENT (No such file or directory)
20 2.000002 openat(AT_FDCWD</b>, "none", O_RDONLY|O_NONBLOCK|O_CLOEXEC|O_DIRECTORY) = -1 ENOENT (No such file or directory)
20 2.000003 openat(AT_FDCWD</b>, "gen", O_RDONLY|O_PATH|O_DIRECTORY) = -1 ENOENT (No such file or directory)
20 2.000004 openat(AT_FDCWD</b>, "gen/sub", O_RDONLY|O_NONBLOCK|O_CLOEXEC|O_DIRECTORY) = -1 ENOENT (No such file or directory)
20 2.000005 openat(AT_FDCWD</b>, "late", O_RDONLY|O_NONBLOCK|O_CLOEXEC|O_DIRECTORY) = -1 ENOENT (No such file or directory)
20 2.000006 openat(AT_FDCWD</b>, "mine", O_RDONLY|O_NONBLOCK|O_CLOEXEC|O_DIRECTORY) = -1 ENOENT (No such file or directory)
20 2.000007 mkdir("mine", 0777) = 0
20 2.000008 openat(AT_FDCWD</b>, "link", O_RDONLY|O_NONBLOCK|O_CLOEXEC|O_DIRECTORY) = -1 ENOENT (No such file or directory)
20 2.000009 openat(AT_FDCWD</b>, "./gen/", O_RDONLY|O_NONBLOCK|O_CLOEXEC|O_DIRECTORY) = -1 ENOENT (No such file or directory)
20 2.000010 openat(AT_FDCWD</b>, "out", O_WRONLY|O_CREAT|O_TRUNC, 0666) = 3</b/out>
20 2.000011 +++ exited with 0 +++
