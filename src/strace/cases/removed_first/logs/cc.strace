20 2.000001 openat(AT_FDCWD</b>, "cache", O_RDONLY) = -1 ENOENT (No such file or directory)
20 2.000002 openat(AT_FDCWD</b>, "site", O_RDONLY) = -1 ENOENT (No such file or directory)
20 2.000003 openat(AT_FDCWD</b>, "none", O_RDONLY) = -1 ENOENT (No such file or directory)
20 2.000004 openat(AT_FDCWD</b>, "app", O_WRONLY|O_CREAT|O_TRUNC, 0666) = 3</b/app>
20 2.000005 +++ exited with 0 +++
