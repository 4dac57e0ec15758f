20    1800000001.000100 unlink("app") = -1 ENOENT (No such file or directory)
20    1800000001.000200 openat(AT_FDCWD</b>, "gen.h", O_RDONLY) = -1 ENOENT (No such file or directory)
20    1800000001.000300 openat(AT_FDCWD</b>, "other.h", O_RDONLY) = -1 ENOENT (No such file or directory)
20    1800000001.000400 openat(AT_FDCWD</b>, "app", O_RDONLY) = -1 ENOENT (No such file or directory)
20    1800000001.000500 mkdir("obj", 0777) = -1 EEXIST (File exists)
20    1800000001.000600 openat(AT_FDCWD</b>, "app", O_RDWR|O_CREAT|O_EXCL, 0777) = 3</b/app>
20    1800000001.000700 +++ exited with 0 +++
