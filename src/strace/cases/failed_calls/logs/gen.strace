10    1800000001.000100 mkdir("obj", 0777) = 0
10    1800000001.000200 mkdir("src", 0777) = -1 EEXIST (File exists)
10    1800000001.000300 unlink("core") = -1 ENOENT (No such file or directory)
10    1800000001.000400 openat(AT_FDCWD</b>, "gen.h", O_WRONLY|O_CREAT|O_TRUNC, 0666) = 3</b/gen.h>
10    1800000001.000500 +++ exited with 0 +++
