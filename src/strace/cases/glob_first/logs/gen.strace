20 2.000001 mkdir("gen", 0777) = 0
20 2.000002 openat(AT_FDCWD</b>, "gen/a.txt", O_WRONLY|O_CREAT|O_TRUNC, 0666) = 3</b/gen/a.txt>
20 2.000003 +++ exited with 0 +++
