10 1.000001 openat(AT_FDCWD</b>, "/dev/tty", O_RDWR|O_NONBLOCK) = 3</dev/tty>
10 1.000002 openat(AT_FDCWD</b>, "/dev/stderr", O_WRONLY|O_CREAT|O_TRUNC, 0666) = 4</dev/pts/2>
10 1.000003 openat(AT_FDCWD</b>, "dist/a", O_WRONLY|O_CREAT|O_TRUNC, 0666) = 5</b/dist/a>
10 1.000004 +++ exited with 0 +++
