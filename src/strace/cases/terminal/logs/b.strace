20 2.000001 openat(AT_FDCWD</b>, "/dev/tty", O_RDWR|O_NONBLOCK) = 3</dev/tty>
20 2.000002 openat(AT_FDCWD</b>, "/dev/stderr", O_WRONLY|O_CREAT|O_TRUNC, 0666) = 4</dev/pts/2>
20 2.000003 openat(AT_FDCWD</b>, "/dev/ttyS0", O_RDONLY) = 6</dev/ttyS0>
20 2.000004 openat(AT_FDCWD</b>, "dist/b", O_WRONLY|O_CREAT|O_TRUNC, 0666) = 5</b/dist/b>
20 2.000005 +++ exited with 0 +++
