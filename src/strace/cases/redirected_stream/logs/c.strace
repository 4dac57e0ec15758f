10 1800000000.000004 openat(AT_FDCWD</b>, "/dev/stderr", O_WRONLY|O_CREAT|O_TRUNC, 0666) = 3<pipe:[7]>
10 1800000000.000099 +++ exited with 0 +++
