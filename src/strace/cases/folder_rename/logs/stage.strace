10    1800000001.000100 mkdir("tmp", 0777) = 0
10    1800000001.000200 creat("tmp/z.new", 0666) = 3</b/tmp/z.new>
10    1800000001.000300 clock_gettime(CLOCK_PROCESS_CPUTIME_ID, {tv_sec=0, tv_nsec=5000}) = 0
10    1800000001.000400 rename("tmp/z.new", "tmp/z") = 0
10    1800000001.000500 mkdirat(AT_FDCWD</b>, "tmp/lib", 0777) = 0
10    1800000001.000600 linkat(AT_FDCWD</b>, "x.a", AT_FDCWD</b>, "tmp/lib/x.a", 0) = 0
10    1800000001.000700 +++ exited with 0 +++
