20    1800000002.000100 clock_gettime(CLOCK_REALTIME, {tv_sec=1800000002, tv_nsec=100000}) = 0
20    1800000002.000200 renameat2(AT_FDCWD</b>, "tmp", AT_FDCWD</b>, "out", RENAME_NOREPLACE) = 0
20    1800000002.000300 +++ exited with 0 +++
