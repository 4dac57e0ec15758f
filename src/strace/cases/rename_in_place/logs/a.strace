10 1800000000.000001 creat("new", 0666) = 3</b/new>
10 1800000000.000002 rename("new", "./new") = 0
10 1800000000.000003 renameat2(AT_FDCWD</b>, "new", AT_FDCWD</b>, "out", RENAME_EXCHANGE) = 0
10 1800000000.000004 unlink("new") = 0
10 1800000000.000099 +++ exited with 0 +++
