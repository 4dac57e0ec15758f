10 1.000001 unlink("cache") = 0
10 1.000002 rename("site", "site.old") = 0
10 1.000003 unlink("none") = -1 ENOENT (No such file or directory)
10 1.000004 +++ exited with 0 +++
