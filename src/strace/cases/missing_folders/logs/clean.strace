10 1.000001 rmdir("old") = 0
10 1.000002 +++ exited with 0 +++
