40 4.000001 mkdir("late", 0777) = 0
40 4.000002 +++ exited with 0 +++
