10 1800000000.000112 mkdir("gen", 0777) = -1 EEXIST (File exists)
10 1800000000.000113 unlink("x") = -1 ENOENT (No such file or directory)
10 1800000000.000120 +++ exited with 0 +++
