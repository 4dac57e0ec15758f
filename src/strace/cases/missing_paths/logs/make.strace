10 1800000000.000110 mkdir("gen", 0777) = 0
10 1800000000.000111 mkdir("doc", 0777) = 0
10 1800000000.000114 creat("x", 0666) = 3</b/x>
10 1800000000.000120 +++ exited with 0 +++
