30 3.000001 mkdir("gen", 0777) = 0
30 3.000002 symlink("gen", "link") = 0
30 3.000003 +++ exited with 0 +++
