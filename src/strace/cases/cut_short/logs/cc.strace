10    1800000001.000100 vfork() = 11
11    1800000001.000200 creat("app", 0777) = 3</b/app>
11    1800000001.000300 +++ exited with 0 +++
