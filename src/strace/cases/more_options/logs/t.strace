30 3.000001 vfork( <unfinished ...>
31 3.000002 execve("/usr/bin/date", ["date"], 0x7ffe16aa1f30 /* 1 var */ <unfinished ...>
30 3.000003 <... vfork resumed>) = 31 <0.000532>
31 3.000004 <... execve resumed>) = 0 <0.000410>
31 3.000005 openat(AT_FDCWD</b>, "v", O_WRONLY|O_CREAT|O_TRUNC, 0666) = 3</b/v> <0.000072>
31 3.000006 rename("v", "out") = 0 <0.000031>
31 3.000007 exit_group(0) = ?
31 3.000008 +++ exited with 0 +++
30 3.000009 +++ exited with 0 +++
