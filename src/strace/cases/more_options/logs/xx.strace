20 2.000001 openat(AT_FDCWD<\x2f\x62>, "\x73\x72\x63", O_RDONLY|O_DIRECTORY) = 3<\x2f\x62\x2f\x73\x72\x63>
20 2.000002 getdents64(3<\x2f\x62\x2f\x73\x72\x63>, 0x564bc4b8aaa0 /* 3 entries */, 32768) = 80
20 2.000003 unlinkat(3<\x2f\x62\x2f\x73\x72\x63>, "\x79", 0) = 0
20 2.000004 +++ exited with 0 +++
