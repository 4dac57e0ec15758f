10 1.000001 openat(AT_FDCWD</b>, "\x2f\x74\x6d\x70\x2f\x63\x61\x66\xc3\xa9", O_RDONLY) = 3<\x2f\x74\x6d\x70\x2f\x63\x61\x66\xc3\xa9>
10 1.000002 openat(AT_FDCWD</b>, "a", O_WRONLY|O_CREAT|O_TRUNC, 0666) = 4</b/a>
10 1.000003 +++ exited with 0 +++
