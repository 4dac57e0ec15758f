#!/bin/sh
# Checks a million lines of strace logs, in several shapes.
set -eu
. "$(dirname "$0")/helpers.sh"

# Each of $1 unordered steps repeats the lines in $2, in which @ is a number that's new each time.
# Then it makes the call in $3.
generate() {
  rm -rf logs
  mkdir logs
  awk -v steps="$1" -v repeated="$2" -v last="${3-}" 'BEGIN {
    print "root /b\nship out\npin /usr" > "build"
    count = split(repeated, calls, ";")
    for (step = 0; step < steps; step++) {
      print "step s" step "\noutputs out" > "build"
      file = "logs/s" step ".strace"
      print "1 1.000000 time(NULL) = 1\n1 1.000000 mkdir(\"tmp\", 0777) = 0" > file
      for (round = 0; round < 1000000 / steps / count; round++) {
        n++
        for (at = 1; at <= count; at++) {
          parts = split(calls[at], part, "@")
          line = part[1]
          for (p = 2; p <= parts; p++) line = line (n + 1) part[p]
          space = index(line, " ")
          printf "%s2.%06d%s\n", substr(line, 1, space), round, substr(line, space) > file
        }
      }
      if (last != "") print "1 3.000000 " last > file
      print "1 3.000000 +++ exited with 0 +++" > file
      close(file)
    }
  }'
}

search='1 openat(AT_FDCWD</b>, "@.h", O_RDONLY) = -1 ENOENT (No such file or directory)'
header='1 openat(AT_FDCWD</b>, "/usr/a.h", O_RDONLY|O_NOCTTY) = 3</usr/a.h>'
create='1 openat(AT_FDCWD</b>, "tmp/@", O_RDWR|O_CREAT|O_EXCL, 0600) = 3</b/tmp/@>'

generate 2000 "$search;$header;$create;"'1 unlink("tmp/@") = 0' 'symlink("x", "out/app") = 0'
check 1 --strace build logs
expect_count out 2001 'reaches 1 of 1 shipped file'

glob='1 openat(AT_FDCWD</b>, "gen/", O_RDONLY|O_DIRECTORY) = -1 ENOENT (No such file or directory)'
generate 2000 "$glob;$header" 'mkdir("gen", 0777) = 0'
check 1 --strace build logs
expect_count out 2000 'lists it, unordered with'

fill='1 write(3</b/tmp/@>, "x", 1) = 1;1 fsync(3</b/tmp/@>) = 0;1 close(3</b/tmp/@>) = 0'
generate 1 "$create;$fill" 'rename("tmp", "out") = 0'
check 1 --strace build logs
expect_count out 1 'reaches 250,000 of 250,000 shipped files'

generate 1 '1 vfork( <unfinished ...>;@ chdir("out") = 0;@ symlink("x", "@") = 0;'\
'@ +++ exited with 0 +++;1 <... vfork resumed>) = @'
check 1 --strace build logs
expect_count out 1 'reaches 200,000 of 200,000 shipped files'
