#!/bin/sh
# Records a small build with the real strace, and checks its logs.
set -eu
. "$(dirname "$0")/helpers.sh"

skip_without_strace

mkdir package logs
cat > build << END
root '$(pwd -P)/package'
ship out
pin /
step stamp
outputs date.h
step stage
outputs tmp
step publish
needs stage
outputs out
END

record() { (cd package && strace -f -y -ttt -o "../logs/$1.strace" sh -c "$2"); }

record stamp 'date > date.h'
record stage 'mkdir -p tmp/doc && cd tmp && cp ../date.h new && mv new "doc/café <1>"; : > x; rm x'
record publish 'mv tmp out; (sleep 0.2; ln -s doc out/late) &'

check 0 --strace --events build logs
mv out trace
expect_line trace 'clock stamp'
expect_line trace 'remove stage tmp/x'
expect_line trace "write publish 'out/doc/café <1>'"
expect_line trace 'write publish out/late'

check 1 --strace build logs
mv out from_logs
check 1 build trace
cmp from_logs out
expect_line from_logs '1. race on date.h: reaches 2 of 2 shipped files'
expect_line from_logs '2. clock request in [stamp]: reaches 2 of 2 shipped files'

# This log's first process exits with 0 well before its last one does.
mv logs/publish.strace whole
rm logs/*
for count in $(seq 0 $(($(wc -l < whole) - 1))); do
  head -n "$count" whole > logs/publish.strace
  check 2 --strace build logs
  [ ! -s out ] || fail "a log cut to $count lines gave: $(cat out)"
  expect_text err publish.strace
done

# strace shows no path for a descriptor if it's over 4,096 bytes.
rm logs/*
record stamp 'perl -MPOSIX -e "for (1..470) { mkdir q(confdir3); chdir q(confdir3) } getcwd" &&
  rm -r confdir3 && echo 1 > date.h'
check 0 --strace --events build logs
expect_line out 'write stamp date.h'

# mkdir -p enters each folder by fchdir, and the log can't say which that was.
record stamp 'mkdir -p "$(seq -f %0200g 25 | tr "\n" /)" && rm -r 0*'
check 2 --strace build logs
[ ! -s out ] || fail "an fchdir with no path gave: $(cat out)"
sed -n "$(cut -d: -f3 err)p" logs/stamp.strace | grep -qF 'fchdir('

for option in '' -x -xx -T; do
  (cd package && strace $option -f -y -ttt -o ../logs/stamp.strace \
    sh -c 'date > "é <1>"; mkdir é; mv "é <1>" é; rm -r é')
  check 0 --strace --events build logs
  mv out "trace$option"
  cmp trace "trace$option"
done
expect_line trace "remove stamp 'é/é <1>'"
