#!/bin/sh
# Tests the output and exit codes of the built program, $PROGRAM. It runs in an empty folder.
set -eu
. "$(dirname "$0")/helpers.sh"

printf 'root /b\nship app\nstep a\nstep b\n' > build
printf 'write a app\nwrite b app\n' > trace
check 1 build trace
expect_text out 'race on app'

cat trace | check 1 build -
expect_text out 'race on app'

check 2 build missing
expect_text err 'no such file or folder'

if [ -w /dev/full ]; then
  expect_exit 2 sh -c '"$PROGRAM" build trace > /dev/full'
  expect_text err 'the report is incomplete'
fi

check 0 --help
expect_text out usage
