#!/bin/sh
# Runs the `sh` blocks of README.md, and checks that they print its `text` blocks.
set -eu
. "$(dirname "$0")/helpers.sh"

skip_without_strace
[ -r /etc/hostname ] || skip "the example reads /etc/hostname, which is missing"

blocks() { sed -n "/^\`\`\`$1\$/,/^\`\`\`\$/p" "$(dirname "$0")/../README.md" | grep -v '^```'; }

blocks sh > commands
blocks text > expected
mkdir path
ln -s "$PROGRAM" path/buildcheck
PATH="$PWD/path:$PATH" TMPDIR="$PWD" sh commands > printed 2>&1
diff expected printed
