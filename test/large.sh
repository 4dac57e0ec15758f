#!/bin/sh
# Checks large builds, in shapes that are slow for a careless search.
set -eu
. "$(dirname "$0")/helpers.sh"

# Each of $1 compilers asks for the time and reads 20 headers, and with $2 set, also updates a shared
# cache. One link feeds as many tests, and an install that ships 1,000 files.
generate() {
  awk -v count="$1" -v cache="$2" 'BEGIN {
    print "root /b\nship out\npin /usr\nstep install\nneeds link\noutputs out" > "build"
    print "step link\noutputs app" > "build"
    for (i = 0; i < count; i++) print "needs cc" i > "build"
    for (i = 0; i < count; i++) {
      print "step cc" i "\noutputs obj\nstep test" i "\nneeds link" > "build"
      print "clock cc" i > "trace"
      for (h = 0; h < 20; h++) print "read cc" i " /usr/include/" (i + h) % 3000 > "trace"
      if (cache != "") print "read cc" i " " cache "\nwrite cc" i " " cache > "trace"
      print "write cc" i " obj/" i "\nread link obj/" i > "trace"
      print "read test" i " app\nwrite test" i " log/" i > "trace"
    }
    print "write link app\nread install app" > "trace"
    for (i = 0; i < 1000; i++) print "write install out/" i > "trace"
  }'
}

generate 20000 ""
check 1 build trace
expect_count out 20000 'reaches 1,000 of 1,000 shipped files'
expect_count out 1 'chain: clock -> [cc19999] -> obj/19999 -> [link] -> app -> [install] -> out/0'

generate 5000 /home/me/cache
check 1 build trace
expect_count out 5002 'reaches 1,000 of 1,000 shipped files'
expect_count out 5000 'writes it, unordered with'

generate 20000 /dev/null
check 1 build trace
expect_count out 20000 'reaches 1,000 of 1,000 shipped files'
expect_count out 0 /dev/null

# Each write is to another terminal.
seq 0 499999 | sed 's|.*|write link /dev/pts/&|' >> trace
check 1 build trace
expect_count out 0 /dev/pts

# The tests share a log with a step that's unordered with the link, which also reads it.
generate 5000 ""
echo 'step lint' >> build
awk 'BEGIN {
  for (i = 0; i < 5000; i++) print "clock test" i "\nread test" i " journal\nwrite test" i " journal"
  print "write lint journal\nread lint journal\nread link journal"
}' >> trace
check 1 build trace
expect_count out 5001 'reaches 1,000 of 1,000 shipped files'
expect_count out 5000 'reaches no shipped file'

# A few coarse steps and 100,000 causes, as in a first run, when nothing has been declared yet. The
# events in $1 are repeated for each number N, and $2 is a line that each cause should get.
check_many_causes() {
  echo "many causes: $1"
  printf 'root /b\nship out\nstep make\nstep other\nstep link\nneeds make\n' > build
  seq 0 99999 | sed "s|.*|$(echo "$1" | tr N '&')|" | tr ';' '\n' > trace
  echo 'write link out/app' >> trace
  check 1 build trace
  expect_count out 100000 "$2"
}

check_many_causes 'read make src/N; write make obj/N; read link obj/N' 'obj/0 -> [link] -> out/app'
check_many_causes 'list make src/N; write make d/N/o; list link d; write make tmp/N' '[make] -> d/'
check_many_causes 'read make /usr/N; write make out/N' 'reaches 100,000 of 100,001'
check_many_causes 'read link out/N' 'reaches 2 of 100,001'
check_many_causes 'write make out/N; write other out/N' 'reaches 1 of 100,001'
check_many_causes 'mkdir other d/N; write make d/N/o; read link d/N/o' 'by [other]'

# Two steps list 100,000 folders. First one of them accepts that, and then both do.
check_many_causes 'list make src/N; list link src/N' 'listed by [make], [link]:'
echo 'accept src' >> build
echo 'clock link' >> trace
check 1 build trace
expect_count out 100000 'listed by [make]:'
expect_count out 0 'Left out'

printf 'root /b\nship out\nstep link\nneeds make\naccept src\nstep make\n' > build
seq 0 99999 | sed 's|.*|accept src/&|' >> build
check 1 build trace
expect_count out 1 'Found 1 possible cause of variation.'
expect_count out 1 'Left out 100,000 accepted causes.'

# Every compiler makes sure of the folder, and then only one other step does.
generate 20000 ""
mv trace compiled
seq 0 19999 | sed 's/.*/mkdir cc& obj/' | cat - compiled > trace
check 1 build trace
expect_count out 0 'race on'

echo 'step dirs' >> build
echo 'mkdir dirs obj' | cat - compiled > trace
check 1 build trace
expect_count out 1 'race on obj/: reaches 1,000 of 1,000 shipped files'
expect_count out 20000 'writes into it, unordered with its making or removal by [dirs]'

# A chain of steps take turns to write and to remove one undeclared file under a `ship` path.
awk 'BEGIN {
  print "root /b\nship out\nstep s0" > "build"
  print "clock s0" > "trace"
  for (i = 1; i <= 10000; i++) {
    print "step s" i "\nneeds s" (i - 1) > "build"
    print (i % 2 ? "write" : "remove") " s" i " out/tmp" > "trace"
  }
}'
check 1 build trace
expect_count out 1 'out is shipped, but the build removes it'

# 10,000 steps read one file. Every other one is nearer to the link, but waits for it.
awk 'BEGIN {
  print "root /b\nship out\nstep link\nstep lint\nstep merge" > "build"
  print "list merge stamps\nwrite merge m\nread lint m\nlist lint checks\nwrite lint z" > "trace"
  print "list link obj\nwrite link out/app" > "trace"
  for (i = 0; i < 5000; i++) {
    print "step check" i "\nneeds link\nstep stamp" i "\nstep cc" i > "build"
    print "read check" i " /h\nwrite check" i " checks/" i > "trace"
    print "read stamp" i " /h\nwrite stamp" i " stamps/" i > "trace"
    print "read cc" i " z\nwrite cc" i " obj/" i > "trace"
  }
}'
check 1 build trace
expect_count out 1 'chain: /h -> [stamp0] -> stamps/ -> [merge] -> m -> [lint] -> z -> [cc0] -> obj/'
