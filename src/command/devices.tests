// The inert devices, and paths that only look like them.
import server/scenarios { CommandResult }
import ../main { expect_result, refused }

test "nothing passes through /dev/null, so a real cause comes first" with scenarios {
  build = """
    root /b
    ship out
    step check
    step doc
    outputs out/doc
    step install
    outputs out/a out/b
    """
  events = """
    clock check
    write check /dev/null
    read doc /etc/hostname
    write doc out/doc
    read install /dev/null
    write install out/a
    write install out/b
    """
  stdout = """
    Found 2 possible causes of variation. 1 can reach a shipped file.

    1. host file /etc/hostname: reaches 1 of 3 shipped files
       read by [doc]: it's outside the build folder and isn't pinned
       chain: /etc/hostname -> [doc] -> out/doc

    2. clock request in [check]: reaches no shipped file

    """
  expect_result(build, events, CommandResult { exit_code: 1, stdout })
}

test "no spelling of /dev/null or /dev/zero is a cause" with scenarios {
  build = "root /b\nship out\nstep a\noutputs out/a\nstep b\noutputs out/b\n"
  events = """
    write a /dev/null
    read a /dev/zero
    write a out/a
    write b ../dev/null
    read b /dev//./zero
    write b out/b
    """
  stdout = "Found 0 possible causes of variation.\n"
  expect_result(build, events, CommandResult { exit_code: 0, stdout })
}

test "a chain runs through the real files, and not through a pinned /dev/null" with scenarios {
  build = """
    root /b
    ship app
    pin /dev/null
    step configure
    outputs config.h
    step compile
    needs configure
    outputs a.o
    step link
    needs compile
    outputs app
    """
  events = """
    read configure /etc/hostname
    write configure /dev/null
    write configure config.h
    read compile config.h
    write compile a.o
    read link /dev/null
    read link a.o
    write link app
    """
  stdout = """
    Found 1 possible cause of variation. 1 can reach a shipped file.

    1. host file /etc/hostname: reaches 1 of 1 shipped file
       read by [configure]: it's outside the build folder and isn't pinned
       chain: /etc/hostname -> [configure] -> config.h -> [compile] -> a.o -> [link] -> app

    """
  expect_result(build, events, CommandResult { exit_code: 1, stdout })
}

test "a write to /dev/null is an event, and satisfies an output that names it" with scenarios {
  build = "root /b\nship app\nstep a\noutputs app\nstep probe\noutputs /dev/null\n"
  events = "write a /dev/null\nwrite a app\nwrite probe /dev/null\n"
  stdout = "Found 0 possible causes of variation.\n"
  expect_result(build, events, CommandResult { exit_code: 0, stdout })
}

test "a write to /dev/zero doesn't reach a step that lists /dev" with scenarios {
  build = "root /b\nship app\nstep a\noutputs app\nstep b\n"
  events = "clock b\nwrite b /dev/zero\nlist a /dev\nwrite a app\n"
  stdout = """
    Found 2 possible causes of variation. 1 can reach a shipped file.

    1. listing of /dev/: reaches 1 of 1 shipped file
       listed by [a]: the order of its names depends on the file system
       chain: /dev/ -> [a] -> app

    2. clock request in [b]: reaches no shipped file

    """
  expect_result(build, events, CommandResult { exit_code: 1, stdout })
}

test "other devices, and other files called null, are ordinary files" with scenarios {
  build = "root /b\nship app\nstep a\noutputs app\nstep b\noutputs /dev/shm/null dev/null\n"
  events = """
    read a /dev/urandom
    read a /dev/shm/null
    read a dev/null
    write a app
    write b /dev/shm/null
    write b dev/null
    """
  stdout = """
    Found 3 possible causes of variation. 3 can reach a shipped file.

    1. race on /dev/shm/null: reaches 1 of 1 shipped file
       [a] reads it, unordered with writes by [b]
       chain: /dev/shm/null -> [a] -> app

    2. race on dev/null: reaches 1 of 1 shipped file
       [a] reads it, unordered with writes by [b]
       chain: dev/null -> [a] -> app

    3. host file /dev/urandom: reaches 1 of 1 shipped file
       read by [a]: it's outside the build folder and isn't pinned
       chain: /dev/urandom -> [a] -> app

    """
  expect_result(build, events, CommandResult { exit_code: 1, stdout })
}

test "a step that only writes /dev/null still has to be declared" with scenarios {
  build = "root /b\nship app\nstep a\noutputs app\n"
  events = "write a app\nwrite ghost /dev/null\n"
  expect_result(build, events, refused("trace:2: step ghost isn't in the build file"))
}
