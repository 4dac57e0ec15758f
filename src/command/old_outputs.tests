// Steps that add to a file that an earlier build left.
import server/scenarios { CommandResult }
import ../main { expect_result }

test "broad inputs don't hide an archive that's added to, and a source may be patched"
    with scenarios {
  build = """
    root /b
    ship lib.a
    step patch
    inputs src
    outputs src
    step ar
    needs patch
    inputs .
    outputs lib.a
    """
  events = """
    read patch src/x.c
    write patch src/x.c
    read ar src/x.c
    read ar lib.a
    write ar lib.a
    """
  stdout = """
    Found 1 possible cause of variation. 1 can reach a shipped file.

    1. leftover file lib.a: reaches 1 of 1 shipped file
       read by [ar]: this build only makes it later, so it may be from an earlier one
       chain: lib.a is itself shipped

    """
  expect_result(build, events, CommandResult { exit_code: 1, stdout })
}

test "the closest declaration says whether an updated file is a leftover" with scenarios {
  build = "root /b\nship app\nstep cc\ninputs obj/seed\noutputs obj app\n"
  events = """
    read cc obj/seed
    write cc obj/seed
    read cc obj/cache
    write cc obj/cache
    read cc obj/old.o
    write cc app
    """
  stdout = """
    Found 2 possible causes of variation. 2 can reach a shipped file.

    1. leftover file obj/cache: reaches 1 of 1 shipped file
       read by [cc]: this build only makes it later, so it may be from an earlier one
       chain: obj/cache -> [cc] -> app

    2. undeclared input obj/old.o: reaches 1 of 1 shipped file
       read by [cc]: it isn't among the step's inputs, and no earlier step wrote it
       chain: obj/old.o -> [cc] -> app

    """
  expect_result(build, events, CommandResult { exit_code: 1, stdout })
}

test "an old log that's packed is a leftover, though a later step adds to it" with scenarios {
  build = """
    root /b
    ship app.tar
    step pack
    inputs .
    outputs app.tar
    step note
    needs pack
    inputs .
    outputs build.log
    """
  events = """
    read pack build.log
    write pack app.tar
    read note build.log
    write note build.log
    """
  stdout = """
    Found 1 possible cause of variation. 1 can reach a shipped file.

    1. leftover file build.log: reaches 1 of 1 shipped file
       read by [pack], [note]: this build only makes it later, so it may be from an earlier one
       chain: build.log -> [pack] -> app.tar

    """
  expect_result(build, events, CommandResult { exit_code: 1, stdout })
}

test "an old output is one cause, which each reader accepts only for itself" with scenarios {
  build = """
    root /b
    ship dist
    step pack
    inputs build.log
    outputs dist/a
    step sum
    outputs dist/b
    step peek
    outputs dist/c
    accept build.log
    step note
    needs pack sum peek
    inputs .
    outputs build.log
    accept build.log
    step mail
    needs note
    outputs dist/d
    """
  events = """
    read pack build.log
    write pack dist/a
    read sum build.log
    write sum dist/b
    read peek build.log
    write peek dist/c
    read note build.log
    write note build.log
    read mail build.log
    write mail dist/d
    """
  stdout = """
    Found 1 possible cause of variation. 1 can reach a shipped file.

    1. leftover file build.log: reaches 2 of 4 shipped files
       read by [pack], [sum]: this build only makes it later, so it may be from an earlier one
       chain: build.log -> [pack] -> dist/a
       chain: build.log -> [sum] -> dist/b

    """
  expect_result(build, events, CommandResult { exit_code: 1, stdout })
}

// README.md lists this among the limits.
test "a file that an earlier step has patched is no old output" with scenarios {
  build = """
    root /b
    ship app.tar
    step pack
    inputs .
    outputs app.tar
    step patch
    needs pack
    inputs .
    outputs .
    step ar
    needs patch
    inputs .
    outputs lib.a
    """
  events = """
    read pack lib.a
    write pack app.tar
    read patch lib.a
    write patch lib.a
    read ar lib.a
    write ar lib.a
    """
  stdout = """
    Found 0 possible causes of variation.

    """
  expect_result(build, events, CommandResult { exit_code: 0, stdout })
}
