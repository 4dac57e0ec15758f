// The `accept` and `accept-clock` lines.
import server/scenarios { CommandResult }
import ../main { expect_result }

test "a build passes once its step accepts every cause" with scenarios {
  build = """
    root /b
    ship app.tar
    step pack
    inputs data
    outputs app.tar
    accept data
    accept /etc/passwd /no/such
    accept-clock
    accept-clock
    """
  events = """
    list pack data
    list pack data/img
    read pack data/img/a
    read pack /etc/passwd
    clock pack
    clock pack
    write pack app.tar
    """
  stdout = "Found 0 possible causes of variation.\nLeft out 4 accepted causes.\n"
  expect_result(build, events, CommandResult { exit_code: 0, stdout })
}

test "a cause that only some steps accept stays with the others" with scenarios {
  build = """
    root /b
    ship out
    step cc
    outputs out/app out/lib
    accept /etc/hostname
    step doc
    outputs out/doc
    step check
    needs cc
    """
  events = """
    read cc /etc/hostname
    write cc out/app
    write cc out/lib
    read doc /etc/timezone
    write doc out/doc
    read check /etc/hostname
    read check out/app
    """
  stdout = """
    Found 2 possible causes of variation. 1 can reach a shipped file.

    1. host file /etc/timezone: reaches 1 of 3 shipped files
       read by [doc]: it's outside the build folder and isn't pinned
       chain: /etc/timezone -> [doc] -> out/doc

    2. host file /etc/hostname: reaches no shipped file
       read by [check]: it's outside the build folder and isn't pinned

    """
  expect_result(build, events, CommandResult { exit_code: 1, stdout })
}

test "another cause is followed through an accepted listing" with scenarios {
  build = """
    root /b
    ship app
    step cc
    outputs obj
    step link
    needs cc
    outputs app
    accept obj
    accept-clock
    """
  events = "clock cc\nwrite cc obj/a.o\nlist link obj\nwrite link app\n"
  stdout = """
    Found 1 possible cause of variation. 1 can reach a shipped file.
    Left out 1 accepted cause.

    1. clock request in [cc]: reaches 1 of 1 shipped file
       chain: clock -> [cc] -> obj/ -> [link] -> app

    """
  expect_result(build, events, CommandResult { exit_code: 1, stdout })
}

test "accepted paths are spelled as pins are, and cover what they would" with scenarios {
  build = "root /usr/src/p\nship app\nstep py\noutputs app\naccept /usr ../p/./doc/ clock\n"
  events = """
    list py /usr/lib/python3
    list py /usr/src/p/doc
    list py docs
    clock py
    write py app
    """
  stdout = """
    Found 2 possible causes of variation. 2 can reach a shipped file.
    Left out 2 accepted causes.

    1. clock request in [py]: reaches 1 of 1 shipped file
       chain: clock -> [py] -> app

    2. listing of docs/: reaches 1 of 1 shipped file
       listed by [py]: the order of its names depends on the file system
       chain: docs/ -> [py] -> app

    """
  expect_result(build, events, CommandResult { exit_code: 1, stdout })
}

test "accepting every cause doesn't excuse a gap in the trace" with scenarios {
  build = "root /b\nship lib.a\nstep ar\noutputs lib.a lib.map\naccept .\n"
  events = "read ar x.o\nread ar lib.a\nwrite ar lib.a\n"
  stdout = """
    Found 0 possible causes of variation.
    Left out 2 accepted causes.
    The trace doesn't cover all that's declared, so causes may be missing.

    The declarations and the trace disagree:
    - [ar] never wrote its declared outputs: lib.map

    """
  expect_result(build, events, CommandResult { exit_code: 1, stdout })
}
