// Making folders, and writing into them.
import server/scenarios { CommandResult }
import ../main { expect_result }

test "a step that relies on another's mkdir is flagged" with scenarios {
  build = """
    root /b
    ship app
    step dirs
    outputs obj
    step cc
    outputs obj/x.o
    step link
    needs cc
    outputs app
    """
  events = "mkdir dirs obj\nwrite cc obj/x.o\nread link obj/x.o\nwrite link app\n"
  stdout = """
    Found 1 possible cause of variation. 1 can reach a shipped file.

    1. race on obj/: reaches 1 of 1 shipped file
       [cc] writes into it, unordered with its making or removal by [dirs]
       lucky order: [cc] came after [dirs], but nothing makes it wait
       chain: obj/ -> [cc] -> obj/x.o -> [link] -> app

    """
  expect_result(build, events, CommandResult { exit_code: 1, stdout })
}

test "steps that are sure of a folder don't race, and pass nothing through it" with scenarios {
  build = """
    root /b
    ship out
    step dirs
    outputs out
    step a
    outputs out/a
    step b
    needs dirs
    outputs out/b
    """
  events = "clock dirs\nmkdir dirs out\nmkdir a /b/out/\nwrite a out/a\nwrite b out/b\n"
  stdout = """
    Found 1 possible cause of variation. 0 can reach a shipped file.

    1. clock request in [dirs]: reaches no shipped file

    """
  expect_result(build, events, CommandResult { exit_code: 0, stdout })
}

test "a mkdir comes too late after one below it" with scenarios {
  build = "root /b\nship out\nstep cc\noutputs out/app\nstep doc\noutputs out/man/app.1\n"
  events = """
    mkdir cc out
    write cc out/app
    mkdir doc out/man
    mkdir doc out
    write doc out/man/app.1
    """
  stdout = """
    Found 1 possible cause of variation. 1 can reach a shipped file.

    1. race on out/: reaches 1 of 2 shipped files
       [doc] writes into it, unordered with its making or removal by [cc]
       lucky order: [doc] came after [cc], but nothing makes it wait
       chain: out/ -> [doc] -> out/man/app.1

    """
  expect_result(build, events, CommandResult { exit_code: 1, stdout })
}

test "nothing excuses a race with a folder's removal" with scenarios {
  build = """
    root /b
    ship app
    step dirs
    step cc
    needs dirs
    outputs app
    step clean
    needs dirs
    """
  events = "mkdir dirs tmp\nmkdir cc tmp\nwrite cc tmp/deep/x.s\nwrite cc app\nwrite clean tmp\n"
  stdout = """
    Found 2 possible causes of variation. 1 can reach a shipped file.

    1. race on tmp/: reaches 1 of 1 shipped file
       [cc] writes into it, unordered with its making or removal by [clean]
       chain: tmp/ -> [cc] -> app

    2. race on tmp: reaches no shipped file
       [cc] writes it, unordered with writes by [clean]
       [clean] writes it, unordered with writes by [cc]

    """
  expect_result(build, events, CommandResult { exit_code: 1, stdout })
}

test "a folder has one race, with its listings first" with scenarios {
  build = """
    root /b
    ship app
    step dirs
    step cc
    outputs obj/x.o
    step link
    needs cc
    outputs app
    """
  events = "mkdir dirs obj\nwrite cc obj/x.o\nlist link obj\nwrite link app\n"
  stdout = """
    Found 2 possible causes of variation. 2 can reach a shipped file.

    1. race on obj/: reaches 1 of 1 shipped file
       [link] lists it, unordered with writes to or below it by [dirs]
       lucky order: [link] came after [dirs], but nothing makes it wait
       [cc] writes into it, unordered with its making or removal by [dirs]
       lucky order: [cc] came after [dirs], but nothing makes it wait
       chain: obj/ -> [link] -> app

    2. listing of obj/: reaches 1 of 1 shipped file
       listed by [link]: the order of its names depends on the file system
       chain: obj/ -> [link] -> app

    """
  expect_result(build, events, CommandResult { exit_code: 1, stdout })
}

test "a tree of empty folders doesn't satisfy a `ship` line" with scenarios {
  build = "root /b\nship dist\nstep install\noutputs dist\n"
  events = "mkdir install dist\nmkdir install dist/bin\n"
  stdout = """
    Found 0 possible causes of variation.
    The trace doesn't cover all that's declared, so causes may be missing.

    The declarations and the trace disagree:
    - dist is shipped, but no step wrote it and no pin names it

    """
  expect_result(build, events, CommandResult { exit_code: 1, stdout })
}

test "a removal below a folder writes into it" with scenarios {
  build = """
    root /b
    ship app
    step dirs
    outputs obj
    step cc
    outputs app
    """
  events = """
    mkdir dirs obj
    remove cc obj/old.o
    write cc app
    """
  stdout = """
    Found 1 possible cause of variation. 1 can reach a shipped file.

    1. race on obj/: reaches 1 of 1 shipped file
       [cc] writes into it, unordered with its making or removal by [dirs]
       lucky order: [cc] came after [dirs], but nothing makes it wait
       chain: obj/ -> [cc] -> app

    """
  expect_result(build, events, CommandResult { exit_code: 1, stdout })
}
