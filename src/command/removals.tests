// Files that are gone by the end of a build.
import server/scenarios { CommandResult }
import ../main { expect_result }

test "a gone file isn't shipped, but one that an unordered step removes is" with scenarios {
  build = """
    root /b
    ship out
    step man
    inputs man.in
    outputs out
    step zip
    needs man
    outputs out/m.gz
    step tidy
    """
  events = """
    clock man
    read man man.in
    write man out/m
    write man out/tmp
    remove man out/tmp
    write man out/index
    read zip out/m
    write zip out/m.gz
    remove zip out/m
    remove zip man.in
    remove tidy out/index
    """
  stdout = """
    Found 2 possible causes of variation. 2 can reach a shipped file.

    1. clock request in [man]: reaches 2 of 2 shipped files
       chain: clock -> [man] -> out/index
       chain: clock -> [man] -> out/m -> [zip] -> out/m.gz

    2. race on out/index: reaches 1 of 2 shipped files
       [man] writes it, unordered with writes by [tidy]
       [tidy] writes it, unordered with writes by [man]
       chain: out/index is itself shipped

    """
  expect_result(build, events, CommandResult { exit_code: 1, stdout })
}

test "a `ship` line that only covers a gone file fails the check" with scenarios {
  build = """
    root /b
    ship app lib.a
    step make
    outputs app lib.a old
    """
  events = """
    remove make old
    write make lib.a
    remove make lib.a
    write make lib.a
    write make app
    remove make app
    """
  stdout = """
    Found 0 possible causes of variation.
    The trace doesn't cover all that's declared, so causes may be missing.

    The declarations and the trace disagree:
    - app is shipped, but the build removes it
    - [make] never wrote its declared outputs: old

    """
  expect_result(build, events, CommandResult { exit_code: 1, stdout })
}

test "a file that a later step replaces with a folder is gone" with scenarios {
  build = """
    root /b
    ship out
    step a
    outputs out/app
    step b
    needs a
    outputs out/doc
    """
  events = """
    clock a
    write a out/app
    write a out/doc
    write a out/map
    write a tmp
    read b tmp
    remove b out/doc
    mkdir b out/doc
    write b out/doc/index
    """
  stdout = """
    Found 1 possible cause of variation. 1 can reach a shipped file.

    1. clock request in [a]: reaches 3 of 3 shipped files
       chain: clock -> [a] -> out/app
       chain: clock -> [a] -> out/map
       chain: clock -> [a] -> tmp -> [b] -> out/doc/index

    The declarations and the trace disagree:
    - [a] wrote undeclared outputs: out/map, tmp

    """
  expect_result(build, events, CommandResult { exit_code: 1, stdout })
}
