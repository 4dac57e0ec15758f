// The chains of a cause that several steps see.
import server/scenarios { CommandResult, run_command, write_file }
import ../main { expect_result, with_tool }

test "a chain starts at a step that waits for none of its others" with scenarios {
  build = """
    root /b
    ship app
    step link
    outputs app
    step check
    needs link
    outputs y
    step stamp
    outputs x
    step lint
    outputs z
    """
  events = """
    read check /etc/hostname
    read stamp /etc/hostname
    write check y
    write stamp x
    read lint x
    read lint y
    write lint z
    read link z
    write link app
    """
  stdout = """
    Found 4 possible causes of variation. 4 can reach a shipped file.

    1. race on x: reaches 1 of 1 shipped file
       [lint] reads it, unordered with writes by [stamp]
       lucky order: [lint] came after [stamp], but nothing makes it wait
       chain: x -> [lint] -> z -> [link] -> app

    2. race on y: reaches 1 of 1 shipped file
       [lint] reads it, unordered with writes by [check]
       lucky order: [lint] came after [check], but nothing makes it wait
       chain: y -> [lint] -> z -> [link] -> app

    3. race on z: reaches 1 of 1 shipped file
       [link] reads it, unordered with writes by [lint]
       lucky order: [link] came after [lint], but nothing makes it wait
       chain: z -> [link] -> app

    4. host file /etc/hostname: reaches 1 of 1 shipped file
       read by [check], [stamp]: it's outside the build folder and isn't pinned
       chain: /etc/hostname -> [stamp] -> x -> [lint] -> z -> [link] -> app

    """
  expect_result(build, events, CommandResult { exit_code: 1, stdout })
}

test "chains of one length are in the order of their first steps, and then of their files"
    with scenarios {
  build = """
    root /b
    ship out
    step a
    outputs out/a x
    step b
    outputs out/b
    step link
    needs a
    outputs out
    """
  events = """
    read b /etc/hostname
    write b out/b
    read a /etc/hostname
    write a x
    write a out/a
    read link x
    write link out/4
    write link out/3
    write link out/2
    write link out/1
    """
  first_five = """
    Found 1 possible cause of variation. 1 can reach a shipped file.

    1. host file /etc/hostname: reaches 6 of 6 shipped files
       read by [a], [b]: it's outside the build folder and isn't pinned
       chain: /etc/hostname -> [a] -> out/a
       chain: /etc/hostname -> [b] -> out/b
       chain: /etc/hostname -> [a] -> x -> [link] -> out/1
       chain: /etc/hostname -> [a] -> x -> [link] -> out/2
       chain: /etc/hostname -> [a] -> x -> [link] -> out/3
    """
  with_tool(() => {
    write_file("build", build)
    write_file("trace", events)
    shortened = "{first_five}\n   and 1 more chain, which --all shows\n"
    expect run_command("build -", input: events)
      == CommandResult { exit_code: 1, stdout: shortened }

    whole = "{first_five}\n   chain: /etc/hostname -> [a] -> x -> [link] -> out/4\n"
    expect run_command("--all build trace") == CommandResult { exit_code: 1, stdout: whole }
  })
}
