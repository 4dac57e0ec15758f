// The chains of a cause that several steps see.
import server/scenarios { CommandResult }
import ../main { expect_result }

test "a chain starts at a step that waits for none of its others" with scenarios {
  build = """
    root /b
    ship app
    step link
    outputs app
    step check
    needs link
    outputs y
    step stamp
    outputs x
    step lint
    outputs z
    """
  events = """
    read check /etc/hostname
    read stamp /etc/hostname
    write check y
    write stamp x
    read lint x
    read lint y
    write lint z
    read link z
    write link app
    """
  stdout = """
    Found 4 possible causes of variation. 4 can reach a shipped file.

    1. race on x: reaches 1 of 1 shipped file
       [lint] reads it, unordered with writes by [stamp]
       lucky order: [lint] came after [stamp], but nothing makes it wait
       chain: x -> [lint] -> z -> [link] -> app

    2. race on y: reaches 1 of 1 shipped file
       [lint] reads it, unordered with writes by [check]
       lucky order: [lint] came after [check], but nothing makes it wait
       chain: y -> [lint] -> z -> [link] -> app

    3. race on z: reaches 1 of 1 shipped file
       [link] reads it, unordered with writes by [lint]
       lucky order: [link] came after [lint], but nothing makes it wait
       chain: z -> [link] -> app

    4. host file /etc/hostname: reaches 1 of 1 shipped file
       read by [check], [stamp]: it's outside the build folder and isn't pinned
       chain: /etc/hostname -> [stamp] -> x -> [lint] -> z -> [link] -> app

    """
  expect_result(build, events, CommandResult { exit_code: 1, stdout })
}
