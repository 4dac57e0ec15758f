// These tests run the real main on a simulated machine.
import server/scenarios { CommandResult, read_file, run_command, write_file }

const build_file = "root /b\nship app\npin /usr\nstep gen\noutputs a.h\nstep cc\noutputs app\n"
const trace_file = "write gen a.h\nread cc 'a.h'\nread cc /usr/bin/cc\nwrite cc app\n"

fn with_tool(scene: fn()) {
  scenarios.run(
    main,
    autostart: false,
    files: [("build", build_file), ("trace", trace_file)],
    scene,
  )
}

test "a race fails the check until the dependency is declared" with scenarios {
  with_tool(() => {
    expect run_command("build trace").exit_code == 1
    write_file("build", build_file + "needs gen\n")
    clean = CommandResult { stdout: "Found 0 possible causes of variation.\n" }
    expect run_command("build trace") == clean
    expect run_command("build -", input: trace_file) == clean
  })
}

const example_build: [u8] = embed "../example/hello.build"
const example_trace: [u8] = embed "../example/hello.trace"
const example_report: [u8] = embed "../example/hello.report"

test "the example in the README" with scenarios {
  with_tool(() => {
    write_file("build", example_build)
    write_file("trace", example_trace)
    expect run_command("build trace")
      == CommandResult { exit_code: 1, stdout: example_report.utf8_lossy() }
  })
}

test "lists stop at five items, unless --all is given" with scenarios {
  first_five = """
    Found 1 possible cause of variation. 1 can reach a shipped file.

    1. clock request in [a]: reaches 6 of 6 shipped files
       chain: clock -> [a] -> out/1
       chain: clock -> [a] -> out/2
       chain: clock -> [a] -> out/3
       chain: clock -> [a] -> out/4
       chain: clock -> [a] -> out/5
    """
  var events = "clock a"
  for n in 1..=6 { events.add("\nwrite a out/{n}") }
  with_tool(() => {
    write_file("build", "root /b\nship out\nstep a\noutputs out\n")
    write_file("trace", events)
    shortened = "{first_five}\n   and 1 more chain, which --all shows\n"
    expect run_command("build trace") == CommandResult { exit_code: 1, stdout: shortened }

    whole = "{first_five}\n   chain: clock -> [a] -> out/6\n"
    for command in ["--all build trace", "build trace -a"] {
      expect run_command(command) == CommandResult { exit_code: 1, stdout: whole }
    }
  })
}

fn refused(message: Str) -> CommandResult {
  CommandResult { exit_code: 2, stderr: "buildcheck: {message}\n" }
}

test "input that can't be read or understood gets no report" with scenarios {
  with_tool(() => {
    expect run_command("x trace") == refused(`"x": no such file or folder`)
    expect run_command("build x") == refused(`"x": no such file or folder`)
    expect run_command("build -") == refused("-: the trace has no events")
    expect run_command("build").exit_code == 2

    write_file("trace", trace_file + "clock ld")
    expect run_command("build trace") == refused("trace:5: step ld isn't in the build file")
    write_file("build", build_file + "step cc")
    expect run_command("build trace") == refused("build:8: step cc is declared twice")
  })
}

// Changes one byte of a valid input, or cuts the input short there.
test "damaged input gets a report or a refusal" (is_trace: Bool, position: u16, new_byte: u8?)
    with scenarios {
  (name, text) = if is_trace { ("trace", trace_file) } else { ("build", build_file) }
  var input = copy text.bytes
  index = Int(position) % input.size
  if new_byte is some(byte) { input[index] = byte } else { input.truncate(index) }
  with_tool(() => {
    write_file(name, input)
    outcome = run_command("build trace")
    expect if outcome.stdout.is_empty() {
      outcome.exit_code == 2
    } else {
      outcome.exit_code is 0 | 1
    }
  })
}

fn expect_result(build: Str, events: Str, expected: CommandResult) {
  with_tool(() => {
    write_file("build", build)
    write_file("trace", events)
    expect run_command("build trace") == expected
  })
}

test "nothing passes through /dev/null, so a real cause comes first" with scenarios {
  build = """
    root /b
    ship out
    step check
    step doc
    outputs out/doc
    step install
    outputs out/a out/b
    """
  events = """
    clock check
    write check /dev/null
    read doc /etc/hostname
    write doc out/doc
    read install /dev/null
    write install out/a
    write install out/b
    """
  stdout = """
    Found 2 possible causes of variation. 1 can reach a shipped file.

    1. host file /etc/hostname: reaches 1 of 3 shipped files
       read by [doc]: it's outside the build folder and isn't pinned
       chain: /etc/hostname -> [doc] -> out/doc

    2. clock request in [check]: reaches no shipped file

    """
  expect_result(build, events, CommandResult { exit_code: 1, stdout })
}

test "no spelling of /dev/null or /dev/zero is a cause" with scenarios {
  build = "root /b\nship out\nstep a\noutputs out/a\nstep b\noutputs out/b\n"
  events = """
    write a /dev/null
    read a /dev/zero
    write a out/a
    write b ../dev/null
    read b /dev//./zero
    write b out/b
    """
  stdout = "Found 0 possible causes of variation.\n"
  expect_result(build, events, CommandResult { exit_code: 0, stdout })
}

test "a chain runs through the real files, and not through a pinned /dev/null" with scenarios {
  build = """
    root /b
    ship app
    pin /dev/null
    step configure
    outputs config.h
    step compile
    needs configure
    outputs a.o
    step link
    needs compile
    outputs app
    """
  events = """
    read configure /etc/hostname
    write configure /dev/null
    write configure config.h
    read compile config.h
    write compile a.o
    read link /dev/null
    read link a.o
    write link app
    """
  stdout = """
    Found 1 possible cause of variation. 1 can reach a shipped file.

    1. host file /etc/hostname: reaches 1 of 1 shipped file
       read by [configure]: it's outside the build folder and isn't pinned
       chain: /etc/hostname -> [configure] -> config.h -> [compile] -> a.o -> [link] -> app

    """
  expect_result(build, events, CommandResult { exit_code: 1, stdout })
}

test "a write to /dev/null is an event, and satisfies an output that names it" with scenarios {
  build = "root /b\nship app\nstep a\noutputs app\nstep probe\noutputs /dev/null\n"
  events = "write a /dev/null\nwrite a app\nwrite probe /dev/null\n"
  stdout = "Found 0 possible causes of variation.\n"
  expect_result(build, events, CommandResult { exit_code: 0, stdout })
}

test "a write to /dev/zero doesn't reach a step that lists /dev" with scenarios {
  build = "root /b\nship app\nstep a\noutputs app\nstep b\n"
  events = "clock b\nwrite b /dev/zero\nlist a /dev\nwrite a app\n"
  stdout = """
    Found 2 possible causes of variation. 1 can reach a shipped file.

    1. listing of /dev/: reaches 1 of 1 shipped file
       listed by [a]: the order of its names depends on the file system
       chain: /dev/ -> [a] -> app

    2. clock request in [b]: reaches no shipped file

    """
  expect_result(build, events, CommandResult { exit_code: 1, stdout })
}

test "other devices, and other files called null, are ordinary files" with scenarios {
  build = "root /b\nship app\nstep a\noutputs app\nstep b\noutputs /dev/shm/null dev/null\n"
  events = """
    read a /dev/urandom
    read a /dev/shm/null
    read a dev/null
    write a app
    write b /dev/shm/null
    write b dev/null
    """
  stdout = """
    Found 3 possible causes of variation. 3 can reach a shipped file.

    1. race on /dev/shm/null: reaches 1 of 1 shipped file
       [a] reads it, unordered with writes by [b]
       chain: /dev/shm/null -> [a] -> app

    2. race on dev/null: reaches 1 of 1 shipped file
       [a] reads it, unordered with writes by [b]
       chain: dev/null -> [a] -> app

    3. host file /dev/urandom: reaches 1 of 1 shipped file
       read by [a]: it's outside the build folder and isn't pinned
       chain: /dev/urandom -> [a] -> app

    """
  expect_result(build, events, CommandResult { exit_code: 1, stdout })
}

test "a step that only writes /dev/null still has to be declared" with scenarios {
  build = "root /b\nship app\nstep a\noutputs app\n"
  events = "write a app\nwrite ghost /dev/null\n"
  expect_result(build, events, refused("trace:2: step ghost isn't in the build file"))
}

test "a name that isn't UTF-8 can be pinned as the report prints it" with scenarios {
  with_tool(() => {
    write_file("build", "root /b\nship app\nstep a\noutputs app\n")
    write_file("trace", concat(["read a /caf", [0xe9], "\nwrite a app\n"]))
    name = `$'/caf\xe9'`
    expect run_command("build trace").stdout.contains("host file {name}:")

    write_file("build", "root /b\nship app\npin {name}\nstep a\noutputs app\n")
    expect run_command("build trace")
      == CommandResult { stdout: "Found 0 possible causes of variation.\n" }
  })
}

test "a race isn't hidden by quoting a character a byte at a time" with scenarios {
  with_tool(() => {
    write_file("build", "root /b\nship app\nstep a\noutputs app\nstep b\n")
    write_file("trace", concat([
      "write a app\nwrite a café\nwrite b caf",
      ['\\', 0xc3, '\\', 0xa9],
    ]))
    outcome = run_command("build trace")
    expect outcome.exit_code == 1 and outcome.stdout.contains("race on 'café'")
  })
}

test "a trace whose end was lost to a run of NULs gets no report" with scenarios {
  build = "root /b\nship out\nstep a\noutputs out\n"
  events = "write a out/app\nwrite a out/ma" + "\u{0}".repeat(40)
  expect_result(build, events, refused("trace:2: the line has a NUL byte"))
}

test "a NUL anywhere in either input is refused, with its line" (is_trace: Bool, position: u16)
    with scenarios {
  (name, text) = if is_trace { ("trace", trace_file) } else { ("build", build_file) }
  var input = concat(["# A comment may have swallowed the lines after it.\n", text])
  index = Int(position) % input.size
  input[index] = 0
  line = input[..index].count(byte => byte == '\n') + 1
  with_tool(() => {
    write_file(name, input)
    expect run_command("build trace") == refused("{name}:{line}: the line has a NUL byte")
  })
}

test "a step that relies on another's mkdir is flagged" with scenarios {
  build = """
    root /b
    ship app
    step dirs
    outputs obj
    step cc
    outputs obj/x.o
    step link
    needs cc
    outputs app
    """
  events = "mkdir dirs obj\nwrite cc obj/x.o\nread link obj/x.o\nwrite link app\n"
  stdout = """
    Found 1 possible cause of variation. 1 can reach a shipped file.

    1. race on obj/: reaches 1 of 1 shipped file
       [cc] writes into it, unordered with its making or removal by [dirs]
       lucky order: [cc] came after [dirs], but nothing makes it wait
       chain: obj/ -> [cc] -> obj/x.o -> [link] -> app

    """
  expect_result(build, events, CommandResult { exit_code: 1, stdout })
}

test "steps that are sure of a folder don't race, and pass nothing through it" with scenarios {
  build = """
    root /b
    ship out
    step dirs
    outputs out
    step a
    outputs out/a
    step b
    needs dirs
    outputs out/b
    """
  events = "clock dirs\nmkdir dirs out\nmkdir a /b/out/\nwrite a out/a\nwrite b out/b\n"
  stdout = """
    Found 1 possible cause of variation. 0 can reach a shipped file.

    1. clock request in [dirs]: reaches no shipped file

    """
  expect_result(build, events, CommandResult { exit_code: 0, stdout })
}

test "a mkdir comes too late after one below it" with scenarios {
  build = "root /b\nship out\nstep cc\noutputs out/app\nstep doc\noutputs out/man/app.1\n"
  events = """
    mkdir cc out
    write cc out/app
    mkdir doc out/man
    mkdir doc out
    write doc out/man/app.1
    """
  stdout = """
    Found 1 possible cause of variation. 1 can reach a shipped file.

    1. race on out/: reaches 1 of 2 shipped files
       [doc] writes into it, unordered with its making or removal by [cc]
       lucky order: [doc] came after [cc], but nothing makes it wait
       chain: out/ -> [doc] -> out/man/app.1

    """
  expect_result(build, events, CommandResult { exit_code: 1, stdout })
}

test "nothing excuses a race with a folder's removal" with scenarios {
  build = """
    root /b
    ship app
    step dirs
    step cc
    needs dirs
    outputs app
    step clean
    needs dirs
    """
  events = "mkdir dirs tmp\nmkdir cc tmp\nwrite cc tmp/deep/x.s\nwrite cc app\nwrite clean tmp\n"
  stdout = """
    Found 2 possible causes of variation. 1 can reach a shipped file.

    1. race on tmp/: reaches 1 of 1 shipped file
       [cc] writes into it, unordered with its making or removal by [clean]
       chain: tmp/ -> [cc] -> app

    2. race on tmp: reaches no shipped file
       [cc] writes it, unordered with writes by [clean]
       [clean] writes it, unordered with writes by [cc]

    """
  expect_result(build, events, CommandResult { exit_code: 1, stdout })
}

test "a folder has one race, with its listings first" with scenarios {
  build = """
    root /b
    ship app
    step dirs
    step cc
    outputs obj/x.o
    step link
    needs cc
    outputs app
    """
  events = "mkdir dirs obj\nwrite cc obj/x.o\nlist link obj\nwrite link app\n"
  stdout = """
    Found 2 possible causes of variation. 2 can reach a shipped file.

    1. race on obj/: reaches 1 of 1 shipped file
       [link] lists it, unordered with writes to or below it by [dirs]
       lucky order: [link] came after [dirs], but nothing makes it wait
       [cc] writes into it, unordered with its making or removal by [dirs]
       lucky order: [cc] came after [dirs], but nothing makes it wait
       chain: obj/ -> [link] -> app

    2. listing of obj/: reaches 1 of 1 shipped file
       listed by [link]: the order of its names depends on the file system
       chain: obj/ -> [link] -> app

    """
  expect_result(build, events, CommandResult { exit_code: 1, stdout })
}

test "a tree of empty folders doesn't satisfy a `ship` line" with scenarios {
  build = "root /b\nship dist\nstep install\noutputs dist\n"
  events = "mkdir install dist\nmkdir install dist/bin\n"
  stdout = """
    Found 0 possible causes of variation.
    The trace doesn't cover all that's declared, so causes may be missing.

    The declarations and the trace disagree:
    - dist is shipped, but no step wrote it and no pin names it

    """
  expect_result(build, events, CommandResult { exit_code: 1, stdout })
}

test "broad inputs don't hide an archive that's added to, and a source may be patched"
    with scenarios {
  build = """
    root /b
    ship lib.a
    step patch
    inputs src
    outputs src
    step ar
    needs patch
    inputs .
    outputs lib.a
    """
  events = """
    read patch src/x.c
    write patch src/x.c
    read ar src/x.c
    read ar lib.a
    write ar lib.a
    """
  stdout = """
    Found 1 possible cause of variation. 1 can reach a shipped file.

    1. leftover file lib.a: reaches 1 of 1 shipped file
       read by [ar]: this build only makes it later, so it may be from an earlier one
       chain: lib.a is itself shipped

    """
  expect_result(build, events, CommandResult { exit_code: 1, stdout })
}

test "the closest declaration says whether an updated file is a leftover" with scenarios {
  build = "root /b\nship app\nstep cc\ninputs obj/seed\noutputs obj app\n"
  events = """
    read cc obj/seed
    write cc obj/seed
    read cc obj/cache
    write cc obj/cache
    read cc obj/old.o
    write cc app
    """
  stdout = """
    Found 2 possible causes of variation. 2 can reach a shipped file.

    1. leftover file obj/cache: reaches 1 of 1 shipped file
       read by [cc]: this build only makes it later, so it may be from an earlier one
       chain: obj/cache -> [cc] -> app

    2. undeclared input obj/old.o: reaches 1 of 1 shipped file
       read by [cc]: it isn't among the step's inputs, and no earlier step wrote it
       chain: obj/old.o -> [cc] -> app

    """
  expect_result(build, events, CommandResult { exit_code: 1, stdout })
}

test "a gone file isn't shipped, but one that an unordered step removes is" with scenarios {
  build = """
    root /b
    ship out
    step man
    inputs man.in
    outputs out
    step zip
    needs man
    outputs out/m.gz
    step tidy
    """
  events = """
    clock man
    read man man.in
    write man out/m
    write man out/tmp
    remove man out/tmp
    write man out/index
    read zip out/m
    write zip out/m.gz
    remove zip out/m
    remove zip man.in
    remove tidy out/index
    """
  stdout = """
    Found 2 possible causes of variation. 2 can reach a shipped file.

    1. clock request in [man]: reaches 2 of 2 shipped files
       chain: clock -> [man] -> out/index
       chain: clock -> [man] -> out/m -> [zip] -> out/m.gz

    2. race on out/index: reaches 1 of 2 shipped files
       [man] writes it, unordered with writes by [tidy]
       [tidy] writes it, unordered with writes by [man]
       chain: out/index is itself shipped

    """
  expect_result(build, events, CommandResult { exit_code: 1, stdout })
}

test "a `ship` line that only covers a gone file fails the check" with scenarios {
  build = """
    root /b
    ship app lib.a
    step make
    outputs app lib.a old
    """
  events = """
    remove make old
    write make lib.a
    remove make lib.a
    write make lib.a
    write make app
    remove make app
    """
  stdout = """
    Found 0 possible causes of variation.
    The trace doesn't cover all that's declared, so causes may be missing.

    The declarations and the trace disagree:
    - app is shipped, but the build removes it
    - [make] never wrote its declared outputs: old

    """
  expect_result(build, events, CommandResult { exit_code: 1, stdout })
}

test "a build passes once its step accepts every cause" with scenarios {
  build = """
    root /b
    ship app.tar
    step pack
    inputs data
    outputs app.tar
    accept data
    accept /etc/passwd /no/such
    accept-clock
    accept-clock
    """
  events = """
    list pack data
    list pack data/img
    read pack data/img/a
    read pack /etc/passwd
    clock pack
    clock pack
    write pack app.tar
    """
  stdout = "Found 0 possible causes of variation.\nLeft out 4 accepted causes.\n"
  expect_result(build, events, CommandResult { exit_code: 0, stdout })
}

test "a cause that only some steps accept stays with the others" with scenarios {
  build = """
    root /b
    ship out
    step cc
    outputs out/app out/lib
    accept /etc/hostname
    step doc
    outputs out/doc
    step check
    needs cc
    """
  events = """
    read cc /etc/hostname
    write cc out/app
    write cc out/lib
    read doc /etc/timezone
    write doc out/doc
    read check /etc/hostname
    read check out/app
    """
  stdout = """
    Found 2 possible causes of variation. 1 can reach a shipped file.

    1. host file /etc/timezone: reaches 1 of 3 shipped files
       read by [doc]: it's outside the build folder and isn't pinned
       chain: /etc/timezone -> [doc] -> out/doc

    2. host file /etc/hostname: reaches no shipped file
       read by [check]: it's outside the build folder and isn't pinned

    """
  expect_result(build, events, CommandResult { exit_code: 1, stdout })
}

test "another cause is followed through an accepted listing" with scenarios {
  build = """
    root /b
    ship app
    step cc
    outputs obj
    step link
    needs cc
    outputs app
    accept obj
    accept-clock
    """
  events = "clock cc\nwrite cc obj/a.o\nlist link obj\nwrite link app\n"
  stdout = """
    Found 1 possible cause of variation. 1 can reach a shipped file.
    Left out 1 accepted cause.

    1. clock request in [cc]: reaches 1 of 1 shipped file
       chain: clock -> [cc] -> obj/ -> [link] -> app

    """
  expect_result(build, events, CommandResult { exit_code: 1, stdout })
}

test "accepted paths are spelled as pins are, and cover what they would" with scenarios {
  build = "root /usr/src/p\nship app\nstep py\noutputs app\naccept /usr ../p/./doc/ clock\n"
  events = """
    list py /usr/lib/python3
    list py /usr/src/p/doc
    list py docs
    clock py
    write py app
    """
  stdout = """
    Found 2 possible causes of variation. 2 can reach a shipped file.
    Left out 2 accepted causes.

    1. clock request in [py]: reaches 1 of 1 shipped file
       chain: clock -> [py] -> app

    2. listing of docs/: reaches 1 of 1 shipped file
       listed by [py]: the order of its names depends on the file system
       chain: docs/ -> [py] -> app

    """
  expect_result(build, events, CommandResult { exit_code: 1, stdout })
}

test "accepting every cause doesn't excuse a gap in the trace" with scenarios {
  build = "root /b\nship lib.a\nstep ar\noutputs lib.a lib.map\naccept .\n"
  events = "read ar x.o\nread ar lib.a\nwrite ar lib.a\n"
  stdout = """
    Found 0 possible causes of variation.
    Left out 2 accepted causes.
    The trace doesn't cover all that's declared, so causes may be missing.

    The declarations and the trace disagree:
    - [ar] never wrote its declared outputs: lib.map

    """
  expect_result(build, events, CommandResult { exit_code: 1, stdout })
}

test "`accept` is refused before the first step" with scenarios {
  build = "root /b\nship app\naccept /etc\nstep cc\noutputs app\n"
  message = "build:3: `accept` has to come after a `step` line"
  expect_result(build, "write cc app\n", refused(message))
}

test "`accept-clock` is refused with a word after it" with scenarios {
  build = "root /b\nship app\nstep cc\naccept /etc\naccept-clock cc\noutputs app\n"
  message = "build:5: expected nothing after `accept-clock`"
  expect_result(build, "write cc app\n", refused(message))
}

test "an old log that's packed is a leftover, though a later step adds to it" with scenarios {
  build = """
    root /b
    ship app.tar
    step pack
    inputs .
    outputs app.tar
    step note
    needs pack
    inputs .
    outputs build.log
    """
  events = """
    read pack build.log
    write pack app.tar
    read note build.log
    write note build.log
    """
  stdout = """
    Found 1 possible cause of variation. 1 can reach a shipped file.

    1. leftover file build.log: reaches 1 of 1 shipped file
       read by [pack], [note]: this build only makes it later, so it may be from an earlier one
       chain: build.log -> [pack] -> app.tar

    """
  expect_result(build, events, CommandResult { exit_code: 1, stdout })
}

test "an old output is one cause, which each reader accepts only for itself" with scenarios {
  build = """
    root /b
    ship dist
    step pack
    inputs build.log
    outputs dist/a
    step sum
    outputs dist/b
    step peek
    outputs dist/c
    accept build.log
    step note
    needs pack sum peek
    inputs .
    outputs build.log
    accept build.log
    step mail
    needs note
    outputs dist/d
    """
  events = """
    read pack build.log
    write pack dist/a
    read sum build.log
    write sum dist/b
    read peek build.log
    write peek dist/c
    read note build.log
    write note build.log
    read mail build.log
    write mail dist/d
    """
  stdout = """
    Found 1 possible cause of variation. 1 can reach a shipped file.

    1. leftover file build.log: reaches 2 of 4 shipped files
       read by [pack], [sum]: this build only makes it later, so it may be from an earlier one
       chain: build.log -> [pack] -> dist/a
       chain: build.log -> [sum] -> dist/b

    """
  expect_result(build, events, CommandResult { exit_code: 1, stdout })
}

test "a chain starts at a step that waits for none of its others" with scenarios {
  build = """
    root /b
    ship app
    step link
    outputs app
    step check
    needs link
    outputs y
    step stamp
    outputs x
    step lint
    outputs z
    """
  events = """
    read check /etc/hostname
    read stamp /etc/hostname
    write check y
    write stamp x
    read lint x
    read lint y
    write lint z
    read link z
    write link app
    """
  stdout = """
    Found 4 possible causes of variation. 4 can reach a shipped file.

    1. race on x: reaches 1 of 1 shipped file
       [lint] reads it, unordered with writes by [stamp]
       lucky order: [lint] came after [stamp], but nothing makes it wait
       chain: x -> [lint] -> z -> [link] -> app

    2. race on y: reaches 1 of 1 shipped file
       [lint] reads it, unordered with writes by [check]
       lucky order: [lint] came after [check], but nothing makes it wait
       chain: y -> [lint] -> z -> [link] -> app

    3. race on z: reaches 1 of 1 shipped file
       [link] reads it, unordered with writes by [lint]
       lucky order: [link] came after [lint], but nothing makes it wait
       chain: z -> [link] -> app

    4. host file /etc/hostname: reaches 1 of 1 shipped file
       read by [check], [stamp]: it's outside the build folder and isn't pinned
       chain: /etc/hostname -> [stamp] -> x -> [lint] -> z -> [link] -> app

    """
  expect_result(build, events, CommandResult { exit_code: 1, stdout })
}

// Each folder here has a build file, its logs and any output that's expected.
const strace_cases = embed "strace/cases/"

const clock_warning = "buildcheck: warning: strace misses most clock requests\n"

fn with_case(case: Str, scene: fn()) {
  with_tool(() => {
    for (path, contents) in strace_cases {
      if path.strip_prefix("{case}/") is some(name) { write_file(name, contents) }
    }

    scene()
  })
}

fn case_output() -> Text { read_file("output") else panic("the case has output") }

fn expect_same_report_as_events() {
  printed = run_command("--strace --events build logs")
  expect printed.exit_code == 0
  from_trace = run_command("--all build -", input: printed.stdout)
  from_logs = run_command("--all --strace build logs")
  expect (from_logs.exit_code, from_logs.stdout) == (from_trace.exit_code, from_trace.stdout)
}

fn expect_failing_report(case: Str) {
  with_case(case, () => {
    expect run_command("--strace build logs")
      == CommandResult { exit_code: 1, stdout: case_output(), stderr: clock_warning }
    expect_same_report_as_events()
  })
}

test "logs get a report, with a warning about clocks" with scenarios {
  with_tool(() => {
    write_file("build", "root /b\nship app\nstep cc\noutputs app\n")
    write_file("logs/cc.strace", log_of(`creat("app", 0777) = 3</b/app>`))
    expect run_command("--strace build logs")
      == CommandResult { stdout: "Found 0 possible causes of variation.\n", stderr: clock_warning }
  })
}

test "logs show a race and a run of date, and that both steps made sure of a folder"
    with scenarios {
  expect_failing_report("stamp")
}

test "steps that are recorded from a terminal don't race on it" with scenarios {
  expect_failing_report("terminal")
}

test "a glob races with the making of its folder, even if it runs first" with scenarios {
  expect_failing_report("glob_first")
}

test "--events prints the logs as a trace" with scenarios {
  case = each(
    "working_folders",
    "failed_calls",
    "removed_first",
    "folder_rename",
    "missing_folders",
    "long_paths",
    "more_options",
  )
  with_case(case, () => {
    expect run_command("--strace --events build logs") == CommandResult { stdout: case_output() }
    expect_same_report_as_events()
  })
}

test "a log that's cut short gets no output" with scenarios {
  command = "--strace {each("", "--events")} build logs"
  message = "the log is cut short: it doesn't show its first process exiting with 0"
  with_case("cut_short", () => {
    expect run_command(command) == refused("logs/cc.strace: {message}")
  })
}

test "a faulty line is named with its log" with scenarios {
  with_case("without_y", () => {
    expect run_command("--strace --events build logs/")
      == refused("logs/cc.strace:2: a file descriptor has no path: record it with strace -y")
  })
}

fn log_of(call: Str) -> Text { "7 1.000001 {call}\n7 1.000002 +++ exited with 0 +++\n" }

test "only logs are read, and each has to be of a declared step" with scenarios {
  with_tool(() => {
    write_file("build", "root /b\nship app\nstep 'obj/a b.o'\n")
    write_file("logs/obj/a b.o.strace", log_of(`unlink("#\n\351") = 0`))
    write_file("logs/notes.txt", "")
    write_file("logs/old/cc.strace", "")
    expect run_command("--strace --events build logs")
      == CommandResult { stdout: `remove 'obj/a b.o' $'#\x0a\xe9'` + "\n" }
    expect_same_report_as_events()

    write_file("logs/ld.strace", log_of("time(NULL) = 1"))
    expect run_command("--strace build logs")
      == refused("logs/ld.strace: step ld isn't in the build file")
  })
}

test "logs that have no events get no report, as an empty trace doesn't" with scenarios {
  with_tool(() => {
    write_file("logs/cc.strace", log_of("getpid() = 7"))
    expect run_command("--strace build logs") == refused("logs: the trace has no events")
    expect_same_report_as_events()
  })
}

test "--strace needs a folder, and --events needs --strace" with scenarios {
  command =
    each("--strace build -", "--strace build trace", "--strace build x", "--events build trace")
  with_tool(() => {
    outcome = run_command(command)
    expect outcome.exit_code == 2 and outcome.stdout.is_empty()
  })
}
