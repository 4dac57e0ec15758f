// Names that aren't plain text.
import server/scenarios { CommandResult, run_command, write_file }
import ../main { with_tool }

test "a name that isn't UTF-8 can be pinned as the report prints it" with scenarios {
  with_tool(() => {
    write_file("build", "root /b\nship app\nstep a\noutputs app\n")
    write_file("trace", concat(["read a /caf", [0xe9], "\nwrite a app\n"]))
    name = `$'/caf\xe9'`
    expect run_command("build trace").stdout.contains("host file {name}:")

    write_file("build", "root /b\nship app\npin {name}\nstep a\noutputs app\n")
    expect run_command("build trace")
      == CommandResult { stdout: "Found 0 possible causes of variation.\n" }
  })
}

test "a race isn't hidden by quoting a character a byte at a time" with scenarios {
  with_tool(() => {
    write_file("build", "root /b\nship app\nstep a\noutputs app\nstep b\n")
    write_file("trace", concat([
      "write a app\nwrite a café\nwrite b caf",
      ['\\', 0xc3, '\\', 0xa9],
    ]))
    outcome = run_command("build trace")
    expect outcome.exit_code == 1 and outcome.stdout.contains("race on 'café'")
  })
}
