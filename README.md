# buildcheck

buildcheck finds out why two builds of a package might not give identical bytes. You give it a build file, which declares the build's steps, and a record of what each step really did. It reports the steps that only worked because they ran in a lucky order, and the inputs that came from your machine. It ranks these causes by how many shipped files they can reach, and shows how each one gets there.

## A first check

You need Linux, strace and Stet. Build the program in this folder, and put it on your path:

    stet build -o tmp/buildcheck
    export PATH="$PWD/tmp:$PATH"

**1. Declare the build.** This makes a tiny package with two steps. One writes a stamp, and the other packs that with a greeting into hello.txt, which is shipped. The `pin` line promises that the system's programs and libraries are the same on every machine.

```sh
cd "$(mktemp -d)" && mkdir hello logs && cd hello
echo 'Hello!' > greeting.txt
cat > ../hello.build << END
root '$(pwd -P)'
pin /usr /bin /lib /etc/ld.so.cache
ship hello.txt

step stamp
  outputs stamp.txt

step pack
  inputs greeting.txt
  outputs hello.txt
END
```

**2. Record it.** Begin with a clean tree. Start each step in the root, under strace, and give it a log that's named after it.

```sh
record() { LC_ALL=C strace -f -y -ttt -o "../logs/$1.strace" sh -c "$2"; }
record stamp '(date -u; cat /etc/hostname) > stamp.txt'
record pack 'cat greeting.txt stamp.txt > hello.txt'
```

**3. Check it.**

```sh
buildcheck --strace ../hello.build ../logs; echo "exit code $?"
```

```text
buildcheck: warning: strace misses most clock requests
Found 3 possible causes of variation. 3 can reach a shipped file.

1. race on stamp.txt: reaches 1 of 1 shipped file
   [pack] reads it, unordered with writes by [stamp]
   lucky order: [pack] came after [stamp], but nothing makes it wait
   chain: stamp.txt -> [pack] -> hello.txt

2. clock request in [stamp]: reaches 1 of 1 shipped file
   chain: clock -> [stamp] -> stamp.txt -> [pack] -> hello.txt

3. host file /etc/hostname: reaches 1 of 1 shipped file
   read by [stamp]: it's outside the build folder and isn't pinned
   chain: /etc/hostname -> [stamp] -> stamp.txt -> [pack] -> hello.txt
exit code 1
```

Steps are in brackets, and a chain leads from a cause to a shipped file. These are possible causes, and not certain ones. A trace can't see inside a step, so whatever a step takes in is assumed to affect all that it writes.

**4. Clear the causes.** Make `pack` wait for `stamp`, leave the host's name out, and use a fixed date. Running `date` still counts as asking for the time, so `stamp` accepts that.

```sh
sed -i -e '/^step pack/a needs stamp' -e '/^step stamp/a accept-clock' ../hello.build
rm stamp.txt hello.txt
record stamp 'date -u -d @1800000000 > stamp.txt'
record pack 'cat greeting.txt stamp.txt > hello.txt'
buildcheck --strace ../hello.build ../logs; echo "exit code $?"
```

```text
buildcheck: warning: strace misses most clock requests
Found 0 possible causes of variation.
Left out 1 accepted cause.
exit code 0
```

## Clearing each kind of cause

| Cause | How to clear it |
|-|-|
| race | Make one step wait for the other, in the real build and with `needs`, or give each its own file. If they race on making a folder, each can instead run `mkdir -p` before it writes there. Neither `pin` nor `accept` clears a race. |
| clock request | Stop asking for the time. If the time can't get into what the step writes, add `accept-clock` to the step. |
| listing | Name the files instead. Or sort the names, as `tar --sort=name` does, and add `accept FOLDER` to the step. A `pin` doesn't clear it. |
| host file | Stop reading it, or `pin` it if it's the same on every machine, or `accept` it in the step if it's harmless. Adding it to `inputs` doesn't clear it. |
| leftover file | If the reader should get this build's copy, reorder the steps so that it waits for the one that writes it. If a step adds to the file, have it remove the file first, as with `rm -f`, or write it afresh. |
| undeclared input | If it's one of the package's own files, add it to the step's `inputs`. If a step should have made it, mend that step and record again from a clean tree. |

After the causes comes a list of where the declarations and the trace disagree. Clear those by mending the `outputs` and `ship` lines, or by recording the steps that are missing.

## Running it

    buildcheck [--all] --strace BUILD LOGS
    buildcheck [--all] BUILD TRACE
    buildcheck --strace --events BUILD LOGS

The second form reads a trace that you or another tracer wrote, from standard input if TRACE is `-`. The folder [example/](example/) has a larger build with such a trace, and its report. The third form prints the logs as a trace, and exits with 0. Lists in a report stop at five items, unless you add `--all`.

| Exit code | Meaning |
|-|-|
| 0 | There's no race, and no input reaches a shipped file, apart from accepted ones. |
| 1 | There's a race, an input that isn't accepted reaches a shipped file, or the trace lacks part of the declared build. |
| 2 | The command line or an input can't be read or understood, or the output can't be written, as on a full disk. |
| 141 | The output went to a pipe that was closed early, as by `head`. |

## What's proved, and what's tested

The proofs cover how causes are found, followed and ranked. They start from the build file and the trace once those have been read, so they say nothing of what a trace misses. They end at the findings, which are the report's numbered causes before they're put into words. These are proved for any build, in the terms of [the detailed rules](#the-detailed-rules):

- Two steps are ordered exactly when a chain of declared dependencies leads from one to the other, whatever the trace shows.
- Unordered steps that touch one file are among the findings if either writes it, unless both only have a `mkdir` of it. No step is said to race unless it's unordered with a writer.
- A step is among the findings for writing into a folder exactly when the rule on **Folders** says that it races. So it always is if only unordered steps have a `mkdir` of the folder. It never is if it has its own `mkdir` first, unless a step writes or removes the folder's own path.
- Every clock request and listing is among the findings, unless that very step accepts it.
- So is every read of an unpinned file, unless that step accepts it, or the file is one of these:
  - **Built for the step.** A step that it waits for wrote the file, even if only by adding to it. Or the step itself, or an unordered one, wrote it without reading it first.
  - **A declared source.** It's in the root and among the step's `inputs`, and no step makes it without reading it first. Removing it isn't making it. It's no declared source for any step if one adds to it as its own old output (see **Old outputs**).
- There are no other findings, and only a race names a step for something that it accepts.
- A finding's count is the number of shipped files that it can reach: the file that the cause is in, and those that get it from the steps that see the cause, through any number of files. It never passes through a step that has to finish before the one that saw it starts. A shipped file is one under a `ship` path that the trace reads or writes, and that isn't gone.
- A removed file is gone exactly when, for each step that leaves it written, a step that waits for that one removes it. So one that some allowed order of the steps leaves in place is never gone. Finding which steps remove it, and which leave it written, is only tested.
- Findings that reach more shipped files come first. One that can't reach a shipped file, in that sense, is never above one that can. Across two or more races, a cause may still be counted by a chain that no single run allows (see [Limits](#limits)).
- A chain runs from a step that sees the cause to a shipped file, unless the cause is in that file itself. The trace shows each link, and the declared order allows that link. No chain passes through a step that its first step waits for. That's checked on every chain, and the search is repeated from fewer steps if it fails.
- A read is called lucky for exactly the unordered steps that wrote the file before the reader first read it, and for none if the reader had already written it.
- A build passes exactly when it has no race, no finding reaches a shipped file, and its trace wasn't found to lack part of the declared build. Finding what it lacks is only tested. An accepted cause is no finding, whatever it reaches.

The rest is only tested:

- Reading the inputs is only tested, and so is all that's done with strace logs. That includes giving each path one name, telling a `mkdir`, a `write` and a `remove` apart, finding the folders that each one changes or writes into, and leaving out the inert devices and nothing else.
- The claims share a few helpers with the code, so a slip in one of those would change both. They say whether a `ship`, `pin`, `inputs` or `accept` path covers a file, whether `outputs` name it more closely, whether a step made a file, read it first or only removed it, and whether it made a folder before writing into it.
- No claim says that each cause is found just once, or that chains are as short as possible and nearest first. Nor does any cover the count of accepted causes, whether a file is called a host file, a leftover or undeclared, which steps a write into a folder is said to race with or be lucky after, the order of ties, or the disagreements.
- The printed text is only tested, including that each finding is printed with its own details and chains. So are `--all` and the exit codes.

On generated builds, the printed causes, counts, racing pairs, lucky orders, ranks, chains and disagreements are compared with slow, independent models. So are the causes that are left and the count of those left out when steps accept some, which has to change no race and no disagreement. Reports are also compared with those of the same trace in another order, without its reads and writes of /dev/null and /dev/zero, and with a terminal in place of /dev/null. Builds that make folders are run in every allowed order on a pretend disk, and have to pass exactly when no order lacks a folder. Generated names have to survive any quoting, and read back as they're printed.

A generated file has to be gone exactly when no allowed order leaves it in place. For logs, working folders are compared with a pretend kernel's, renames with a pretend disk and the merge with a slow one, and generated logs have to be refused wherever they're cut. A report on logs is made from the very lines that `--events` prints. If strace is installed, scripts record real builds with it, including the first check above.

Indexes are checked at run time, and so are four rules: only declared steps touch the trace's files, the steps have been sorted by their dependencies, a search from a single step finds no chain that goes back in time, and a cause gets as many chains as it should. It isn't proved that the program never crashes, or that it ends.

## Limits

**These builds can pass, though what they ship can differ.** The logs don't show the cause, or it isn't taken from them:

- Most clock requests go unseen, since programs usually get the time without a system call.
- So do the machine's name, random numbers, typed input, file times, permissions and existence tests, and calls such as `truncate` and `mknod`.
- A script's `#!` interpreter is never read, and nor is a file that's opened before strace starts, as by `strace … < /etc/hostname`.
- Running a program that's missing is no race, even if an unordered step builds it. Nor is losing a race to make a file, as when a second `ln -s` fails.
- Links aren't followed. After `ln x out`, a later write to x doesn't reach out, and reading through a symbolic link that an unordered step makes is no race.
- If a name is a folder at any time in the logs, opening a file of that name is no read.
- Renaming a folder that the logs didn't make leaves its files behind, as in `date > site/v; mv site dist`. So does renaming the root, even if the logs made it again.
- A process whose working folder is renamed keeps the old name for it, and a step that wasn't started in the root is taken to have been. Their relative paths can then get the wrong names, with no warning.
- An undeclared step's log is ignored if it's in a subfolder where no declared step has its log.
- A step's log is ignored if its name begins with `./` or `//` and has a folder in it, or if its subfolder is a link. The build can still pass if that step declares no files, and otherwise it's failed or refused.

Or the rules let it through:

- A file from your machine is followed only from the steps that its cause names. So one step can read a cache, update it and accept it, and a step that waits for it can pack the cache into a shipped file.
- A file that an earlier step has patched in place is no old output of a step that waits for it. So if the first has `inputs .` and `outputs .`, the second has `inputs .` and `outputs lib.a`, and both append to lib.a, there's no cause, even if a still earlier step packs lib.a.
- A cause that only decides which names are shipped, by removing a file or making a folder, reaches no shipped file.

**These good builds are failed or refused:**

- Steps that test for a folder before they make it, as Perl's `make_path` does, race on it.
- Appending to a new output, as with `echo 1 >> out` in a clean tree, is called a leftover.
- Unordered steps that open /dev/stdout or /dev/stderr race if that stream was redirected to one file.
- If a program exits while one of its threads forks, strace may not show the child starting, and the log is then refused.
- A log is refused as cut short if it has a process that strace can't follow, such as the leak checker of a program that's built with `-fsanitize=address`.
- A log is refused if it's a link to a file outside the folder of logs.
- A log is refused if a step enters a folder by fchdir and that folder's path is over 4,096 bytes, as a very deep `mkdir -p` does.
- Reach isn't exact across two or more races, since each link is only checked against the link before it and the chain's first step. If `check` needs `link`, and `stamp` and `lint` are unordered, a clock request in `stamp` is counted through `stamp -> check -> lint -> link`, which no single run allows. It may then outrank a real cause.

**These shapes are slow.** Most builds of 20,000 steps and 2 million events take about 2 seconds and 320 MB, and a million lines of logs with 250,000 files take about 2 seconds and 350 MB. But:

- The cost grows with the square of the steps, so 100,000 take about 40 seconds and 5 GB.
- Races among thousands of steps cost more. If 20,000 steps all ask for the time and append to one log, it takes about a minute.
- If 20,000 steps each have a cause and ship their own files, it takes about half a minute with 10 files each, and 5 minutes with 50.
- If a chain of 20,000 steps all write, read and remove the same 30 files, it takes about 4 minutes. Listing and writing into the same few folders is slow too.
- If one step reads 100,000 host files and 20,000 steps use what it writes, it takes about 3 minutes. Pinning those files makes it quick.

## The detailed rules

[NOTES.md](NOTES.md) has the rules that must always hold, and the smaller ones that aren't here.

### The build file and the trace

Both are lines of words, quoted as in a shell, with `#` comments. Paths are absolute, or relative to the root. They needn't be UTF-8, and can be written as the report prints them, as in `$'caf\xe9'`.

**The build file** declares the steps. In it, a folder stands for all that's below it, except that one above the root leaves out the root's files.

| Line | Meaning |
|-|-|
| `root PATH` | The absolute path of the folder that the traced build ran in. It comes first. |
| `ship PATH...` | What's shipped. |
| `pin PATH...` | Files that you promise are the same on every machine, such as a fixed toolchain. |
| `step NAME` | Begins a step, which the next five describe. |
| `needs STEP...` | The steps that finish before this one starts. |
| `inputs PATH...` | The package's files that it reads. What an earlier step wrote needn't be listed. |
| `outputs PATH...` | The files that it writes. |
| `accept PATH...` | Its reads and listings of these paths are harmless. |
| `accept-clock` | Its clock requests are harmless. |

**The trace** has an event on each line. Each step's own events have to be in order. Write it yourself, or [use strace](#strace-logs).

| Line | Meaning |
|-|-|
| `read STEP PATH` | Read a file. |
| `write STEP PATH` | Made or changed a file. Record an append as a read and then a write. |
| `remove STEP PATH` | Removed a file or a folder. |
| `mkdir STEP PATH` | Made that one folder, or made sure of it as `mkdir -p` does. Record it only for folders that weren't there before the build, with a line for each, outermost first. |
| `list STEP PATH` | Listed a folder. |
| `clock STEP` | Asked for the time. |

### Causes

| Cause | When |
|-|-|
| race | Two steps that no chain of `needs` orders touch one file, and either writes it. Or one lists a folder, and the other writes to it or below it. Or one writes into a folder, at any depth, and the other makes or removes that folder. |
| clock request | A step asks for the time. |
| listing | A step lists a folder. The order of the names depends on the file system. |
| host file | A step reads a file outside the root that's neither pinned nor built for it. |
| leftover file | A step reads an unpinned file in the root that only a later step makes, or one that wasn't built for it and that any step adds to as its own old output. |
| undeclared input | A step reads any other file in the root that's not pinned, built for it or among its `inputs`. |

**Accepting a cause.** Once you've looked into a cause and found it harmless, say so under its step:

    step pack
      inputs data
      outputs app.tar
      accept data     # tar --sort=name
      accept-clock    # date -d @$SOURCE_DATE_EPOCH

A cause that all its steps accept is left out of the list and the first line's counts, and doesn't fail the check. The report's second line then counts them, as in `Left out 3 accepted causes.` If only some accept it, it stays with the others, and its reach, chains and rank come from those alone. Other causes are still followed through an accepted path. A race can't be accepted, even on a listing, and it keeps all its steps, its reach and its chains. Shipped files, disagreements and `--events` don't depend on these lines.

**Folders.** A step writes into a folder if it has a `write` or a `mkdir` anywhere below it. It then races with each unordered step that has a `mkdir` of the folder, unless a step that it waits for has one too, or it has one itself before it first writes into the folder. It always races with an unordered `write` of the folder's own path, such as a removal. Otherwise a `mkdir` counts as a `write`, for listings and `outputs` too. But two of one path never race with each other, and a `mkdir` doesn't make its path a shipped file, isn't an undeclared output and doesn't satisfy a `ship` line.

**Removals.** A `remove` counts as a `write`, above and below. But it's never an output, declared or undeclared, and never makes an earlier read a leftover. A step that removes a file and then appends to it hasn't added to an old output. A removed file is gone if each `write` line of it is followed by a `remove`, in that step or one that waits for it, and so it's gone if it has no `write`. A gone file isn't shipped, and satisfies no `ship` line.

**Old outputs.** If a step reads an unpinned file in the root that wasn't built for it, and then writes it, the deepest of its `inputs` and `outputs` paths that cover the file decides. If that's only in `outputs`, as with `inputs .` and `outputs lib.a`, it's a leftover file. Every other step that reads it, and for which it wasn't built, then reads that leftover too, whatever its `inputs`. That's one cause, which each step accepts only for itself. To patch a source in place, give an `inputs` path that's at least as deep, such as `inputs src` with `outputs src`, or `inputs src/x.c` with `outputs src/x.c`.

**Inert devices.** /dev/null, /dev/zero, /dev/tty, /dev/stdout, /dev/stderr and all paths below /dev/pts are taken to keep nothing and to read the same on every machine, so they don't count as files, pinned or not and however they're spelled. Reading or writing one is never a cause, a link in a chain or an undeclared output, and none of them is ever a shipped file. Writing one doesn't affect a listing of /dev or /. The line is still an event: its step has to be declared, and a write satisfies an `outputs` line that names the device. Every other path is an ordinary file, including /dev/urandom, /dev/stdin, /dev/ttyS0, those under /dev/shm and a package's own dev/null.

### strace logs

Record each step with `strace -f -y -ttt -o LOGS/STEP.strace`. The `root` line has to be the real path, as `pwd -P` prints it. A log that's recorded with `-x`, `-xx` or `-T` as well gives the same events. The trace that `--events` prints gets the same report as the logs do. Only these calls give events:

| Call, or its variants | Events |
|-|-|
| open | `read` unless O_TRUNC or O_EXCL, then `write` if it may write or create |
| creat, symlink | `write` |
| execve | `read`, then `clock` if the program is named date |
| link | `read` old, `write` new |
| rename | the same, then `remove` old |
| unlink, rmdir | `remove` |
| mkdir | `mkdir` |
| getdents | `list` |
| time, gettimeofday, clock_gettime of a realtime clock | `clock` |

- The logs are merged by time, and each keeps its order. Ties go to the step that's declared first, and a split call happens where it resumes. A step with no log has no events.
- An open uses the path in its result, even for /dev/stdin, /dev/stdout or /dev/stderr. Pipes, sockets, O_DIRECTORY, O_PATH and O_TMPFILE give nothing. Opening the root, or a path that any log makes as a folder, lists, enters or opens with O_DIRECTORY, is no `read`.
- Other relative paths start from the folder that the call shows, or else from the process's working folder, which is followed through chdir, fchdir, new processes and CLONE_FS.
- Renaming a folder that the logs made gives `mkdir` new, a rename of each entry that they've left in it, in name order, and `remove` old. Renaming a path to itself, or exchanging two, removes neither.
- Failed calls give nothing, with four exceptions. A mkdir with EEXIST counts if any log makes that folder. A removal with ENOENT counts if any log has a `write` of that path. An open with ENOENT is a `read` if an unordered step has a `write` of it, or succeeds in unlinking it or renaming it away. Opening a folder is still no `read`, so a rmdir doesn't count. An open with O_DIRECTORY and ENOENT is a `list` if an unordered step has a `mkdir`, `write` or `remove` of that very path. With O_PATH or O_TMPFILE, a failed open gives nothing.

**Paths over 4,096 bytes.** strace shows no path for such a descriptor. That's no fault once an earlier line of the log has shown a descriptor's path. An open whose result has no path then uses the one that it asked for. But a call that lists such a descriptor, or has a relative path that starts from one, goes unseen, unless it's an open whose result shows the path. An fchdir to one is refused.

A log is refused, with exit code 2 and no output, if its step isn't declared, if a line can't be understood or lacks what those strace options add, or if it doesn't show its first process exiting with 0 and all the others ending.

## Working on the code

`stet test` runs the tests. A change has to pass `stet prove --thorough` and `stet test --thorough --scripts`. Start reading at src/main.stet. Each module's tests are beside it, src/command/ tests the whole command by subject, and src/model.tests is the slow model of a report. The scripts in test/ try the built program on large inputs and real logs.
