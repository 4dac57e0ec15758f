# buildcheck

Finds out why two builds of a package might not give identical bytes. It compares the declared steps with a trace of what they did, finds races and machine-specific inputs, and ranks them by how many shipped files they can reach.

    stet build -o tmp/buildcheck
    tmp/buildcheck example/hello.build example/hello.trace

That prints this report, in which steps are in brackets:

    Found 5 possible causes of variation. 4 can reach a shipped file.

    1. race on config.h: reaches 2 of 2 shipped files
       [compile] reads it, unordered with writes by [configure]
       lucky order: [compile] came after [configure], but nothing makes it wait
       chain: config.h -> [compile] -> obj/hello.o -> [link] -> dist/hello
       chain: config.h -> [compile] -> obj/hello.o -> [link] -> dist/hello -> [manual] -> dist/hello.1

    2. host file /etc/hostname: reaches 2 of 2 shipped files
       read by [configure]: it's outside the build folder and isn't pinned
       chain: /etc/hostname -> [configure] -> config.h -> [compile] -> obj/hello.o -> [link] -> dist/hello
       chain: /etc/hostname -> [configure] -> config.h -> [compile] -> obj/hello.o -> [link] -> dist/hello -> [manual] -> dist/hello.1

    3. listing of obj/: reaches 2 of 2 shipped files
       listed by [link]: the order of its names depends on the file system
       chain: obj/ -> [link] -> dist/hello
       chain: obj/ -> [link] -> dist/hello -> [manual] -> dist/hello.1

    4. clock request in [manual]: reaches 1 of 2 shipped files
       chain: clock -> [manual] -> dist/hello.1

    5. clock request in [check]: reaches no shipped file

Lists stop at five items, unless you add `--all`. Give `-` as the trace to read it from standard input.

| Exit code | Meaning |
|-|-|
| 0 | There's no race, and no input reaches a shipped file, apart from accepted ones. |
| 1 | There's a race, an input that isn't accepted reaches a shipped file, or the trace lacks part of the declared build. |
| 2 | An input can't be read or understood, or the report can't be written. |

## The two inputs

Both are lines of words, quoted as in a shell, with `#` comments. Paths are absolute, or relative to the root. They needn't be UTF-8, and can be written as the report prints them, as in `$'caf\xe9'`. See [example/](example/).

**The build file** declares the steps. In it, a folder stands for all that's below it, except that one above the root leaves out the root's files.

| Line | Meaning |
|-|-|
| `root PATH` | The absolute path of the folder that the traced build ran in. It comes first. |
| `ship PATH...` | What's shipped. |
| `pin PATH...` | Files that you promise are the same on every machine, such as a fixed toolchain. |
| `step NAME` | Begins a step, which the next five describe. |
| `needs STEP...` | The steps that finish before this one starts. |
| `inputs PATH...` | The package's files that it reads. |
| `outputs PATH...` | The files that it writes. |
| `accept PATH...` | Its reads and listings of these paths are harmless. |
| `accept-clock` | Its clock requests are harmless. |

**The trace** has an event on each line. Each step's own events have to be in order. Write it yourself, or [use strace](#recording-a-build-with-strace).

| Line | Meaning |
|-|-|
| `read STEP PATH` | Read a file. |
| `write STEP PATH` | Made or changed a file. Record an append as a read and then a write. |
| `remove STEP PATH` | Removed a file or a folder. |
| `mkdir STEP PATH` | Made that one folder, or made sure of it as `mkdir -p` does. Record it only for folders that weren't there before the build, with a line for each, outermost first. |
| `list STEP PATH` | Listed a folder. |
| `clock STEP` | Asked for the time. |

## Recording a build with strace

Begin with a clean tree. Start each step in the root, and give it a log that's named after it:

    cd /build/hello && mkdir ../logs
    strace -f -y -ttt -o ../logs/configure.strace ./configure
    strace -f -y -ttt -o ../logs/compile.strace make obj/hello.o
    buildcheck --strace ../hello.build ../logs

The `root` line has to be the real path, as `pwd -P` prints it. A log that's recorded with `-x`, `-xx` or `-T` as well gives the same events. Add `--events` to print every event as an ordinary trace in place of the report, and exit with 0. That trace gets the same report as the logs do.

**What goes unseen:** most clock requests, since programs usually get the time without a system call, and so each report comes with a warning. So do typed input, file times, permissions, existence tests and links followed, calls that aren't below, such as `truncate` and `mknod`, and the contents of a renamed folder that the logs didn't make.

| Call, or its variants | Events |
|-|-|
| open | `read` unless O_TRUNC or O_EXCL, then `write` if it may write or create |
| creat, symlink | `write` |
| execve | `read`, then `clock` if the program is named date |
| link | `read` old, `write` new |
| rename | the same, then `remove` old |
| unlink, rmdir | `remove` |
| mkdir | `mkdir` |
| getdents | `list` |
| time, gettimeofday, clock_gettime of a realtime clock | `clock` |

- The logs are merged by time, and each keeps its order. Ties go to the step that's declared first, and a split call happens where it resumes. A step with no log has no events.
- An open uses the path in its result. Pipes, sockets, O_DIRECTORY, O_PATH and O_TMPFILE give nothing. Opening the root, or a path that any log makes as a folder, lists, enters or opens with O_DIRECTORY, is no `read`.
- Other relative paths start from the folder that the call shows, or else from the process's working folder, which is followed through chdir, fchdir, new processes and CLONE_FS.
- Renaming a folder that the logs made gives `mkdir` new, a rename of each entry that they've left in it, in name order, and `remove` old. Renaming a path to itself, or exchanging two, removes neither.
- Failed calls give nothing, with four exceptions. A mkdir with EEXIST counts if any log makes that folder. A removal with ENOENT counts if any log has a `write` of that path. An open with ENOENT is a `read` if an unordered step has a `write` of it, or succeeds in unlinking it or renaming it away. Opening a folder is still no `read`, so a rmdir doesn't count. An open with O_DIRECTORY and ENOENT is a `list` if an unordered step has a `mkdir`, `write` or `remove` of that very path. With O_PATH or O_TMPFILE, a failed open gives nothing.

**Paths over 4,096 bytes.** strace shows no path for such a descriptor. That's no fault once an earlier line of the log has shown a descriptor's path. An open whose result has no path then uses the one that it asked for. But a call that lists such a descriptor, or has a relative path that starts from one, goes unseen, unless it's an open whose result shows the path. An fchdir to one is refused.

A log is refused, with exit code 2 and no output, if its step isn't declared, if a line can't be understood or lacks what those strace options add, or if it doesn't show its first process exiting with 0 and all the others ending. A million lines take about 2 seconds, and about 400 MB with 250,000 files.

## What it reports

| Cause | When |
|-|-|
| race | Two steps that no chain of `needs` orders touch one file, and either writes it. Or one lists a folder, and the other writes to it or below it. Or one writes into a folder, at any depth, and the other makes or removes that folder. |
| clock request | A step asks for the time. |
| listing | A step lists a folder. The order of the names depends on the file system. |
| host file | A step reads a file outside the root that's neither pinned nor built for it. |
| leftover file | A step reads an unpinned file in the root that only a later step makes, or one that wasn't built for it and that any step adds to as its own old output. |
| undeclared input | A step reads any other file in the root that's not pinned, built for it or among its `inputs`. |

These are possible causes, and not certain ones: a trace can't see inside a step, so whatever a step takes in is assumed to affect all that it writes. After them comes a list of where the declarations and the trace disagree.

**Accepting a cause.** Once you've looked into a cause and found it harmless, say so under its step:

    step pack
      inputs data
      outputs app.tar
      accept data     # tar --sort=name
      accept-clock    # date -d @$SOURCE_DATE_EPOCH

A cause that all its steps accept is left out of the list and the first line's counts, and doesn't fail the check. The report's second line then counts them, as in `Left out 3 accepted causes.` If only some accept it, it stays with the others, and its reach, chains and rank come from those alone. Other causes are still followed through an accepted path. A race can't be accepted, even on a listing: order its steps with `needs`. Shipped files, disagreements and `--events` don't depend on these lines.

**Folders.** A step writes into a folder if it has a `write` or a `mkdir` anywhere below it. It then races with each unordered step that has a `mkdir` of the folder, unless a step that it waits for has one too, or it has one itself before it first writes into the folder. It always races with an unordered `write` of the folder's own path, such as a removal. Otherwise a `mkdir` counts as a `write`, for listings and `outputs` too. But two of one path never race with each other, and a `mkdir` doesn't make its path a shipped file, isn't an undeclared output and doesn't satisfy a `ship` line.

**Removals.** A `remove` counts as a `write`, above and below. But it's never an output, declared or undeclared, and never makes an earlier read a leftover. A removed file is gone if each `write` line of it is followed by a `remove`, in that step or one that waits for it. A gone file isn't shipped, and satisfies no `ship` line.

**Old outputs.** If a step reads an unpinned file in the root that wasn't built for it, and then writes it, the deepest of its `inputs` and `outputs` paths that cover the file decides. If that's only in `outputs`, as with `inputs .` and `outputs lib.a`, it's a leftover file. Every other step that reads it, and for which it wasn't built, then reads that leftover too, whatever its `inputs`. That's one cause, which each step accepts only for itself. To patch a source in place, give an `inputs` path that's at least as deep, such as `inputs src` with `outputs src`, or `inputs src/x.c` with `outputs src/x.c`.

**Inert devices.** /dev/null, /dev/zero, /dev/tty, /dev/stdout, /dev/stderr and all paths below /dev/pts are taken to keep nothing and to read the same on every machine, so they don't count as files, pinned or not and however they're spelled. Reading or writing one is never a cause, a link in a chain or an undeclared output, and neither is a shipped file. Writing one doesn't affect a listing of /dev or /. The line is still an event: its step has to be declared, and a write satisfies an `outputs` line that names the device. **Typed input goes unseen:** a step that asks a question on the terminal gets no cause for the answer. Every other path is an ordinary file, including /dev/urandom, /dev/stdin, /dev/ttyS0, those under /dev/shm and a package's own dev/null.

A build of 20,000 steps and 2 million events takes about 2 seconds and 320 MB. The cost grows with the square of the steps, so 100,000 take about 40 seconds and 5 GB. Races among thousands of steps cost more: 20,000 steps that all ask for the time and append to one log take about a minute.

## What's proved, and what's tested

The proofs start from the two inputs once they've been read, so they say nothing of what a trace misses. They end at the findings, which are the report's numbered causes before they're put into words. For any build:

- Two steps are ordered exactly when a chain of declared dependencies leads from one to the other, whatever the trace shows.
- Unordered steps that touch one file are among the findings if either writes it, unless both only have a `mkdir` of it. No step is said to race unless it's unordered with a writer.
- A step is among the findings for writing into a folder exactly when **Folders** above says that it races. So it always is if only unordered steps have a `mkdir` of the folder. It never is if it has its own `mkdir` first, unless a step writes or removes the folder's own path.
- Every clock request and listing is among the findings, unless that very step accepts it.
- So is every read of an unpinned file, unless that step accepts it, or the file is one of these:
  - **Built for the step.** A step that it waits for wrote the file, even if only by adding to it. Or the step itself, or an unordered one, wrote it without reading it first.
  - **A declared source.** It's in the root and among the step's `inputs`, and no step makes it without reading it first. Removing it isn't making it. It's no declared source for any step if one adds to it as its own old output (see **Old outputs**).
- There are no other findings, and only a race names a step for something that it accepts.
- A finding's count is the number of shipped files that it can reach: the file that the cause is in, and those that get it from the steps that see the cause, through any number of files. It never passes through a step that has to finish before the one that saw it starts. A shipped file is one under a `ship` path that the trace reads or writes, and that isn't gone.
- A removed file is gone exactly when, for each step that leaves it written, a step that waits for that one removes it. So one that some allowed order of the steps leaves in place is never gone. Finding which steps remove it, and which leave it written, is only tested.
- Findings that reach more shipped files come first. One that can't reach a shipped file, in that sense, is never above one that can. Across two or more races, a cause may still be counted by a chain that no single run allows (see [Limits](#limits)).
- A chain runs from a step that sees the cause to a shipped file, unless the cause is in that file itself. The trace shows each link, and the declared order allows that link. No chain passes through a step that its first step waits for. That's checked on every chain, and the search is repeated from fewer steps if it fails.
- A read is called lucky for exactly the unordered steps that wrote the file before the reader first read it, and for none if the reader had already written it.
- A build passes exactly when it has no race, no finding reaches a shipped file, and its trace wasn't found to lack part of the declared build. Finding what it lacks is only tested. An accepted cause is no finding, whatever it reaches.

These are only tested:

- **Before the proofs:** reading the inputs, all that's done with strace logs, giving each path one name, telling a `mkdir`, a `write` and a `remove` apart, finding the folders that each one changes or writes into, and leaving out the inert devices and nothing else.
- **Helpers that the claims share with the code:** whether a `ship`, `pin`, `inputs` or `accept` path covers a file, whether `outputs` name it more closely, whether a step made a file, read it first or only removed it, and whether it made a folder before writing into it.
- **Beside the proofs:** that each cause is found just once, the count of accepted causes, whether a file is called a host file, a leftover or undeclared, which steps a write into a folder is said to race with or be lucky after, the order of ties, the disagreements, and that chains are as short as possible and nearest first.
- **After the proofs:** the printed text, including that each finding is printed with its own details and chains, `--all` and the exit codes.

On generated builds, the printed causes, counts, racing pairs, lucky orders, ranks, chains and disagreements are compared with slow, independent models. So are the causes that are left and the count of those left out when steps accept some, which has to change no race and no disagreement. Reports are also compared with those of the same trace in another order, without its reads and writes of /dev/null and /dev/zero, and with a terminal in place of /dev/null. Builds that make folders are run in every allowed order on a pretend disk, and have to pass exactly when no order lacks a folder. Generated names have to survive any quoting, and read back as they're printed.

A generated file has to be gone exactly when no allowed order leaves it in place. For logs, working folders are compared with a pretend kernel's, renames with a pretend disk and the merge with a slow one, and generated logs have to be refused wherever they're cut. A report on logs is made from the very lines that `--events` prints. One script records a build with the real strace, if that's installed.

Indexes are checked at run time, and so are four rules: only declared steps touch the trace's files, the steps have been sorted by their dependencies, a search from a single step finds no chain that goes back in time, and a cause gets as many chains as it should. It isn't proved that the program never crashes, or that it ends.

## Limits

- A file from your machine is followed only from the steps that its finding names. So a build passes if one step reads a cache, updates it and accepts it, and a step that waits for it packs the cache into a shipped file.
- A file that an earlier step has patched in place is no old output of a step that waits for it. So if the first has `inputs .` and `outputs .`, the second has `inputs .` and `outputs lib.a`, and both append to lib.a, the build passes, even if a still earlier step packs lib.a.
- Reach isn't exact across two or more races. If `check` needs `link`, and `stamp` and `lint` are unordered, a clock request in `stamp` is counted through `stamp -> check -> lint -> link`, which no single run allows, so it may outrank a real cause.
- An open of /dev/stdin, /dev/stdout or /dev/stderr uses the path in its result, so it's an ordinary file if the stream was redirected to one.
