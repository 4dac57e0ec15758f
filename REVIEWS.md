# Reviews

## 2027-01-08, of 982a49f

**Tried, and found right.** 12,000 random builds with `accept` and `accept-clock`, against a separate model of the steps that are left, their reach, the ranks, the count left out and the exit code. Real logs (strace 6.1) of gcc, ar, tar, zip, git, Python, `mkdir -p`, `install -D`, and stopped and killed children. Names with every byte, and names that look like flags or strace's own words. A real log cut at 159 places. `--events` piped back in.

**Also tried,** with the results below: threads that are busy at exit, links, scripts, renamed folders, files that are appended to, and builds of 20,000 steps. Where commands are given, each step ran under the real strace, with the system's own files pinned.

### Bugs, worst first

**1. A leftover that's packed into a shipped file "reaches no shipped file", and the build passes.**

    root /b
    ship app.tar
    step pack
      inputs .
      outputs app.tar
    step note
      needs pack
      inputs .
      outputs build.log

In the trace, [note] appends to its log:

    read pack build.log
    write pack app.tar
    read note build.log
    write note build.log

- Right: exit 1, with the chain `build.log -> [pack] -> app.tar`. [pack] can only have read an earlier build's log (NOTES.md, rules 3 and 4). That's the report if `read note build.log` is taken out, so one more read turns a failure into a pass.
- Got: `leftover file build.log: reaches no shipped file`, read by [note] alone, and exit 0.
- The ticket on stale outputs (d76f50a) settles [note]'s read, and says that nothing else changes. It doesn't consider an earlier reader.

**2. A process whose working folder is renamed keeps the old name, so a shipped clock passes.** `out` is shipped. [a] has `outputs gen`, and [b] has `needs a`, `inputs gen` and `outputs out`.

    a: mkdir stage; cd stage; mv ../stage ../gen; date > v.tmp; perl -e 'rename "v.tmp", "v"'
    b: cat gen/v > out

- Right: `write a gen/v`, since relative paths start from the process's working folder, which is now gen. So exit 1, with `clock -> [a] -> gen/v -> [b] -> out`. The date really is in `out`.
- Got: `read a stage/v.tmp` and `write a stage/v`, though neither file ever existed. The report has `clock request in [a]: reaches no shipped file` and `undeclared input stage/v.tmp`, with exit 0.

**3. A good log is sometimes refused if a program exits while a thread is opening a file.** It happened in 7 of 100 recordings of a C program that returns from main while four threads open and close a file. strace then prints a result with no path, such as 231 or 14. In small, with `root /b`, `ship out`, `step a`, `inputs .` and `outputs out`:

    1 1.0 creat("out", 0644) = 3</b/out>
    1 1.1 clone(child_stack=0x1, flags=CLONE_VM|CLONE_FS|CLONE_THREAD) = 2
    2 1.2 openat(AT_FDCWD</b>, "t.c", O_RDONLY <unfinished ...>
    1 1.3 exit_group(0) = ?
    2 1.4 <... openat resumed>) = 231
    2 1.5 +++ exited with 0 +++
    1 1.6 +++ exited with 0 +++

- Right: a report. The log is whole and was recorded as README.md says, and a call that never returns gives nothing (NOTES.md).
- Got: exit 2, with `a.strace:5: a file descriptor has no path: record it with strace -y`, though it was.

**4. A good log is refused if a step opens a file whose name ends in a space and three dots.** `cat "and so on ..." > out` logs a line like this:

    1 1.0 openat(AT_FDCWD</b>, "and so on ...", O_RDONLY) = 3</b/and so on ...>

- Right: a `read` of that file, as for any other name.
- Got: exit 2, with `the line isn't a whole call, a signal or an exit`.

**5. It takes minutes if many steps each have a cause and many files are shipped.** The build has `ship o`, and unordered steps sN with `outputs o/N`. Each has `clock sN`, and writes its own files below o/N. There's no race, and every chain has one step.

| Steps | Files each | Events | Time |
|-|-|-|-|
| 5,000 | 50 | 255,000 | 14 s |
| 20,000 | 10 | 220,000 | 34 s |
| 20,000 | 50 | 1,020,000 | 301 s |

- Right: seconds. README.md gives about 2 for 20,000 steps and 2 million events, and warns only of more steps and of races. The last row takes 1.9 s without its `clock` lines.

### For the owner to decide

These follow README.md, NOTES.md or a ticket, but could hurt. **Each of these builds can differ, and gets exit 0:**

- **One step's `accept` covers for another.** [lint] accepts /home/me/cache, reads it and writes it. [cc] needs [lint], accepts nothing, reads the cache and writes the shipped file. No cause is left. Is that what "the very step that took it in" allows?
- **A script's interpreter is never read.** A script whose `#!` names an unpinned program outside the root gets no cause. Nor does `#!./mysh`, where an unordered step builds mysh. The log doesn't show it, and README.md's list of what goes unseen doesn't mention it.
- **Nor is a file that's opened before strace starts,** as in `strace … sh -c 'cat > out' < /etc/hostname`. That isn't in the list either.
- **Links.** After `ln x out`, a later step's `date >> x` is said not to reach `out`. Reading through a symbolic link that an unordered step makes is no race.
- **A folder that the logs didn't make.** After `date > site/v`, a later `mv site dist` is said not to ship the clock.
- **A name that's a folder and then a file.** A step makes and removes the folder app, and then writes the date to a file app. Another step's `cat app > out` is no `read`, so there's no chain, and no race if they're unordered.
- **Running a program that's missing** gives nothing, even if an unordered step builds it. A failed open of it would be a race.
- **An undeclared step's log in a subfolder,** such as obj/x.strace, is ignored without a word if no declared step has its log there. At the top it would be refused.
- **Two steps add to one old file.** The first has `inputs .` and `outputs .`, and the second needs it and has `inputs .` and `outputs lib.a`. Both append to lib.a, and there's no cause, despite rule 11.

**These good builds are failed or refused:**

- Two steps that use Perl's `make_path` for out/a and out/b race on out/, since it tests for a folder before making it. That's against the sense of rule 10, and a race can't be accepted.
- `echo 1 >> out` in a clean tree is called a leftover.
- If a program exits while a thread forks, strace may not show the child starting, and its first relative path gets the log refused. That was 5 of 40 recordings of a program that forks busily.

Not tried: reach across two or more races, and the clock requests that strace misses. The owner has settled both.

## 2027-01-08, a second review, of 73dbc66

This one looks where the first didn't, and repeats none of its findings.

**Tried, and found right.** 6,000 random builds with all six events, each in two interleavings, which changed only what's called lucky. 1,500 real logs with one line damaged, none of which caused a panic. Real logs of Go, cargo, Node, Java, `make -j` with LTO, Python's process pools and an exec from a thread were all understood. No name that isn't UTF-8 is confused with any Unicode character. Also a line of 80 MB, 3 million `inputs`, pipes as inputs, a full disk, and a link to the folder of logs.

**Also tried,** with the results below: 15 more strace options, recording from a terminal, calls that fail, steps named like paths, and large builds of other shapes. Where commands are given, they ran under strace 6.1, with the system's own files pinned.

### Bugs, worst first

**1. A log that's recorded with `-x` or `-T` as well is misread without a word, and the build passes.** `out` is shipped, and [a] has `outputs out`. /tmp/café is an unpinned file outside the root.

    strace -x -f -y -ttt -o ../logs/a.strace sh -c 'cat /tmp/café > out'

- Right: exit 1 with `host file '/tmp/café'`, as without `-x`. Or else exit 2, since a log that can't be understood never gets a clean report (NOTES.md, rules 3 and 7). README.md asks for `-f -y -ttt`, and doesn't rule out other options.
- Got: `Found 0 possible causes of variation.` and exit 0. An open of a path that isn't ASCII, logged as `= 3<\x2f\x74…>`, gives no event.

With `-T`, `dist` is shipped, and the folders gen and dist exist. [a] has `outputs gen`, and [b] has `needs a`, `inputs gen` and `outputs dist`.

    a: sh -c 'read x < /tmp/host; echo $x > gen/v'
    b: cp gen/v dist/v

- Right: exit 1 with `/tmp/host -> [a] -> gen/v -> [b] -> dist/v`, as without `-T`, or else exit 2.
- Got: exit 0, with `host file '/tmp/host> <0.000027': reaches no shipped file`. Each call's duration has become part of the name. A `-T` log whose step started a child was refused.

**2. A good log is refused if a step opens anything whose full path is over 4,096 bytes.** strace shows no path then. From memory, gnulib's `./configure` test of getcwd does just this, in many GNU packages. I had no copy, so I ran the same calls in C, and in Perl:

    perl -MPOSIX -e 'for (1..470) { mkdir "confdir3"; chdir "confdir3" } getcwd'; echo 1 > out

The log has `openat(AT_FDCWD, "..", O_RDONLY) = 3`.

- Right: a report. The step succeeds, and its log is whole and was recorded as README.md says.
- Got: exit 2 on each try, with `a file descriptor has no path: record it with strace -y`, though it was. Unlike the first review's bug 3, the call really returns, and recording again doesn't help.

**3. It takes minutes if ordered steps reuse a few files, though there's no race and no cause.** Each of 20,000 steps needs the one before. Each writes, reads and removes tmp0 to tmp29, and then writes its own output. That's 1,820,001 events.

- Right: seconds. README.md gives about 2 for this size. It takes 2.7 s if each step has its own names for those files.
- Got: the right report after 232 s (185 s on another run). With 10 such files it's 57 s. If the steps each list and write into the same 5 folders instead, and accept that, 200,001 events take 28 s.

**4. It takes minutes if one early step has many causes, even with one shipped file.** [conf] reads unpinned files below /usr/include, and writes config.h. 20,000 steps need it, and each reads config.h and its own source, and writes an object. [link] needs them all, reads the objects and writes the shipped file.

| Files that [conf] reads | Events | Time |
|-|-|-|
| 3,000 | 83,002 | 4 s |
| 30,000 | 110,002 | 40 s |
| 100,000 | 180,002 | 181 s |

- Right: seconds, as there's no race and all the chains take the same three steps. The last row takes 0.4 s with `pin /usr`. The first review's bug 5 needs many shipped files, and this doesn't.

**5. A step's log is ignored if its name begins with `./` or `//` and has a folder in it.** The build has `ship out`, `step ./obj/x.o` and `outputs out`.

    strace -f -y -ttt -o ../logs/./obj/x.o.strace sh -c 'echo 1 > out'

- Right: exit 0, as for `step obj/x.o`, since the log is named after its step. Or else the name or the log should be refused as such.
- Got: exit 2, with `the trace has no events`. Beside another step, the report says `[./obj/x.o] has no events in the trace`. If it declares no files, the build then passes, though its `date > out` races on the shipped file. The same happens to `step sub/c` if logs/sub is a link to a folder.

**6. If the logs remake the root and then rename it, its files are left behind, so a shipped clock passes.** The root is b, with `ship ../hello-1.0`. Each step needs the one before.

    unpack:  cd ..; rmdir b; mkdir b
    stamp:   date > v
    publish: cd ..; mv b hello-1.0

- Right: exit 1, with the clock reaching hello-1.0/v. The logs made that folder (`mkdir unpack .`), so README.md has each of its entries renamed.
- Got: `read publish .` and a `write` of hello-1.0, as for a file. The report has `clock request in [stamp]: reaches no shipped file`, with exit 0.

### For the owner to decide

These follow README.md, NOTES.md or a ticket, but could hurt. **These good builds are failed or refused:**

- **Any two unordered bash steps race on /dev/tty, if they're recorded from a terminal.** bash opens it with O_RDWR as it starts, even for `bash -c 'echo 1 > dist/a'`. The race is said to reach all that they ship, and neither `pin` nor `accept` clears it. Volunteers are likely to meet this one first.
- A step that tries a program built with `-fsanitize=address`, and carries on when it fails, has its log refused as "cut short". The log is whole, but the leak checker starts a process that strace can't follow (CLONE_UNTRACED).
- A log that's a link to a file outside the folder of logs is refused, with advice about package.stet that a user can't act on.

**Each of these builds can differ, and gets exit 0:**

- **Listing a folder that isn't there yet.** [pack] runs `cat gen/*.txt > out; true`, and an unordered [gen] makes gen/a.txt and its folder. If [pack] happens to run first, there are no causes. In the other order it's a race.
- **Losing a race to make a file.** Unordered steps run `ln -s t out` and `ln -s u out || true`. The loser's EEXIST gives nothing, so there's no race on the shipped file.
- **A cause that decides which names are shipped.** With `ship dist`, take a step that runs `grep -q x /tmp/host && rm dist/extra; mkdir dist/$(date +%s)`. Both its causes "reach no shipped file", since neither a gone file nor a folder is shipped.
- **The machine's name and random numbers.** `uname -n > out` and `shuf -i 1-100 > out` give no cause. README.md covers them only as "calls that aren't below", though the log shows them.
- **A step that wasn't started in the root.** Its log shows the real folder, in `AT_FDCWD</b/sub>`, but a plain `rename("t", "v")` is taken to be in the root, with no warning. So the chain from a clock through sub/v is lost.

Not tried: builds in a sandbox with its own process ids, since I may not make a namespace here.
