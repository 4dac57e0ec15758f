# Reviews

## 2027-01-08, of 982a49f

**Tried, and found right.** 12,000 random builds with `accept` and `accept-clock`, against a separate model of the steps that are left, their reach, the ranks, the count left out and the exit code. Real logs (strace 6.1) of gcc, ar, tar, zip, git, Python, `mkdir -p`, `install -D`, and stopped and killed children. Names with every byte, and names that look like flags or strace's own words. A real log cut at 159 places. `--events` piped back in.

**Also tried,** with the results below: threads that are busy at exit, links, scripts, renamed folders, files that are appended to, and builds of 20,000 steps. Where commands are given, each step ran under the real strace, with the system's own files pinned.

### Bugs, worst first

**1. A leftover that's packed into a shipped file "reaches no shipped file", and the build passes.**

    root /b
    ship app.tar
    step pack
      inputs .
      outputs app.tar
    step note
      needs pack
      inputs .
      outputs build.log

In the trace, [note] appends to its log:

    read pack build.log
    write pack app.tar
    read note build.log
    write note build.log

- Right: exit 1, with the chain `build.log -> [pack] -> app.tar`. [pack] can only have read an earlier build's log (NOTES.md, rules 3 and 4). That's the report if `read note build.log` is taken out, so one more read turns a failure into a pass.
- Got: `leftover file build.log: reaches no shipped file`, read by [note] alone, and exit 0.
- The ticket on stale outputs (d76f50a) settles [note]'s read, and says that nothing else changes. It doesn't consider an earlier reader.

**2. A process whose working folder is renamed keeps the old name, so a shipped clock passes.** `out` is shipped. [a] has `outputs gen`, and [b] has `needs a`, `inputs gen` and `outputs out`.

    a: mkdir stage; cd stage; mv ../stage ../gen; date > v.tmp; perl -e 'rename "v.tmp", "v"'
    b: cat gen/v > out

- Right: `write a gen/v`, since relative paths start from the process's working folder, which is now gen. So exit 1, with `clock -> [a] -> gen/v -> [b] -> out`. The date really is in `out`.
- Got: `read a stage/v.tmp` and `write a stage/v`, though neither file ever existed. The report has `clock request in [a]: reaches no shipped file` and `undeclared input stage/v.tmp`, with exit 0.

**3. A good log is sometimes refused if a program exits while a thread is opening a file.** It happened in 7 of 100 recordings of a C program that returns from main while four threads open and close a file. strace then prints a result with no path, such as 231 or 14. In small, with `root /b`, `ship out`, `step a`, `inputs .` and `outputs out`:

    1 1.0 creat("out", 0644) = 3</b/out>
    1 1.1 clone(child_stack=0x1, flags=CLONE_VM|CLONE_FS|CLONE_THREAD) = 2
    2 1.2 openat(AT_FDCWD</b>, "t.c", O_RDONLY <unfinished ...>
    1 1.3 exit_group(0) = ?
    2 1.4 <... openat resumed>) = 231
    2 1.5 +++ exited with 0 +++
    1 1.6 +++ exited with 0 +++

- Right: a report. The log is whole and was recorded as README.md says, and a call that never returns gives nothing (NOTES.md).
- Got: exit 2, with `a.strace:5: a file descriptor has no path: record it with strace -y`, though it was.

**4. A good log is refused if a step opens a file whose name ends in a space and three dots.** `cat "and so on ..." > out` logs a line like this:

    1 1.0 openat(AT_FDCWD</b>, "and so on ...", O_RDONLY) = 3</b/and so on ...>

- Right: a `read` of that file, as for any other name.
- Got: exit 2, with `the line isn't a whole call, a signal or an exit`.

**5. It takes minutes if many steps each have a cause and many files are shipped.** The build has `ship o`, and unordered steps sN with `outputs o/N`. Each has `clock sN`, and writes its own files below o/N. There's no race, and every chain has one step.

| Steps | Files each | Events | Time |
|-|-|-|-|
| 5,000 | 50 | 255,000 | 14 s |
| 20,000 | 10 | 220,000 | 34 s |
| 20,000 | 50 | 1,020,000 | 301 s |

- Right: seconds. README.md gives about 2 for 20,000 steps and 2 million events, and warns only of more steps and of races. The last row takes 1.9 s without its `clock` lines.

### For the owner to decide

These follow README.md, NOTES.md or a ticket, but could hurt. **Each of these builds can differ, and gets exit 0:**

- **One step's `accept` covers for another.** [lint] accepts /home/me/cache, reads it and writes it. [cc] needs [lint], accepts nothing, reads the cache and writes the shipped file. No cause is left. Is that what "the very step that took it in" allows?
- **A script's interpreter is never read.** A script whose `#!` names an unpinned program outside the root gets no cause. Nor does `#!./mysh`, where an unordered step builds mysh. The log doesn't show it, and README.md's list of what goes unseen doesn't mention it.
- **Nor is a file that's opened before strace starts,** as in `strace … sh -c 'cat > out' < /etc/hostname`. That isn't in the list either.
- **Links.** After `ln x out`, a later step's `date >> x` is said not to reach `out`. Reading through a symbolic link that an unordered step makes is no race.
- **A folder that the logs didn't make.** After `date > site/v`, a later `mv site dist` is said not to ship the clock.
- **A name that's a folder and then a file.** A step makes and removes the folder app, and then writes the date to a file app. Another step's `cat app > out` is no `read`, so there's no chain, and no race if they're unordered.
- **Running a program that's missing** gives nothing, even if an unordered step builds it. A failed open of it would be a race.
- **An undeclared step's log in a subfolder,** such as obj/x.strace, is ignored without a word if no declared step has its log there. At the top it would be refused.
- **Two steps add to one old file.** The first has `inputs .` and `outputs .`, and the second needs it and has `inputs .` and `outputs lib.a`. Both append to lib.a, and there's no cause, despite rule 11.

**These good builds are failed or refused:**

- Two steps that use Perl's `make_path` for out/a and out/b race on out/, since it tests for a folder before making it. That's against the sense of rule 10, and a race can't be accepted.
- `echo 1 >> out` in a clean tree is called a leftover.
- If a program exits while a thread forks, strace may not show the child starting, and its first relative path gets the log refused. That was 5 of 40 recordings of a program that forks busily.

Not tried: reach across two or more races, and the clock requests that strace misses. The owner has settled both.
