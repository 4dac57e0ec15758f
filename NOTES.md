# Notes

## Open questions
- Is a file a step's own old output if a step that it waits for has already patched it? Say the first has `inputs .` and `outputs .`, the second has `inputs .` and `outputs lib.a`, and both append to lib.a. Taken as no, since the file was then built for the second. So that build passes, even if a still earlier step packs lib.a.

## Rules that must always hold
1. Two steps are ordered only if declared dependencies connect them, whatever order the trace shows.
2. Unordered steps that touch one file are always flagged if either writes it, unless both only `mkdir` it, and ordered steps never are. The inert devices don't count as files, here or below: /dev/null, /dev/zero, /dev/tty, /dev/stdout, /dev/stderr and all paths below /dev/pts.
3. No clock request, folder listing or file that comes from my machine goes unreported, unless the very step that took it in accepts it.
4. A cause is followed through any number of intermediate files, to every shipped file that it can reach.
5. An input that can't reach a shipped file is never ranked above one that can.
6. Every link of a chain is something that the trace shows.
7. A build file, a trace or a log that can't be understood is refused, and never gets a clean report.
8. Nothing written to the inert devices reaches another step: adding reads and writes of them to a trace changes no cause, rank or chain.
9. A step that writes into a folder that only unordered steps make is always flagged.
10. Steps that each make sure of a folder before writing into it never race for making it.
11. Broad `inputs` never hide that a step adds to an old file that its `outputs` name more closely.
12. Logs give the same report and exit code as the trace that `--events` prints for them.
13. A file that some allowed order of the steps leaves in place is never gone.
14. A log that's cut short never gets a clean report.
15. Only `accept` and `accept-clock` lines leave a cause or a step out. A build file without them gets the whole report on a trace, with no line about accepted causes.
16. A later step's adding to its own old output never hides an earlier step's read of it.
17. No chain passes through a step that its first step waits for.

## Other rules
- "Connect" means a chain of dependencies in one direction. Two steps that only share a dependency are unordered.
- Paths are compared as text, after resolving `.`, `..` and the root. Links and case aren't resolved, so the tracer has to record real paths.
- A folder above the root doesn't stand for the files in the root, so `pin /usr` doesn't pin a build in /usr/src, and `ship ..` covers ../pkg.deb but nothing in the root. Nor does a write in the root change a listing of such a folder.
- The inert devices are known by their absolute paths, so in a build whose root is /, dev/null is the device.
- An open of /dev/stdin, /dev/stdout or /dev/stderr uses the path in its result, like any other. So it's inert if that's a terminal, and an ordinary file if the stream was redirected to one.
- A write to an inert device satisfies a `ship` line, so a build that ships only /dev/null passes whatever its inputs are.
- A file from outside the build folder is machine-specific even when a step declares it. Only `pin` or that step's `accept` clears it.
- A pin excuses reading a file, but not a race on it or a listing of it.
- A file that an earlier step wrote needn't be among the reader's `inputs`. One that an unordered step makes is reported as a race, and not also as an input.
- A write reaches every reader that isn't declared to come before it, even if the file is written again in between, since a write may keep part of a file.
- What a step sees never passes to or through a step that it waits for. Beyond that, each link of a chain is checked against the declared order by itself.
- Reach needn't be exact across two or more races. If `check` needs `link`, and `stamp` and `lint` are unordered, a clock request in `stamp` is counted through `stamp -> check -> lint -> link`, which no single run allows, so it may outrank a real cause.
- A write to a folder or below it may change its list of names, so variation also passes to steps that list it.
- A step that races by writing into a folder sees that race, so it reaches all that the step writes. Nothing else passes to a step because it writes into a folder.
- A step isn't flagged for writing into a folder that only a step that waits for it makes.
- A read is called lucky if the step's first read came after an unordered step's write in the trace, unless the reader had already written the file itself.
- A write into a folder is called lucky for each step that it races with and that has a `mkdir` or a `write` of the folder earlier in the trace than the first such write, even if it only races with that step's `write`. Only what's called lucky depends on how the steps' events interleave.
- There's one race for each file or folder, however many steps take part, and one clock request for each step.
- A race keeps all its steps, its reach and its chains, even if a step that reads or lists the path accepts it.
- What would be no cause anyway, such as reading a pinned file, isn't counted as accepted. An `accept` with no path is allowed.
- If a step reads the machine's copy of a file and then changes it, the cause is that step's, and not that of a step that waits for it and reads the file. So only the first step can accept it.
- The shipped files are those under a `ship` path that the trace reads or writes, and that aren't gone. A path that has a `mkdir` as well is one of them, and the `mkdir` then counts as a write to it.
- A removed file that has no `write` is gone. A `mkdir` of its path doesn't bring a file back.
- A step that removes a file and then appends to it hasn't added to an old output. Nor does that make an earlier step's read a leftover.
- All shipped files count equally in the ranking. In a tie, races come first, then clock requests, and then other inputs by name, with a file before a listing of the same name.
- A cause has a chain for each shipped file that it reaches. Each has as few steps as rule 17 allows, and the nearest shipped files come first.
- The check fails if a declared output or a `ship` path is never written, or a step that declares files has no events. To ship a file that isn't built, pin that very path. That doesn't help if the path itself is gone.
- An undeclared output is noted if it's shipped or another step reads it, but doesn't fail the check.
- A dependency cycle, an unknown or repeated step, a build that ships nothing, an empty trace and a NUL byte in either input are refused.
- In the folder of logs, names that don't end in .strace are ignored. A step named a/b has its log in the subfolder a, and other subfolders are ignored.
- Logs that give no events are refused, as an empty trace is, but `--events` prints nothing and exits 0. The warning about clocks only comes with a report. `--events` needs `--strace`.
- If a log's time goes back, its lines are merged at the latest time that it has shown.
- A call that never returns gives nothing. A fault in a split call is reported at the line where it resumes.
- `creat` uses the path in its result, as an open does, but a failed one gives nothing. O_TRUNC counts as writing, even with O_RDONLY.
- A successful rmdir never makes an open with ENOENT a `read`. But for an open that succeeds, it's no sign that the path is a folder.
- A failed open with O_DIRECTORY is no sign of a folder either, even where it's a `list`, so it hides no `read` of that path. A failed mkdir or removal that counts as an event can make it a `list`.
- The realtime clocks are CLOCK_REALTIME, its variants and CLOCK_TAI. A program's name is the last part of its path.
- A folder that a rename gives a `mkdir` counts as one that the logs make. Renaming a folder that they didn't make is like renaming a file.
- Renaming a path to itself gives nothing. RENAME_EXCHANGE reads the files on both sides, removes the entries that get no replacement, and then makes each in its new place.
- Any call can show that a log has descriptors' paths, even by AT_FDCWD or before it resumes, but a pipe or a socket doesn't. AT_FDCWD with no path stands for the working folder. A link or a rename gives nothing at all if either path starts from a descriptor that has none.
- A relative path that needs the working folder is refused if the log doesn't show what started its process. `unshare` ends the sharing that CLONE_FS began.
