# Notes

## Rules that must always hold
The inert devices, which README.md lists, don't count as files in these rules.

1. Two steps are ordered only if a chain of declared dependencies leads from one to the other, whatever order the trace shows. Sharing a dependency isn't enough.
2. Unordered steps that touch one file are always flagged if either writes it, unless both only `mkdir` it, and ordered steps never are.
3. A step that writes into a folder that only unordered steps make is always flagged, and steps that each make sure of the folder first never race for making it.
4. No clock request, folder listing or file from the machine goes unreported, unless the very step that took it in accepts it. Nothing but an `accept` or `accept-clock` line leaves a cause or a step out, or brings the report's line about accepted causes.
5. If a step adds to an old file that its `outputs` name more closely than its `inputs` do, no `inputs` hide its own read of that file, or an earlier step's.
6. A cause is followed through any number of intermediate files, to every shipped file that it can reach.
7. An input that can't reach a shipped file is never ranked above one that can.
8. Every link of a chain is something that the trace shows, and no chain passes through a step that its first step waits for.
9. A file that some allowed order of the steps leaves in place is never gone.
10. Nothing written to the inert devices reaches another step: adding reads and writes of them to a trace changes no cause, rank or chain.
11. A build file, a trace or a log that can't be understood is refused, and so is a log that's cut short. None of them ever gets a clean report.
12. Logs give the same report and exit code as the trace that `--events` prints for them.

## Other rules

### Paths
- Paths are compared as text, after resolving `.`, `..` and the root, so case matters.
- A write in the root doesn't change a listing of a folder above the root.
- The inert devices are known by their absolute paths, so in a build whose root is /, dev/null is the device.

### Causes
- There's one race for each file or folder, however many steps take part, and one clock request for each step.
- A read of a file that an unordered step wrote without reading it first is reported as a race, and not also as an input.
- A read is called lucky if the step's first read came after an unordered step's write in the trace, unless the reader had already written the file itself.
- A write into a folder is called lucky for each step that it races with and that has a `mkdir` or a `write` of the folder earlier in the trace than the first such write, even if it only races with that step's `write`.
- Only what's called lucky depends on how the steps' events interleave.
- What would be no cause anyway, such as reading a pinned file, isn't counted as accepted. An `accept` with no path is allowed.

### Reach, ranks and chains
- A write reaches every reader that isn't declared to come before it, even if the file is written again in between, since a write may keep part of a file.
- A write to a folder or below it may change its list of names, so variation also passes to steps that list it.
- A step that races by writing into a folder sees that race, so it reaches all that the step writes. Nothing else passes to a step because it writes into a folder.
- All shipped files count equally in the ranking. In a tie, races come first, then clock requests, and then other inputs by name, with a file before a listing of the same name.
- A cause has a chain for each shipped file that it reaches. Each has as few steps as rule 8 allows, and the nearest shipped files come first.

### Shipped files and disagreements
- A shipped file that also has a `mkdir` is written by that `mkdir` too. But a `mkdir` doesn't bring back a file that's gone.
- The check fails if a declared output or a `ship` path is never written, or a step that declares files has no events. To ship a file that isn't built, pin that very path. That doesn't help if the path itself is gone.
- A write to an inert device satisfies a `ship` line, so a build that ships only /dev/null passes whatever its inputs are.
- An undeclared output is noted if it's shipped or another step reads it, but doesn't fail the check.
- A dependency cycle, an unknown or repeated step, a build that ships nothing, an empty trace and a NUL byte in either input are refused.

### strace logs
- In the folder of logs, names that don't end in .strace are ignored. A step named a/b has its log in the subfolder a.
- Logs that give no events are refused, as an empty trace is, but `--events` prints nothing and exits 0. The warning about clocks only comes with a report. `--events` needs `--strace`.
- If a log's time goes back, its lines are merged at the latest time that it has shown.
- A call that never returns gives nothing. A fault in a split call is reported at the line where it resumes.
- `creat` uses the path in its result, as an open does, but a failed one gives nothing. O_TRUNC counts as writing, even with O_RDONLY.
- Neither a rmdir nor a failed open with O_DIRECTORY is a sign that a path is a folder, so neither hides a `read` of it.
- A failed mkdir or removal that counts as an event can make a failed open with O_DIRECTORY a `list`.
- The realtime clocks are CLOCK_REALTIME, its variants and CLOCK_TAI. A program's name is the last part of its path.
- A folder that a rename gives a `mkdir` counts as one that the logs make. Renaming a folder that they didn't make is like renaming a file.
- Renaming a path to itself gives nothing. RENAME_EXCHANGE reads the files on both sides, removes the entries that get no replacement, and then makes each in its new place.
- Any call can show that a log has descriptors' paths, even by AT_FDCWD or before it resumes, but a pipe or a socket doesn't. AT_FDCWD with no path stands for the working folder. A link or a rename gives nothing at all if either path starts from a descriptor that has none.
- A relative path that needs the working folder is refused if the log doesn't show what started its process. `unshare` ends the sharing that CLONE_FS began.
