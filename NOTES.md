# Notes

## Open questions
- Should a step be flagged if it writes into a folder that only a step that waits for it makes? Taken as no: the two are ordered, so it's no race, and a trace that records every `mkdir` can't show it.
- If a step is sure of a folder, and so only races with another's `write` of it, does that other's earlier `mkdir` make the order lucky? Taken as yes, since it "made or removed it before". The alternative is to count only the `write`.

## Rules that must always hold
1. Two steps are ordered only if declared dependencies connect them, whatever order the trace shows.
2. Unordered steps that touch one file are always flagged if either writes it, unless both only `mkdir` it, and ordered steps never are. /dev/null and /dev/zero don't count as files, here or below.
3. No clock request, folder listing or file that comes from my machine goes unreported.
4. A cause is followed through any number of intermediate files, to every shipped file that it can reach.
5. An input that can't reach a shipped file is never ranked above one that can.
6. Every link of a chain is something that the trace shows.
7. A build file or a trace that can't be understood is refused, and never gets a clean report.
8. Nothing written to /dev/null or /dev/zero reaches another step: adding reads and writes of them to a trace changes no cause, rank or chain.
9. A step that writes into a folder that only unordered steps make is always flagged.
10. Steps that each make sure of a folder before writing into it never race for making it.
11. Broad `inputs` never hide that a step adds to an old file that its `outputs` name more closely.

## Other rules
- "Connect" means a chain of dependencies in one direction. Two steps that only share a dependency are unordered.
- Paths are compared as text, after resolving `.`, `..` and the root. Links and case aren't resolved, so the tracer has to record real paths.
- A folder above the root doesn't stand for the files in the root, so `pin /usr` doesn't pin a build in /usr/src, and `ship ..` covers ../pkg.deb but nothing in the root. Nor does a write in the root change a listing of such a folder.
- /dev/null and /dev/zero are known by their absolute paths, so in a build whose root is /, dev/null is the device.
- A write to /dev/null or /dev/zero satisfies a `ship` line, so a build that ships only /dev/null passes whatever its inputs are.
- A file from outside the build folder is machine-specific even when a step declares it. Only `pin` clears it.
- A pin excuses reading a file, but not a race on it or a listing of it.
- A file that an earlier step wrote needn't be among the reader's `inputs`. One that an unordered step makes is reported as a race, and not also as an input.
- A write reaches every reader that isn't declared to come before it, even if the file is written again in between, since a write may keep part of a file.
- What a step sees never passes to or through a step that it waits for. Beyond that, each link of a chain is checked against the declared order by itself.
- Reach needn't be exact across two or more races. If `check` needs `link`, and `stamp` and `lint` are unordered, a clock request in `stamp` is counted through `stamp -> check -> lint -> link`, which no single run allows, so it may outrank a real cause. A cause that several steps see may also be shown with such a chain.
- A write to a folder or below it may change its list of names, so variation also passes to steps that list it.
- A step that races by writing into a folder sees that race, so it reaches all that the step writes. Nothing else passes to a step because it writes into a folder.
- A read is called lucky if the step's first read came after an unordered step's write in the trace, unless the reader had already written the file itself.
- A write into a folder is called lucky for each step that it races with and that has a `mkdir` or a `write` of the folder earlier in the trace than the first such write. Only what's called lucky depends on how the steps' events interleave.
- There's one race for each file or folder, however many steps take part, and one clock request for each step.
- If one step adds to its own old output and another reads that file undeclared, those are two causes.
- The shipped files are those under a `ship` path that the trace reads or writes. A path that has a `mkdir` as well is one of them, and the `mkdir` then counts as a write to it.
- All shipped files count equally in the ranking. In a tie, races come first, then clock requests, and then other inputs by name, with a file before a listing of the same name.
- A cause has a chain for each shipped file that it reaches. Each has as few steps as possible, and the nearest shipped files come first.
- The check fails if a declared output or a `ship` path is never written, or a step that declares files has no events. To ship a file that isn't built, pin that very path.
- An undeclared output is noted if it's shipped or another step reads it, but doesn't fail the check.
- A dependency cycle, an unknown or repeated step, a build that ships nothing, an empty trace and a NUL byte in either input are refused.
