# Notes

## Open questions
- The spec names no input formats, so README.md defines two plain ones. Should the checker also read a real tracer's output, or a Ninja file?
- Is a file from outside the build folder machine-specific even when a step declares it? Taken as yes, since declaring /etc/hostname doesn't make it the same everywhere. Only `pin` clears it.
- Does "a chain for each" mean each cause, or each shipped file that a cause reaches? Taken as the second, which covers the first.
- Do some shipped files matter more than others? Taken as no, so causes are ranked by how many they reach.

## Rules that must always hold
1. Two steps are ordered only if declared dependencies connect them, whatever order the trace shows.
2. Unordered steps that touch one file are always flagged if either writes it, and ordered steps never are.
3. No clock request, folder listing or file that comes from my machine goes unreported.
4. A cause is followed through any number of intermediate files, to every shipped file that it can reach.
5. An input that can't reach a shipped file is never ranked above one that can.
6. Every link of a chain is something that the trace shows.
7. A build file or a trace that can't be understood is refused, and never gets a clean report.
