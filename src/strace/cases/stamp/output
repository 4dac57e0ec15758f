Found 2 possible causes of variation. 2 can reach a shipped file.

1. race on out/date.h: reaches 1 of 1 shipped file
   [cc] reads it, unordered with writes by [stamp]
   lucky order: [cc] came after [stamp], but nothing makes it wait
   chain: out/date.h -> [cc] -> out/app

2. clock request in [stamp]: reaches 1 of 1 shipped file
   chain: clock -> [stamp] -> out/date.h -> [cc] -> out/app

The declarations and the trace disagree:
- [all] has no events in the trace
