Found 1 possible cause of variation. 0 can reach a shipped file.

1. race on /var/log/errors: reaches no shipped file
   [a] writes it, unordered with writes by [b]
   [b] writes it, unordered with writes by [a]

The declarations and the trace disagree:
- [c] has no events in the trace
