Found 1 possible cause of variation. 1 can reach a shipped file.

1. host file /dev/ttyS0: reaches 1 of 2 shipped files
   read by [b]: it's outside the build folder and isn't pinned
   chain: /dev/ttyS0 -> [b] -> dist/b
