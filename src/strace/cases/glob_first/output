Found 2 possible causes of variation. 2 can reach a shipped file.

1. race on gen/: reaches 1 of 1 shipped file
   [pack] lists it, unordered with writes to or below it by [gen]
   chain: gen/ -> [pack] -> out

2. listing of gen/: reaches 1 of 1 shipped file
   listed by [pack]: the order of its names depends on the file system
   chain: gen/ -> [pack] -> out
