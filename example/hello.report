Found 5 possible causes of variation. 4 can reach a shipped file.

1. race on config.h: reaches 2 of 2 shipped files
   [compile] reads it, unordered with writes by [configure]
   lucky order: [compile] came after [configure], but nothing makes it wait
   chain: config.h -> [compile] -> obj/hello.o -> [link] -> dist/hello
   chain: config.h -> [compile] -> obj/hello.o -> [link] -> dist/hello -> [manual] -> dist/hello.1

2. host file /etc/hostname: reaches 2 of 2 shipped files
   read by [configure]: it's outside the build folder and isn't pinned
   chain: /etc/hostname -> [configure] -> config.h -> [compile] -> obj/hello.o -> [link] -> dist/hello
   chain: /etc/hostname -> [configure] -> config.h -> [compile] -> obj/hello.o -> [link] -> dist/hello -> [manual] -> dist/hello.1

3. listing of obj/: reaches 2 of 2 shipped files
   listed by [link]: the order of its names depends on the file system
   chain: obj/ -> [link] -> dist/hello
   chain: obj/ -> [link] -> dist/hello -> [manual] -> dist/hello.1

4. clock request in [manual]: reaches 1 of 2 shipped files
   chain: clock -> [manual] -> dist/hello.1

5. clock request in [check]: reaches no shipped file
