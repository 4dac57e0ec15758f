read configure config.in
read configure /etc/hostname
write configure config.h
read compile src/hello.c
read compile /usr/include/stdio.h
read compile /build/hello/config.h
write compile obj/hello.o
list link obj
read link obj/hello.o
write link dist/hello
read manual dist/hello
clock manual
write manual dist/hello.1
read check dist/hello
clock check
write check check.log
