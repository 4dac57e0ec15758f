root /build/hello
pin /usr/bin /usr/include
ship dist

step configure
  inputs config.in
  outputs config.h

step compile
  inputs src
  outputs obj

step link
  needs configure compile
  outputs dist/hello

step manual
  needs link
  outputs dist/hello.1

step check
  needs link
