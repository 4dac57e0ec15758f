root /b
ship out/app
pin /usr
step cc
outputs out/app
step stamp
outputs out/date.h
step all
needs cc stamp
