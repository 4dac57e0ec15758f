root /b
ship out
step clean
step pack
outputs out
step gen
step late
needs pack
