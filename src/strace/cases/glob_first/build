root /b
ship out
step pack
outputs out
step gen
outputs gen
