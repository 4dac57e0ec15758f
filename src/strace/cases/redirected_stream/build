root /b
ship out
step a
  outputs out
step b
step c
