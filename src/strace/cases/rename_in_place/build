root /b
ship out
step a
  outputs out
