root /b
ship x
step pack
step make
  needs pack
  outputs x
step side
