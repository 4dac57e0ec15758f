root /b
ship app
step gen
step cc
