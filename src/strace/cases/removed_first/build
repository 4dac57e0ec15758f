root /b
ship app
step clean
step cc
outputs app
step check
needs clean
