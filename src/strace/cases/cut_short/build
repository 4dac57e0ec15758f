root /b
ship app
step cc
outputs app
