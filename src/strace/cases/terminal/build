root /b
ship dist
step a
outputs dist/a
step b
outputs dist/b
