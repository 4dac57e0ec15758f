root /b
ship out
step a
