root /b
ship out
step a
inputs .
outputs out
