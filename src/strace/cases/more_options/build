root /b
ship out
step x
step xx
step t
