write a new
read a new
read a out
write a out
write a new
remove a new
