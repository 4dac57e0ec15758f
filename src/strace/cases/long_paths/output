read a t.c
mkdir a deep
write a deep/x
read a /etc/hostname
remove a /tmp/t
write a out
