read x '/tmp/café'
write x a
list xx src
remove xx src/y
read t /usr/bin/date
clock t
write t v
read t v
write t out
remove t v
