mkdir gen obj
remove cc app
read cc gen.h
write gen gen.h
mkdir cc obj
write cc app
