list pack gen
list pack x
mkdir make gen
mkdir make doc
mkdir side gen
remove side x
write make x
