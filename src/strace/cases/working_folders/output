read a run
read a tool
mkdir a out/bin
write a out/bin/alias
remove a out/old
read a 'out/café >1'
write a 'out/café >1'
remove a empty
list a src
list a src
remove a src/x.bak
