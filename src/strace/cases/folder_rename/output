mkdir stage tmp
write stage tmp/z.new
read stage tmp/z.new
write stage tmp/z
remove stage tmp/z.new
mkdir stage tmp/lib
read stage x.a
write stage tmp/lib/x.a
clock publish
mkdir publish out
mkdir publish out/lib
read publish tmp/lib/x.a
write publish out/lib/x.a
remove publish tmp/lib/x.a
remove publish tmp/lib
read publish tmp/z
write publish out/z
remove publish tmp/z
remove publish tmp
