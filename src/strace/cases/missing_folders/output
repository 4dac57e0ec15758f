remove clean old
list pack old
mkdir pack mine
list pack link
list pack gen
write pack out
mkdir gen gen
write gen link
mkdir late late
