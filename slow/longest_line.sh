#!/bin/sh
# A record whose line is too long for encode is refused by export. This takes gigabytes of memory,
# so the gate leaves it out. Run it as: PROGRAM=$PWD/tmp/overlay slow/longest_line.sh
set -eu
folder=$(mktemp -d)
trap 'rm -r "$folder"' EXIT
cd "$folder"

name=A-NAME-OF-THE-GREATEST-LENGTH1
echo "01 R. 02 T OCCURS 16777215. 05 $name PIC X. 05 D REDEFINES $name PIC 9." > wide.cpy
head -c 16777215 /dev/zero | tr '\0' '\361' > wide.dat
code=0
"$PROGRAM" export wide.cpy wide.dat -o lines 2> err || code=$?
[ "$code" -eq 2 ]
grep -q 'record 1 needs a line of 1 GiB' err
[ ! -e lines ]
