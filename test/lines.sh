#!/bin/sh
# Saves the lines of a square kilometer with the built program, $PROGRAM, on real threads.
set -eu

"$PROGRAM" sample --out forest.las --density 4 > /dev/null
"$PROGRAM" draw forest.las --out plain --contours 1 > plain.txt
"$PROGRAM" draw forest.las --out first --contours 1 --lines > first.txt
head -n "$(wc -l < plain.txt)" first.txt | cmp - plain.txt
cmp plain/map.png first/map.png
grep -q '^  contours  *[1-9][0-9]*  *[1-9][0-9]*,[0-9][0-9][0-9] m$' first.txt

for options in "--threads 1 --tile 5000" "--threads 3 --tile 173"; do
  "$PROGRAM" draw forest.las --out again --contours 1 --lines $options > again.txt
  cmp first.txt again.txt
  cmp first/map.dxf again/map.dxf
done

# The scratch files are gone.
test "$(ls -A again | tr '\n' ' ')" = "map.dxf map.pgw map.png "

# A map.dxf that's a link is refused, and the last map stays.
"$PROGRAM" sample --out small.las --side 4 > /dev/null
mv first/map.dxf first/kept.dxf
ln -s kept.dxf first/map.dxf
status=0
"$PROGRAM" draw small.las --out first --lines 2> linked.txt || status=$?
test "$status" = 1
cmp first/map.dxf again/map.dxf
cmp first/map.png again/map.png
