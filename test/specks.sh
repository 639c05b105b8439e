#!/bin/sh
# Leaves out the specks of a square kilometer with the built program, $PROGRAM, on real threads.
set -eu

"$PROGRAM" sample --out forest.las --density 2 > /dev/null
"$PROGRAM" draw forest.las --out plain --lines > plain.txt
"$PROGRAM" draw forest.las --out first --lines --min-green 1 | cmp - plain.txt
cmp plain/map.png first/map.png

"$PROGRAM" draw forest.las --out first --lines --min-green 250 > first.txt
cmp plain/map.pgw first/map.pgw
cmp plain/map.dxf first/map.dxf
covers='^  (open land|runnable forest|slow running|walk|fight) '
test "$(grep -Ev "$covers" first.txt)" = "$(grep -Ev "$covers" plain.txt)"
test "$(grep 'slow running' first.txt)" != "$(grep 'slow running' plain.txt)"

for options in "--threads 1 --tile 5000" "--threads 3 --tile 173"; do
  "$PROGRAM" draw forest.las --out again --min-green 250 $options > again.txt
  head -n "$(wc -l < again.txt)" first.txt | cmp - again.txt
  cmp first/map.png again/map.png
done
