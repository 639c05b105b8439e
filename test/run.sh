#!/bin/sh
# Draws 20 million points with the built program, $PROGRAM, on real threads and in several ways.
set -eu

count=$("$PROGRAM" sample --out forest.las --side 1500 --density 10 | cut -d ' ' -f 1)
"$PROGRAM" draw forest.las --out first > first.txt
grep -q "^points  *$count\$" first.txt

for options in "--threads 1 --tile 5000" "--threads 3 --tile 173" "--tile-points 200000"; do
  "$PROGRAM" draw forest.las --out again $options > again.txt
  cmp first.txt again.txt
  cmp first/map.png again/map.png
  cmp first/map.pgw again/map.pgw
done

# The scratch files are gone.
test "$(ls -A again | tr '\n' ' ')" = "map.pgw map.png "

# A pipe looks whole even if its writer died, so it's refused.
"$PROGRAM" sample --out small.las --side 4 > /dev/null
status=0
cat small.las | "$PROGRAM" draw /dev/stdin --out piped 2> piped.txt || status=$?
test "$status" = 1
test ! -e piped/map.png
grep -q "a pipe" piped.txt
