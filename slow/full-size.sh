#!/bin/sh
# Draws 330 million points with $PROGRAM, in several ways. Run it in an empty folder with 12 GB free.
set -eu

count=$("$PROGRAM" sample --out forest.las --side 6000 --density 10 | cut -d ' ' -f 1)
start=$(date +%s)
"$PROGRAM" draw forest.las --out first > first.txt
echo "$count points in $(($(date +%s) - start)) s"
grep -q "^points  *$count\$" first.txt

"$PROGRAM" draw forest.las --out again --threads 3 --tile 777 --tile-points 1000000 > again.txt
cmp first.txt again.txt
cmp first/map.png again/map.png

"$PROGRAM" draw forest.las --out first --min-green 250 > first.txt
"$PROGRAM" draw forest.las --out again --min-green 250 --threads 3 --tile 777 > again.txt
cmp first.txt again.txt
cmp first/map.png again/map.png

# These are the closest contours that lines allow.
"$PROGRAM" draw forest.las --out first --lines --contours 0.25 > first.txt
"$PROGRAM" draw forest.las --out again --lines --contours 0.25 --threads 3 --tile 777 > again.txt
cmp first.txt again.txt
cmp first/map.dxf again/map.dxf
rm forest.las first/map.dxf again/map.dxf
