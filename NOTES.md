# Notes

## Open questions
- On a steep slope, a wide, smooth roof that isn't in class 6 looks just like bare rock behind a lip or
  on a ridge. Rock is to be ground right up to its lip, and roofs aren't to pass for ground more often.
  Which comes first? For now it's the rock. In made-up scenes no narrower roof passes because of that, but
  one of about 17 m or more that mostly passes anyway is ground up to its edge, about a tenth more of it.
- Does rule 14 cover a thicket's corners? For now it doesn't. A cell is graded from the 7 by 7 m around
  it, so the open ground beside a thicket can make a few cells at a corner easy running, or a lone bush.

## Rules that must always hold
1. Each point is classified and counted exactly once.
2. The map has no seams: it and the counts are the same for any tile size or thread count, and for
   any order of the points. So is `map.dxf`, byte for byte.
3. Ground with too few measurements is marked unknown, and is never shown as easy running.
4. Trees, bushes and roofs aren't taken for ground, and hills and cliffs aren't shaved off as trees.
   A smooth, rounded knoll or ridge that's at least 12 m wide and nowhere steeper than 40 degrees is
   ground, whichever way it runs. If it's well measured and has no bushes, it gets no green and no
   unknown. Bare rock is ground right up to its lip. A sheer face of 4 m or more on a slope of up to
   30 degrees, or of 3 m on up to 20, gets black along its length and its `CLIFF` line, whichever way
   it faces. A well measured, bare ridge with even sides of up to 35 degrees is ground, and gets no
   green or violet, whichever way it runs.
5. A damaged or incomplete survey is refused, and never drawn as if it were whole.
6. Memory doesn't grow in step with the survey, even with `--lines`: a thread holds no more than one
   tile's points at a time.
7. Water, and points that are classed as vegetation or buildings (4, 5 and 6), take no part in finding
   the ground, in any point format. It's just what it would be without them.
8. A file that says that its positions or heights aren't in meters is never drawn, and the last map
   stays as it was.
9. Each contour in `map.dxf` is one whole line, which closes or else ends only beside violet or the
   map's edge. Contours never cross, and no line enters violet.
10. `map.dxf` is never left partly written, or beside another map's picture. A refused run leaves it,
    `map.png` and `map.pgw` alone.
11. The picture, `map.pgw` and the counts of points and colors are the same with or without `--lines`.
12. `--min-green` changes only the green of the patches that it leaves out. Every other pixel, the counts
    of points, `map.pgw` and `map.dxf` are the same for any value of it.
13. The summary's square meters are those of the picture as saved.
14. A thicket that's measured from beneath is never easy running. That's one 1 to 2 m high, with returns
    from the ground at least every 4 m each way, on an even slope of up to 30 degrees that faces any way.
    It's also one in class 4 that stops 90% of the pulses, even beside a cliff.

## Other rules
- LAZ is refused, with advice to unpack it. Coordinates are meters on one projected grid, and only
  the units of the coordinate system that a file names are read.
- A file is refused if any of its `LASF_Projection` records says that it isn't in meters, even if
  another says that it is. In WKT, a unit is a meter if its length is 1 and it isn't called a foot.
  In GeoTIFF keys, unit 0 (undefined) says nothing, and 32767 (user-defined) isn't a meter. A record
  that's damaged anywhere says nothing, and nor do those behind one whose size is wrong.
- A point is ground up to 0.3 m above the ground, undergrowth up to 2 m, and canopy above that. More
  than 1 m below, it's noise. On a rock face, the band that counts as ground is wider, except for
  points in classes 4, 5 and 6.
- Points that the surveyor marked as withheld, as noise (classes 7 and 18) or as water (9) are counted
  as withheld, and not used.
- Points in classes 4, 5 and 6 set the map's size, and are counted and graded by the ordinary heights
  everywhere, so one within 0.3 m of the ground counts as ground. All other classes are ignored.
- The ground in a cell is known if at least six cells within 4 m have a ground point, and they lie
  toward all four corners. Cliffs and contours are never drawn over unknown ground.
- Where a bush hides the top of a knoll, its height is measured from the curve of the ground around
  it. On the sharpest knolls that curve is too low, and a bush of 1.4 m or so may count as canopy.
- A cell is graded from the 7 by 7 m around it. If 15%, 35% or 55% of the ground and undergrowth
  points there are undergrowth, it's slow, walk or fight. It's also slow if one more undergrowth point
  in place of a ground point would make it so. Easy ground is open if under 10% of the points are canopy.
- A patch is a whole group of slow, walk and fight cells that are joined side to side, and a cell under
  a contour or a cliff counts as the color that it would have without that. If a patch has fewer cells
  than `--min-green` (1 to 250, and 1 by default), each becomes open land or runnable forest by the rule
  for canopy above, in which undergrowth counts among the points. But a patch stays if one of its cells
  shares a side with violet, or lies in the map's outermost rows or columns.
- A cliff falls 3 m within 2 m, or else 1.5 m, if that's 1 m more than the slope beside it falls. It
  may face any way. The slope beside it is the mean of its two sides, on a diagonal the steeper one,
  and next to unknown ground the one that's known. Heights are a meter apart, so a fall of under 2.2 m
  that takes the whole 2 m may be missed. A knoll that's as steep as rule 4 allows may get a few cells
  of cliff.
- Every fifth contour is thicker.
- A cell isn't ground if it's over 0.6 m above the slope through lower points that lie all around it, in
  an 11 m window, unless it's on a smooth surface. One of those has to be a dip, such as a return from under
  a thicket or the foot of its edge. So on a slope, a rib of rock that's under 11 m wide and 0.6 to 2.5 m
  high may be green or violet.
- The widest window is 33 m. A steep crag that's narrower than that may be shaved off, and is then
  unknown, or shown as runnable forest if it's 5 m wide or less.
- The map is the smallest rectangle that holds the points that aren't withheld. One of over 2,000 km² is
  refused as a likely stray point or file, unless `--max-area` is raised.
- A file is refused if it's named twice, changes while it's read, is a pipe, holds more or fewer
  points than its header says, or has two blank records in a row (all zeros or all ones).
- Lines run through squares of four neighboring cells' centers, none of them violet, in straight steps
  from side to side. A center has the smoothed height that the picture's contours come from.
- A contour lies at each multiple of `--contours`, zero and below included. It crosses each side
  between a center at or above its height and one below, by linear interpolation. If a square's high
  centers are opposite, it cuts off the low corners. Where the ground is exactly at its height, it may
  touch itself. A ring that's both a depression and an index contour is a depression.
- A cliff's line outlines the black cells in the same way, but through the middles of the sides. A step
  is kept only if its two sides' other centers add up to more height than their black ones.
- Lengths are measured flat, before points are rounded to the millimeter. No two points in a row are
  alike, and a ring doesn't repeat its first.
- A new map replaces the one in the output folder, and a run without `--lines` removes `map.dxf`. If
  saving is cut short, `map.pgw` and `map.dxf` may be missing. Of two runs into one folder, the one that
  saves last wins.
- A run fails, names the file and leaves the last map if the disk has no room for `map.png` or `map.dxf`,
  or if something is in the way. That's a folder with anything in it, in the place of any of the three
  files. For `map.png` it's also an empty folder, a pipe or a link out of the output folder, and for
  `map.dxf` with `--lines`, an empty folder, a pipe or any link.
