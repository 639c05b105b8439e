# Notes

## Rules that must always hold
Where a rule has limits, it names their part of [Limits](README.md#limits) in README.md.

1. Each point is classified and counted exactly once, and the summary's square meters are those of the
   picture as saved.
2. The map has no seams. Its three files and its counts are the same, byte for byte, for any tile size,
   thread count or order of points.
3. Ground with too few measurements is marked unknown, and is never shown as easy running.
   (Limits: Water; Roofs and thickets; The survey's points.)
4. Trees, bushes and roofs aren't taken for ground, and hills and cliffs aren't shaved off as trees.
   (Limits: Roofs and thickets; Rock and cliffs.) Whichever way they run or face:
   - A smooth, rounded knoll or ridge that's at least 12 m wide and nowhere steeper than 40 degrees is
     ground. If it's well measured and has no bushes, it gets no green and no violet.
   - A well measured, bare ridge with even sides of up to 35 degrees is ground, and gets no green or violet.
   - Bare rock is ground right up to its lip, even though a wide, unclassed roof can then pass for it.
   - A sheer face of 4 m or more on a slope of up to 30 degrees, or of 3 m on up to 20, gets black along
     its length and its `CLIFF` line.
5. Apart from its corners, a thicket that's measured from beneath is never easy running. That's one 1 to
   2 m high, with returns from the ground at least every 4 m each way, on an even slope of up to 30 degrees
   that faces any way. It's also one in class 4 that stops 90% of the pulses, even beside a cliff.
   (Limits: Roofs and thickets.)
6. Water, and points that are classed as vegetation or buildings (4, 5 and 6), take no part in finding
   the ground, in any point format. It's just what it would be without them.
7. A survey that's damaged or incomplete, or that says that its positions or heights aren't in meters,
   is refused. Any refused run leaves all three of the last map's files as they were.
   (Limits: Files and units.)
8. `map.dxf` is never left partly written, or beside another map's picture.
9. Each contour in `map.dxf` is one whole line, which closes or else ends only beside violet or the
   map's edge. Contours never cross, and no line enters violet.
10. `--lines` changes only `map.dxf` and the summary's rows about lines. `--min-green` changes only the
    green of the patches that it leaves out, and their square meters in the summary.
11. Memory doesn't grow in step with the survey, even with `--lines`: a thread holds no more than one
    tile's points at a time. (Limits: Memory and time.)

## Other rules

### Reading a survey
- A file is refused if it's LAZ (with advice to unpack it), is named twice, changes while it's read, is a
  pipe, holds more or fewer points than its header says, or has two blank records in a row (all zeros or
  all ones).
- Only the units of a file's coordinate system are read, from its `LASF_Projection` records. In WKT, a unit
  is a meter if its length is 1 and it isn't called a foot. In GeoTIFF keys, unit 0 (undefined) says
  nothing, and 32767 (user-defined) isn't a meter. A record that's damaged anywhere says nothing, and nor
  do those behind one whose size is wrong. (Limits: Files and units.)
- Points that the surveyor marked as withheld, as noise (classes 7 and 18) or as water (9) are counted
  as withheld, and not used. No class matters but those and 4, 5 and 6.
- The map is the smallest rectangle that holds the points that aren't withheld.

### Finding the ground
- The widest window is 33 m. (Limits: Rock and cliffs.)
- A cell isn't ground if it's over 0.6 m above the slope through lower points that lie all around it, in
  an 11 m window, unless it's on a smooth surface. One of those has to be a dip, such as a return from under
  a thicket or the foot of its edge. (Limits: Rock and cliffs.)
- A bump is a knoll where it rises smoothly from the ground around it. That means that the lowest points
  within 2 m of a cell fit a gently bending surface to about 8 cm, with no step, no fall of much over
  40 degrees and no return from beneath. (Limits: Roofs and thickets.)
- Where a bush hides the top of a knoll, its height is measured from the curve of the ground around it.
  (Limits: Roofs and thickets.)

### Classes and colors
- A point is ground up to 0.3 m above the ground, undergrowth up to 2 m, and canopy above that. More
  than 1 m below, it's noise. On a rock face, the band that counts as ground is wider, except for points
  in classes 4, 5 and 6. One of those within 0.3 m of the ground still counts as ground.
- A cell is graded from the 7 by 7 m around it. If 15%, 35% or 55% of the ground and undergrowth
  points there are undergrowth, it's slow, walk or fight. It's also slow if one more undergrowth point
  in place of a ground point would make it so.
- Easy ground is open land if canopy is under 10% of the ground, undergrowth and canopy points there, and
  otherwise runnable forest. The same goes for a cell whose green `--min-green` leaves out.
- A cliff falls 3 m within 2 m, or else 1.5 m, if that's 1 m more than the slope beside it falls. It
  may face any way. The slope beside it is the mean of its two sides, on a diagonal the steeper one,
  and next to unknown ground the one that's known. (Limits: Rock and cliffs.)
- Cliffs and contours are never drawn over unknown ground.

### Lines
- Lines run through squares of four neighboring cells' centers, none of them violet, in straight steps
  from side to side. A center has the smoothed height that the picture's contours come from.
- A contour lies at each multiple of `--contours`, zero and below included. It crosses each side
  between a center at or above its height and one below, by linear interpolation. If a square's high
  centers are opposite, it cuts off the low corners. Where the ground is exactly at its height, it may
  touch itself. It goes on through cliffs.
- A ring that's both a depression and an index contour is a depression. A hollow's ring that violet cuts
  isn't one.
- A cliff's line outlines the black cells in the same way, but through the middles of the sides. A step
  is kept only if its two sides' other centers add up to more height than their black ones.
- Each line is one POLYLINE, to the millimeter. Lengths are measured flat, before points are rounded. No
  two points in a row are alike, and a ring doesn't repeat its first.

### Saving
- If saving is cut short, `map.pgw` and `map.dxf` may be missing. Of two runs into one folder, the one that
  saves last wins.
- A run fails, names the file and leaves the last map if the disk has no room for `map.png` or `map.dxf`,
  or if something is in the way. That's a folder with anything in it, in the place of any of the three
  files. For `map.png` it's also an empty folder, a pipe or a link out of the output folder, and for
  `map.dxf` with `--lines`, an empty folder, a pipe or any link.
