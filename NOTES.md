# Notes

## Open questions
- SPEC.md names no file format. The program reads uncompressed LAS, and refuses LAZ with advice to
  unpack it. Should it read LAZ itself?
- Coordinates are taken to be meters on one projected grid. The coordinate system that a file names
  isn't read, so a survey in feet or degrees has to be reprojected first. Does the club have any?
- SPEC.md gives no numbers for running height, the greens, a cliff or "too few measurements". Ours
  were chosen on made-up forests, and should be compared with a piece of the club's own.

## Rules that must always hold
1. Each point is classified and counted exactly once.
2. The map has no seams: it and the counts are the same for any tile size or thread count, and for
   any order of the points.
3. Ground with too few measurements is marked unknown, and is never shown as easy running.
4. Trees and bushes aren't taken for ground, and hills and cliffs aren't shaved off as trees.
5. A damaged or incomplete survey is refused, and never drawn as if it were whole.
6. Memory doesn't grow in step with the survey: a thread holds one tile's points at a time.

## Other rules
- A point is ground up to 0.3 m above the ground, undergrowth up to 2 m, and canopy above that. More
  than 1 m below, it's noise. On a rock face, the band that counts as ground is wider.
- Points that the surveyor marked as withheld or as noise (classes 7 and 18) are counted and not
  used. All other classes in a file are ignored.
- The ground in a cell is known if at least six cells within 4 m have a ground point, and they lie
  toward all four corners. Cliffs and contours are never drawn over unknown ground.
- A cell is graded from the 7 by 7 m around it. If 15%, 35% or 55% of the ground and undergrowth
  points there are undergrowth, it's slow, walk or fight. It's also slow if one more undergrowth point
  in place of a ground point would make it so. Easy ground is open if under 10% of the points are canopy.
- A cliff falls 3 m within 2 m, or else 1.5 m, if that's 1 m more than the slope beside it falls.
- Every fifth contour is thicker.
- The widest window is 33 m. A roof or a canopy that's wider than that both ways, with no return from
  under it, passes for ground, and so can a smooth, low thicket that lets no pulse through. A steep
  crag that's narrower than the window may be shaved off, and is then unknown or shown as trees.
- The map is the smallest rectangle that holds the points. One of over 2,000 km² is refused as a
  likely stray point or file, unless `--max-area` is raised.
- A file is refused if it's named twice, changes while it's read, is a pipe, or holds more or fewer
  points than its header says. The same point in two different files counts as two.
- A new map replaces the one in the output folder. If saving is cut short, `map.pgw` may be missing.
