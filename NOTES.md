# Notes

## Open questions
- SPEC.md names no file format. The program reads uncompressed LAS, and refuses LAZ with advice to
  unpack it. Should it read LAZ itself?
- Coordinates are taken to be meters on one projected grid. The coordinate system that a file names
  isn't read, so a survey in feet or degrees has to be reprojected first. Does the club have any?
- SPEC.md gives no numbers for running height, the greens, a cliff or "too few measurements". Ours
  were chosen on made-up forests, and should be compared with a piece of the club's own.

## Rules that must always hold
1. Each point is classified and counted exactly once.
2. The map has no seams: it and the counts are the same for any tile size or thread count, and for
   any order of the points.
3. Ground with too few measurements is marked unknown, and is never shown as easy running.
4. Trees and bushes aren't taken for ground, and hills and cliffs aren't shaved off as trees.
5. A damaged or incomplete survey is refused, and never drawn as if it were whole.
6. Memory doesn't grow in step with the survey: a thread holds one tile's points at a time.
