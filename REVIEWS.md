# Reviews

## 2027-01-07, of b9fa941
Four bugs, worst first. All were seen in the built program, on LAS files from a writer of the reviewer's own.

### 1. On a slope, a thicket that lets a few pulses through is open land
**Input.** A field of 100 by 100 m, whose ground is at 100 + 0.3 x (17 degrees). Each cell (x, y) has two
points, at (x + 0.25, y + 0.25) and (x + 0.75, y + 0.75). Where 20 <= x, y < 80, both are 1.3 m above the
ground, in class 1 or 3, except that the first reaches the ground if x and y are both multiples of 4. All
ground points are in class 2. Draw it with no options.

**Right answer.** Fight or violet, and no easy running. The thicket stops 97% of the pulses, and has a
return from beneath every 4 m. SPEC.md says that ground with too few measurements is never shown as easy
running, and rule 4 in NOTES.md that bushes aren't taken for ground. README.md only excepts thickets that
let *no* pulse through. On level ground, the same thicket gets 2,055 m² of fight, 1,521 of violet and no
open land.

**What it did.** 2,908 of the thicket's 3,600 m² are **open land**, and none is fight, walk or violet. 57 m²
are cliff. The summary has 548 points as undergrowth, of 6,975, and the rest as ground. It exits with 0.

It needs no regular pattern. With pulses at random places and 2 cm of noise:

| Thicket | Pulses that it stops | Pulses a m² | Slope | Open land |
|-|-|-|-|-|
| 60 m wide, 1.2 to 1.5 m high | 97% | 2 | 10 degrees | 49% |
| The same, with five seeds | 95% | 2 | 15 degrees | 19 to 26% |
| The same | 97% | 2 | level | 9% |
| 20 m wide, 0.9 to 1.1 m high | 97% | 2 | 10 degrees | 54% |
| The same | 97% | 4 | 20 degrees | 20% |

### 2. On a slope, a much narrower roof or thicket passes for ground than README.md says
**Input.** A field of 80 by 80 m at 100 + 0.2 x (11 degrees), with the same two points a cell, all in
class 1. Raise those with 30 <= x, y < 40 by 2.6 m. Or raise those with 30 <= x, y < 50 by 5 m.

**Right answer.** Violet, which is what both are on level ground. Rule 4 says that bushes and roofs aren't
taken for ground. README.md's exception starts at 17 m wide for a height of 2.6 m, and says nothing of slopes.

**What it did.** The first has 55 of its 100 m² as **open land**, and the second 250 of its 400. Each has a
cliff along its edge, and neither has any violet.

### 3. A run that's refused because `map.png` is a link removes `map.pgw` and `map.dxf`
**Input.** Any survey, with a picture that's kept in another folder:

    forestmap draw s.las --out m --lines
    mkdir else; mv m/map.png else/; ln -s ../else/map.png m/map.png
    forestmap draw s.las --out m --lines

**Right answer.** Either a new map, or a refusal that leaves all three files alone, as rule 10 says. That's
what happens if `map.dxf` is the link.

**What it did.** It said `"m/map.png": access is denied` and exited with 1. The old picture is still there,
but `map.pgw` and `map.dxf` are gone, so it has lost its place and its lines. The same happens without
`--lines`, and if `map.png` is a folder.

### 4. A file that's cut short after its points is drawn, even if it's in feet
**Input.** LAS 1.4, format 6, with a thicket 3 to 4 feet high and 40 wide that stops 70% of the pulses.
After the points is one record, `LASF_Projection` 2112, with `PROJCS["x",UNIT["foot",0.3048]]` and a NUL.
Cut off the file's last byte, or the whole record, which the header still promises.

**Right answer.** Exit 1, as for the whole file. Rule 5 says that an incomplete survey is refused, and
README.md that a file is refused if it's cut short. NOTES.md does say that a damaged record says nothing
of the units, but here the file is shorter than it says that it is.

**What it did.** It drew the thicket as **runnable forest**, and exited with 0. This is rare, since the cut
has to fall after the last point.

### For the owner to decide
README.md or NOTES.md allows each of these, and each could hurt a user. All were tried.
- A rock wall that's 4 m wide and 10 m high is runnable forest, with no black or violet. Only NOTES.md
  warns of that. A flat-topped crag 10 to 30 m wide and 4 m high is violet, with no cliff.
- Young trees, 2.1 to 4 m high, that stop 80% of the pulses are runnable forest, since all that's above
  2 m is canopy. README.md's limits don't mention it.
- A cloud or other unclassed returns, 40 m wide and 800 m up, with nothing beneath, is fight inside a cliff.
  One that's 60 m wide adds 37 km of false contours to `map.dxf`.
- `--min-green 250` turns a real thicket of 10 by 10 m, with 43 m² of fight, into open land.
- A file whose only WKT is in a `liblas` record, and not a `LASF_Projection` one, is drawn though that says
  feet. So is one whose WKT in feet lacks its last bracket.
- Ctrl-C while the lines are written leaves a hidden `.map.dxf.….saving~` in the folder, here of 74 MB.

These were settled in an earlier ticket, and are still as README.md says:
- Open land: an unclassed lake, a 4 m stream in class 9, an unclassed roof 18 m wide, a smooth dome of
  thicket 8 m wide, and the top of a 10 m face that falls into water.
- Runnable forest: most of a 6 m house in class 6, a thicket in feet that has only an EPSG number, and thin
  ground that's violet until its points are given twice.
- One unmarked low echo in 125 m² made 75% of a bare field violet.

### What was tried and held
- `--min-green` of 2, 7, 100 and 250 against a whole-map version, on six speckled maps with a lake and
  contours, in tiles of 5 to 1,536 m. The pictures and the square meters agreed.
- Rough land around the grid's origin, shuffled and split over files, with five tilings. All three
  outputs were the same. Rings around pits, hills and craters had the right layer and direction.
- Slopes, knolls, ridges, shores and islands of up to 40 degrees, at 2 to 16 points a m², also cut by the
  map's edge. None got green or violet. Cliffs of 1.6 to 40 m at three angles, and gorges, got black.
- Every LAS version and point format, 16 ways to write WKT, and 1,500 randomly damaged headers, with no panic.
- One point, 3 million alike, strays up to 7,000 km away, and the extremes of each option.
- Three runs into one folder at once, Ctrl-C, an input that's replaced during a run or named twice
  through a link, and an output folder that's a link.
