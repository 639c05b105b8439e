# Reviews

## 2027-01-07, of b9fa941
Four bugs, worst first. All were seen in the built program, on LAS files from a writer of the reviewer's own.

### 1. On a slope, a thicket that lets a few pulses through is open land
**Input.** A field of 100 by 100 m, whose ground is at 100 + 0.3 x (17 degrees). Each cell (x, y) has two
points, at (x + 0.25, y + 0.25) and (x + 0.75, y + 0.75). Where 20 <= x, y < 80, both are 1.3 m above the
ground, in class 1 or 3, except that the first reaches the ground if x and y are both multiples of 4. All
ground points are in class 2. Draw it with no options.

**Right answer.** Fight or violet, and no easy running. The thicket stops 97% of the pulses, and has a
return from beneath every 4 m. SPEC.md says that ground with too few measurements is never shown as easy
running, and rule 4 in NOTES.md that bushes aren't taken for ground. README.md only excepts thickets that
let *no* pulse through. On level ground, the same thicket gets 2,055 m² of fight, 1,521 of violet and no
open land.

**What it did.** 2,908 of the thicket's 3,600 m² are **open land**, and none is fight, walk or violet. 57 m²
are cliff. The summary has 548 points as undergrowth, of 6,975, and the rest as ground. It exits with 0.

It needs no regular pattern. With pulses at random places and 2 cm of noise:

| Thicket | Pulses that it stops | Pulses a m² | Slope | Open land |
|-|-|-|-|-|
| 60 m wide, 1.2 to 1.5 m high | 97% | 2 | 10 degrees | 49% |
| The same, with five seeds | 95% | 2 | 15 degrees | 19 to 26% |
| The same | 97% | 2 | level | 9% |
| 20 m wide, 0.9 to 1.1 m high | 97% | 2 | 10 degrees | 54% |
| The same | 97% | 4 | 20 degrees | 20% |

### 2. On a slope, a much narrower roof or thicket passes for ground than README.md says
**Input.** A field of 80 by 80 m at 100 + 0.2 x (11 degrees), with the same two points a cell, all in
class 1. Raise those with 30 <= x, y < 40 by 2.6 m. Or raise those with 30 <= x, y < 50 by 5 m.

**Right answer.** Violet, which is what both are on level ground. Rule 4 says that bushes and roofs aren't
taken for ground. README.md's exception starts at 17 m wide for a height of 2.6 m, and says nothing of slopes.

**What it did.** The first has 55 of its 100 m² as **open land**, and the second 250 of its 400. Each has a
cliff along its edge, and neither has any violet.

### 3. A run that's refused because `map.png` is a link removes `map.pgw` and `map.dxf`
**Input.** Any survey, with a picture that's kept in another folder:

    forestmap draw s.las --out m --lines
    mkdir else; mv m/map.png else/; ln -s ../else/map.png m/map.png
    forestmap draw s.las --out m --lines

**Right answer.** Either a new map, or a refusal that leaves all three files alone, as rule 10 says. That's
what happens if `map.dxf` is the link.

**What it did.** It said `"m/map.png": access is denied` and exited with 1. The old picture is still there,
but `map.pgw` and `map.dxf` are gone, so it has lost its place and its lines. The same happens without
`--lines`, and if `map.png` is a folder.

### 4. A file that's cut short after its points is drawn, even if it's in feet
**Input.** LAS 1.4, format 6, with a thicket 3 to 4 feet high and 40 wide that stops 70% of the pulses.
After the points is one record, `LASF_Projection` 2112, with `PROJCS["x",UNIT["foot",0.3048]]` and a NUL.
Cut off the file's last byte, or the whole record, which the header still promises.

**Right answer.** Exit 1, as for the whole file. Rule 5 says that an incomplete survey is refused, and
README.md that a file is refused if it's cut short. NOTES.md does say that a damaged record says nothing
of the units, but here the file is shorter than it says that it is.

**What it did.** It drew the thicket as **runnable forest**, and exited with 0. This is rare, since the cut
has to fall after the last point.

### For the owner to decide
README.md or NOTES.md allows each of these, and each could hurt a user. All were tried.
- A rock wall that's 4 m wide and 10 m high is runnable forest, with no black or violet. Only NOTES.md
  warns of that. A flat-topped crag 10 to 30 m wide and 4 m high is violet, with no cliff.
- Young trees, 2.1 to 4 m high, that stop 80% of the pulses are runnable forest, since all that's above
  2 m is canopy. README.md's limits don't mention it.
- A cloud or other unclassed returns, 40 m wide and 800 m up, with nothing beneath, is fight inside a cliff.
  One that's 60 m wide adds 37 km of false contours to `map.dxf`.
- `--min-green 250` turns a real thicket of 10 by 10 m, with 43 m² of fight, into open land.
- A file whose only WKT is in a `liblas` record, and not a `LASF_Projection` one, is drawn though that says
  feet. So is one whose WKT in feet lacks its last bracket.
- Ctrl-C while the lines are written leaves a hidden `.map.dxf.….saving~` in the folder, here of 74 MB.

These were settled in an earlier ticket, and are still as README.md says:
- Open land: an unclassed lake, a 4 m stream in class 9, an unclassed roof 18 m wide, a smooth dome of
  thicket 8 m wide, and the top of a 10 m face that falls into water.
- Runnable forest: most of a 6 m house in class 6, a thicket in feet that has only an EPSG number, and thin
  ground that's violet until its points are given twice.
- One unmarked low echo in 125 m² made 75% of a bare field violet.

### What was tried and held
- `--min-green` of 2, 7, 100 and 250 against a whole-map version, on six speckled maps with a lake and
  contours, in tiles of 5 to 1,536 m. The pictures and the square meters agreed.
- Rough land around the grid's origin, shuffled and split over files, with five tilings. All three
  outputs were the same. Rings around pits, hills and craters had the right layer and direction.
- Slopes, knolls, ridges, shores and islands of up to 40 degrees, at 2 to 16 points a m², also cut by the
  map's edge. None got green or violet. Cliffs of 1.6 to 40 m at three angles, and gorges, got black.
- Every LAS version and point format, 16 ways to write WKT, and 1,500 randomly damaged headers, with no panic.
- One point, 3 million alike, strays up to 7,000 km away, and the extremes of each option.
- Three runs into one folder at once, Ctrl-C, an input that's replaced during a run or named twice
  through a link, and an output folder that's a link.

## 2027-01-07, of 6a98ea9
A second review of the same code, which looked where the first didn't. It found six more bugs, worst first,
all in the built program and on made-up surveys. "Two points a cell" means at (x + 0.25, y + 0.25) and
(x + 0.75, y + 0.75), and random pulses have 2 cm of noise. Ground is in class 2. Each run exited with 0.

### 1. A cliff that faces uphill isn't drawn
**Input.** Bare ground of 100 by 100 m, with two points a cell, at 100 - 0.5 x (27 degrees), and 4 m higher
where x >= 50. So a sheer face of 4 m runs across the hillside, and looks up it. Draw it with `--lines`.

**Right answer.** Black along all 100 m, and one `CLIFF` line. NOTES.md says that a cliff falls 3 m within 2 m,
or 1.5 m if that's 1 m more than the slope beside it, and "may face any way". Rule 4 says that cliffs aren't
shaved off. At 100 + 0.5 x, where the same face looks downhill, it gets 200 m² of black and a line of 99 m.

**What it did.** The face is a strip of **slow running**, 7 m wide, beside 1 m of runnable forest. There's no
violet and no `CLIFF` line, and the only black is 4 cells at the map's edges. 400 points of bare rock are
counted as undergrowth or canopy.

- A face of 3 m is lost in the same way at 100 - 0.3 x and 100 - 0.4 x, and with four random pulses a m².
- So is one on level ground at 100 whose back slopes down again, at 100 + max(0, 3 - 0.7 (x - 50)) where
  x >= 50. With two points a cell, that map is **all open land**, but for 2 black cells.

### 2. On a shore or at a cliff's foot, a thicket passes for ground at half the width that README.md gives
**Input.** Level land of 100 by 100 m at 101, with two points a cell. Those with x < 50 are water, in class 9.
Raise those with 50 <= x < 54 and 30 <= y < 70 by 0.8 m, and put them in class 1.

**Right answer.** Green or violet, which is what it is with land in place of the water. Rule 4 says that bushes
aren't taken for ground, and SPEC.md that unmeasured ground is never easy running. README.md's exception
starts at 7 m wide for this height, 17 m for 2.6 m and 33 m for any, and says nothing of shores or cliffs.

**What it did.** All of it is **open land**. It's the same at the map's edge, and beside a lake that sends
nothing back. Unlike the first review's bugs 1 and 2, this needs no slope.

| Thicket, 40 m long | Inland | On the shore |
|-|-|-|
| 4 m wide, 0.8 m high | 136 of 160 m² fight, and the rest green | 160 open land |
| 8 m wide, 1.3 m high | all 320 violet | 197 open land, 123 slow |
| 8 m wide, 2.6 m high | all 320 violet | 266 open land, 54 cliff |
| 17 m wide, 10 m high | all 680 violet | 607 open land, 73 cliff |

It also happens if some pulses get through. Take a belt of 6 by 200 m, 1 to 1.3 m high, that stops 97% of two
random pulses a m². With five seeds, it had no easy running inland, 22 to 41% of open land on a shore, and
32 to 50% at the foot of a 5 m cliff.

### 3. Beside a cliff, even a classed thicket can be easy running
**Input.** 100 by 200 m, with two random pulses a m². The ground is at 101, and 5 m higher where x >= 50. A
thicket covers it all, and stops 90% of the pulses, 0.6 to 1.8 m above the ground. Those are in class 4.

**Right answer.** Fight, violet or black. Nine in ten points are undergrowth, and no cell has near the 19 real
ground points within 3 m that easy running needs. NOTES.md widens the ground's band on a rock face, but this
ground is level on both sides. Without the cliff, the map is all fight and violet within 5 m of x = 50.

**What it did.** With five seeds, those 2,000 m² had 62 to 102 of **runnable forest or open land**, and 317 to
411 of slow running. So the map shows a way along the cliff that isn't there. Four pulses a m² with 95%
stopped did the same. README.md's remedy, a classified survey, doesn't help.

### 4. A rock wall that's 6 or 7 m wide is runnable forest if it runs diagonally
**Input.** Bare, level ground of 100 by 100 m at 101, with eight random pulses a m². It's 8 m higher where
|x - y| < 4.243 and 40 < x + y < 160, which is a wall 6 m wide and 85 m long.

**Right answer.** Black or violet. NOTES.md allows runnable forest only for a crag that's 5 m wide or less. One
of 6 m that runs north, with two points a cell, is 97% violet.

**What it did.** With three seeds, 528 to 536 of its 536 m² are **runnable forest**, and there's no black. At
7 m wide, it still has 356 to 363 m² of that.

### 5. With points in random order, memory grows faster than the survey
**Input.** One LAS file in format 1, of a gentle, bare slope with two points a m², each at a random place in
the whole square. Draw it with no options, on four cores.

**Right answer.** Rule 6 says that memory doesn't grow in step with the survey. README.md says that the index
grows slowly, and gives 230 MB for 335 million points in random order.

**What it did.** The last row takes more than twice as much for each point as the second. Few surveys are
shuffled like this, but README.md lists it as a case that works.

| Side | Points | Row by row | Random order |
|-|-|-|-|
| 4 km | 32 million | 48 MB | 147 MB |
| 8 km | 128 million | 62 MB | 179 MB |
| 16 km | 512 million | 85 MB, 6 s | 791 MB, 43 s |
| 20 km | 800 million | not tried | **1,999 MB**, 83 s |

### 6. A file whose GeoTIFF records say feet only in an Esri string is drawn
**Input.** LAS 1.2 with two `LASF_Projection` records. 34735 has the keys 1024 = 1, 3072 = 32767, and 3073,
which points to this text in 34737:

    ESRI PE String = PROJCS["x",GEOGCS["g",UNIT["Degree",0.01745]],PROJECTION["t"],UNIT["Foot_US",0.3048006]]|

**Right answer.** Exit 1, as for that WKT in record 2112. NOTES.md says that a file is refused if any of its
`LASF_Projection` records says that it isn't in meters (and see rule 8). Neither record is damaged.

**What it did.** It drew the map as if in meters. This is rare, since key 3076 has to be missing.

### For the owner to decide
- A survey that's reached through a link inside the output folder is refused. With `laser` a link to another
  disk, `draw laser/f.las --out .` says "access is denied" and advises editing package.stet. `--out m` works.
- A shaft that's 2 by 2 m and 10 m deep is open land, with no mark. One of 3 by 3 m gets black.
- Under trees that stop 70% of two pulses a m², a straight 3 m cliff has gaps of easy running up to 3 m long,
  and its line is in 17 pieces. A 2 m cliff has no black or violet for over a third of its length.
- Two flight lines that differ by 0.3 m in height turn a bare field green, with no warning. 0.2 m is fine.
- Bare ground gets slow running along sharp crests of 35 degrees, and along ditches 1 m wide and deep.
- A diagonal stream in class 9 that's 8 or 9 m wide is partly open land. README.md says up to 7 m.

### What was tried and held
- One forest moved by odd meters, to 33,500 km east, below sea level and 2,500 m up, and stored with finer and
  negative scales and odd offsets. The picture and the summary were the same. At 8,800 m, 2 pixels differed.
- 19,839 files and an empty one, with 64 open files allowed, gave the same picture and lines as one file.
- Maps of 200 km by 100 m, both ways, and 1,000 points a m². Two tilings of the wide and the dense one agreed.
- Hummocks, bushes, closed canopy and a steep slope, each over 4 km², took at most a second.
- Embankments from 1.5 m high, dunes and cones of up to 39 degrees got next to no green. Chasms from 1.5 m wide
  got black. Level ground exactly at a contour's height got no false lines.
- File and folder names with spaces, stars, dashes and bytes that aren't UTF-8, and `--out` of `.` or `..`.
- Runs that hit a limit on file size or open files kept the last map's files. I didn't try a full disk.
