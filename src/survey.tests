import random
import system { FakeDisk }
import ./landscape { Landscape }
import ./las_files { Record }
import ./points { Point }
import ./sample
import ./stored
import ./systems { Style, System, Unit }

with Fs, Disk, FileInfo, FileControl = FakeDisk.new()

fn make(path: Path, side: sample.Side) -> Int { sample.save(path, Landscape { seed: 1 }, side, 1) }

fn points_of(path: Path) -> List<Point> {
  file = io.read(path)
  header = las.read_header(file, file.size)
  file[header.points_at..].chunks(header.record_size)
    .filter_map(record => header.read_point(record))
}

fn in_order(survey: [Point]) -> List<Point> {
  survey.sorted_by(point => (point.x, point.y, point.z))
}

test "every point of every file is stored once, whatever the size of a piece" {
  count = make("a.las", 120) + make("b.las", 9)
  var marked = io.read("b.las")
  marked[marked.size - 5] = 7
  io.save("b.las", marked)

  survey = load(open(["a.las", "b.las"]), ".", each(999, 1 << 20))
  var found = List<Point>()
  stored.each_run(survey.index, survey.index.extent else panic("no points"), (bin, run) => {
    var bytes = List.filled(run.size, u8(0))
    survey.fetch(run, edit bytes)
    found.extend(stored.points_of(bin, bytes))
  })

  expect in_order(found) == in_order(points_of("a.las") + points_of("b.las"))
  expect (survey.point_count, survey.withheld, found.size) == (count, 1, count - 1)
}

test "a file that's named twice is refused" {
  _ = make("a.las", 2)
  expect open(["a.las", "./a.las"]) fails BadFile { .. }
}

test "a folder is refused as one" {
  io.make_folders("tiles")
  expect open(["tiles"]) fails io.Error { reason: :is_folder, .. }
}

test "a file that changes after its header was read is refused" {
  _ = make("a.las", 4)
  sources = open(["a.las"])
  _ = make("a.las", each(3, 5))
  expect load(sources, ".") fails io.Error { reason: :changed, .. }
}

// A disk or a download loses whole sectors, which then read as zeros, or on flash memory as ones.
test "a file with a lost sector is refused, wherever it's cut into pieces" (seed: u16) {
  var rng = random.new(seed)
  _ = make("a.las", 12)
  (whole, record_size) = (io.read("a.las"), [20, 28, 67, 170][rng.below(4)])
  var file = copy whole[..227]
  file.store_le16(105, u16(record_size))
  for record in whole[227..].chunks(20) {
    file.extend(record)
    file.grow_by(record_size - 20, 0)
  }

  piece_size = [1, rng.between(2, 999), 1 << 20][rng.below(3)]
  io.save("a.las", file)
  expect load(open(["a.las"]), ".", piece_size).point_count == 144

  sector = 1 + rng.below(file.size / 512 - 1)
  file[512 * sector..][..512].fill(if rng.chance(0.5) { 0 } else { 0xff })
  io.save("a.las", file)
  expect load(open(["a.las"]), ".", piece_size) fails BadFile { .. }
}

test "one blank record is a point at the origin, and two in a row are refused" {
  _ = make("a.las", 2)
  (first, piece_size) = (each(0..3), each(1, 40, 60, 999))
  var file = io.read("a.las")
  file[227 + 20 * first..][..20].fill(0)
  io.save("a.las", file)
  expect load(open(["a.las"]), ".", piece_size).withheld == 0

  file[227 + 20 * first..][..40].fill(0)
  io.save("a.las", file)
  expect load(open(["a.las"]), ".", piece_size) fails BadFile { .. }
}

test "however large a file is, a thread takes no more than 40 MB of it at a time" {
  _ = make("a.las", 2)
  (record_size, count) = (each(20, 67, 65_535), each(1, 1_677_723, 4_000_000_000))
  var start = io.read("a.las"), sources = open(["a.las"])
  start.store_le16(105, u16(record_size))
  start.store_le32(107, u32(min(count, 80_000_000_000 / record_size)))
  sources[0].header = las.read_header(start, 227 + Int(start.load_le32(107)) * record_size)

  pieces = pieces_of(sources, piece_bytes, 8)
  expect pieces.all(piece => piece.count * record_size <= 40_000_000)
  expect pieces.sum(piece => piece.count) == sources[0].header.point_count
}

fn is_accepted(file: [u8]) -> Bool {
  io.save("a.las", file)
  _ = open(["a.las"]) catch BadFile(bad) {
    expect bad.name == "a.las" and bad.problem.ends_with("it has to be converted to meters")
    return false
  }

  true
}

const one_point = [las_files.Shot { x: 0, y: 0, height: 0.0, class: 2 }]

test "a file is refused just if it says that it isn't in meters, in any style and any place" {
  set_time_limit(120s)
  var rng = random.new(1)
  feet = System { grid: :feet, heights: :feet }.record(:old_wkt, edit rng)
  others = [
    Record { ..feet, user: "liblas" },
    Record { ..feet, id: 2111 },
    Record { id: 2112, body: [] },
    System { grid: :meters, heights: :meters }.record(:keys, edit rng),
    System { grid: :meters, heights: :meters }.record(:new_wkt, edit rng),
  ]

  for _ in 0..600 {
    (grid, heights) = (Unit.all.get(rng.below(7)), Unit.all.get(rng.below(9)))
    system = System { grid: if rng.chance(0.4) { :meters } else { grid }, heights }
    var records = others.filter(_ => rng.chance(0.5))
    records.push(system.record(Style.all[rng.below(4)], edit rng))
    rng.shuffle(edit records)
    cut = rng.below(records.size + 1)
    file = las_files.of(one_point, rng.below(11), records[..cut], records[cut..])
    expect (system, is_accepted(file)) == (system, system.is_in_meters())
  }
}

test "a record that isn't counted or doesn't fit says nothing, and hides no other" {
  (feet, empty) = (las_files.wkt(las_files.grid(`"foot",0.3048`)), las_files.wkt(""))

  // Where the count is, and where the size of the first record is.
  (is_before, is_count) = (each(true, false), each(true, false))
  (count_at, size_at) = if is_before { (100, 375 + 20) } else { (243, 375 + 54 + 1 + 30 + 20) }
  (before, after) = if is_before { (feet, empty) } else { (empty, feet) }
  var file = las_files.of(one_point, 6, [before], [after])
  expect not is_accepted(file)
  if is_count { file[count_at] = 0 } else { file[size_at] += 1 }
  expect is_accepted(file)

  var both = las_files.of(one_point, 6, [copy feet], [copy feet])
  both[if is_before { 375 + 21 } else { both.size - feet.body.size - 33 }] = 0xff
  expect not is_accepted(both)
}

test "a count of records that's too high only finds those that are there" {
  system = las_files.wkt(las_files.grid(each(`"foot",0.3048`, `"metre",1`)))
  var file = las_files.of(one_point, 6, [copy system], [system])
  is_in_meters = is_accepted(file)
  for at in [100, 243] { file.store_le32(at, u32.max_value()) }
  expect is_accepted(file) == is_in_meters
}
