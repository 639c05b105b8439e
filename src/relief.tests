import ./grid { Rect }

// Returns the marks from -6 to 6 along a line across ridges, which run north or else east.
fn profile(interval: Interval, height: fn(Int) -> Int?) -> Text {
  turned = each(false, true)
  area = Rect { west: -6, south: -6, east: 7, north: 7 }
  planes = Grid<Plane?>.filled_by(area.grown(reach), (x, y) => {
    z = try height(if turned { y } else { x })
    Plane { z: F32(z), east: 0.0, north: 0.0, roughness: 0.0 }
  })

  found = marks(planes, interval)
  List
    .filled_by(13, i => symbol(if turned { found.at(0, i - 6) } else { found.at(i - 6, 0) }))
    .join("")
}

fn symbol(mark: Mark?) -> Str {
  match mark {
    none => "."
    some(:contour) => "c"
    some(:index_contour) => "i"
    some(:cliff) => "#"
  }
}

test "a step is a cliff, whichever way it faces" {
  step = each(150, -150, 2000)
  expect profile(100_000, at => 5000 + if at > 0 { step } else { 0 }) == "......##....."
}

test "a low step, an even hillside and a thin spike aren't cliffs" {
  expect profile(100_000, at => 5000 + if at > 0 { 140 } else { 0 }) == "............."
  expect profile(100_000, at => 5000 + 120 * at) == "............."
  expect profile(100_000, at => if at == 0 { 6000 } else { 5000 }) == "............."
}

test "a face that's sheer all the way is a cliff" {
  expect profile(100_000, at => 5000 + 150 * at) == "#############"
}

test "contours come at each interval, above and below sea level" {
  expect profile(250, at => 50 * at + 10) == ".c...ii....c."
}

test "nothing is marked on unknown ground, or because of it" {
  expect profile(250, at => if at > 0 { none } else { 50 * at + 1160 }) == "...c........."
  expect profile(100_000, at => if at == 0 { none } else { 600 + 500 * at.sign() })
    == "............."
}

test "the median of nine is the middle one" (values: [u8; 9]) {
  z = List.filled_by(9, i => F32(values[i]))
  expect median_of_nine([z[0], z[1], z[2], z[3], z[4], z[5], z[6], z[7], z[8]])
    == F32(values.sorted()[4])
}
