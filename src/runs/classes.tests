// The classes that the surveyor gave: water, noise, vegetation and buildings.
import random { Rng }
import server/scenarios { run_command, write_file }
import ../las_files { Shot, grid_and_heights, meter, wkt }
import ../main { with_tool }
import ./fields { classed_field, field, knoll, level, wood }
import ./summaries { counts_in }
import ./tool { drawn, parts_drawn, refusal, summary_of }

// A sloping knoll with a gap in it, and some more points: they fill the gap, and a few are strewn
// elsewhere. Each of those is one of `lifts` above the ground.
fn knoll_and_more(edit rng: Rng, lifts: [F64]) -> (List<Shot>, List<Shot>) {
  (width, tilt, top) = (rng.between(3, 19), 0.2 * rng.float(), 3.0 * rng.float())
  lift = lifts[rng.below(lifts.size)]
  var land = List<Shot>(), more = List<Shot>()
  for shot in classed_field(24, 24, (_, _) => [(0.0, 2)]).shots {
    height = tilt * F64(shot.x) + knoll(top, 20.0, F64(shot.x - 12), F64(shot.y - 12))
    if 3 <= min(shot.x, shot.y) and max(shot.x, shot.y) < 3 + width {
      more.push(Shot { ..shot, height: height + lift })
      continue
    }

    land.push(Shot { ..shot, height })
    if rng.chance(0.1) {
      more.push(Shot { ..shot, height: height + lifts[rng.below(lifts.size)] })
    }
  }

  (land, more)
}

// Returns the summary's numbers by their labels, and the picture.
fn draw_mixed(take shots: List<Shot>, format: Int, edit rng: Rng) -> (Map<Text, Int>, List<u8>) {
  if rng.chance(0.5) { rng.shuffle(edit shots) }
  write_file("a.las", las_files.of(shots, format))
  (summary, png, _) = drawn("a.las --contours 0.5")
  (counts_in(summary), png)
}

test "a file whose points are all withheld adds to that count alone" with scenarios {
  with_tool(() => {
    // The top bit of the class's byte says that a point is withheld.
    write_file("b.las", classed_field(40, 40, (_, _) => [(9.0, 0x80)]).las())
    expect summary_of(field(12, 12, (_, _) => [0.0, 0.0]), "b.las")
      == "ground 288, withheld by the surveyor 1,600, open land 144"
    expect run_command("draw -o out b.las") == refusal("there are no points to draw")
  })
}

test "noise that's marked doesn't widen the map, and an unmarked echo is below the ground"
    with scenarios {
  with_tool(() => {
    noisy = level(16).with_shots([
      Shot { x: 8, y: 8, height: -2.5, class: 1 },
      Shot { x: 90, y: 90, height: 0.0, class: 7 },
      Shot { x: 80, y: 3, height: 10.0, class: 18 },
    ])

    expect summary_of(noisy.as_in_examples())
      == "ground 256, below the ground 1, withheld by the surveyor 2, unknown 4, open land 252"
  })
}

test "a lake that's classed as water is unknown" with scenarios {
  with_tool(() => {
    expect summary_of(level(24).with_middle(12, 0.0, 9))
      == "ground 432, withheld by the surveyor 144, unknown 148, open land 428"
  })
}

test "water and noise change nothing but the count of withheld points, in any point format"
    with scenarios {
  set_time_limit(120s)
  format = each(0..11)
  var rng = random.new(format)
  with_tool(() => {
    (land, more) = knoll_and_more(edit rng, [-3.0, -0.2, 0.0, 1.0])
    (without, png) = draw_mixed(land, format, edit rng)
    var numbers = copy without
    numbers["points"] = land.size + more.size
    numbers["withheld by the surveyor"] = more.size
    for class in [u8(7), 9, 18] {
      shots = land + more.map(shot => Shot { ..shot, class })
      expect draw_mixed(shots, format, edit rng) == (numbers, png)
    }
  })
}

// README.md gives these limits.
test "a narrow pond or shed is drawn as the land around it, and one of 8 m is unknown"
    with scenarios {
  set_time_limit(120s)
  with_tool(() => {
    expect summary_of(level(24).with_middle(4, 0.0, 9)).ends_with(", unknown 4, open land 572")
    expect summary_of(level(24).with_middle(4, 3.0, 6)).contains("runnable forest")
    for class in [u8(4), 5, 6, 9] {
      expect summary_of(level(24).with_middle(8, 3.0, class))
        .ends_with(", unknown 68, open land 508")
    }
  })
}

test "a roof, a thicket or a canopy that's classed as one and hides the ground is unknown"
    with scenarios {
  set_time_limit(120s)
  with_tool(() => {
    expect summary_of(level(32).with_middle(18, 2.5, 6))
      == "ground 700, over unknown ground 324, unknown 328, open land 696"
    expect summary_of(level(24).with_middle(10, 1.4, 4), "--tile 7 --threads 3")
      == "ground 476, over unknown ground 100, unknown 104, open land 472"
    expect summary_of(level(16).with_middle(16, 10.0, 5)) == "over unknown ground 256, unknown 256"
  })
}

test "points that are classed as vegetation are graded by their height" with scenarios {
  with_tool(() => {
    write_file("b.las", las_files.of(wood().shots, before: [wkt(grid_and_heights(meter, meter))]))
    expect parts_drawn("b.las") == "ground 256, undergrowth 256, canopy 256, walk 256"
  })
}

test "vegetation and buildings are counted, and leave the ground as it is, in any point format"
    with scenarios {
  set_time_limit(120s)
  format = each(0..11)
  var rng = random.new(format)
  with_tool(() => {
    // Points at running height also add to those that a cell needs in order to be graded. And the
    // ground that bridges a gap in a hollow can be so high that they count as ground.
    for (lifts, rows) in [
      ([-3.0, 2.5, 15.0], ["ground", "undergrowth", "unknown", "contours", "cliffs"]),
      ([0.7, 1.0, 1.4], ["canopy", "below the ground"]),
    ] {
      (land, more) = knoll_and_more(edit rng, lifts)
      without = draw_mixed(land, format, edit rng).0
      lifted = more.map(shot => Shot { ..shot, height: shot.height + 50.0, class: 5 })
      unplaced = draw_mixed(land + lifted, format, edit rng).0.get("over unknown ground")
      for class in [u8(4), 5, 6] {
        numbers = draw_mixed(land + more.map(shot => Shot { ..shot, class }), format, edit rng).0
        expect rows.map(row => numbers.get(row)) == rows.map(row => without.get(row))
        expect numbers.get("over unknown ground") == unplaced
        expect numbers.get("points") == land.size + more.size
        expect numbers.get("withheld by the surveyor") == 0
      }
    }
  })
}

test "a classed thicket is fight right up to a cliff" with scenarios {
  with_tool(() => {
    survey = classed_field(32, 16, (x, _) => {
      z = if x < 8 { 1.0 } else { 6.0 }
      [(z, u8(2)), (z + 1.0, 4), (z + 1.5, 4)]
    })

    expect summary_of(survey) == "ground 512, undergrowth 1,024, fight 480, cliffs 32"
  })
}
