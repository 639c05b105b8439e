import random

test "a shortcut gives what floats give, right up to its ends" (seed: u16) {
  var rng = random.new(seed)
  per_meter = [64, 100, 100, 250, 999, 1000][rng.below(6)]
  units = [0, -3, 660_000_000, rng.between(-6_700_000_000, 6_700_000_000)][rng.below(4)]
  axis = Axis { scale: 1.0 / F64(per_meter), offset: F64(units) / F64(per_meter) }
  near = i32([0, 0x7fff_ffff, -0x8000_0000, rng.between(-700_000_000, 700_000_000)][rng.below(4)])
  (steps, heights) = (axis.shortcut_to_steps(near), axis.shortcut_to_centimeters())
  for _ in 0..50 {
    stored = around(steps, edit rng)
    var block = copy stored
    if steps.scale(edit block) {
      expect block.map(n => F64(n)) == stored.map(n => points.steps_in(axis.meters(n)))
    }

    raw = around(heights, edit rng)
    block = copy raw
    if heights.shift(edit block) {
      expect block.map(n => F64(n)) == raw.map(n => points.centimeters_in(axis.meters(n)))
    }
  }
}

fn around(shortcut: Shortcut, edit rng: random.Rng) -> [i32; 16] {
  start =
    [rng.between(-3, 3), Int(shortcut.count) - rng.below(4000), rng.below(1 << 22)][rng.below(3)]
  blocks.of(k => i32.wrap(start + shortcut.first + k))
}

test "centimeters and millimeters have shortcuts, and other scales and offsets don't" {
  axis = Axis { scale: each(0.01, 0.001), offset: each(0.0, 500_000.0, -6_600_000.25) }
  var block = [i32(77); 16]
  expect axis.shortcut_to_steps(0).scale(edit block)
  block = [77; 16]
  expect Axis { scale: 0.01, offset: each(0.0, -120.5) }.shortcut_to_centimeters().shift(edit block)
  expect Axis { ..axis, offset: 0.00001 }.shortcut_to_steps(0).count == 0
  expect Axis { ..axis, scale: 0.0101 }.shortcut_to_steps(0).count == 0
  expect Axis { ..axis, scale: 0.001 }.shortcut_to_centimeters().count == 0
}
