// The lanes of a block that a mask picks out.
//
// This isn't in ./blocks, since ./las imports that, and its `must not panic` would then cover every
// visitor too.

// Visits the lanes whose bits are set in `mask`.
pub inline fn each_lane(mask: u16, visit: fn(Int)) {
  var left = mask
  while left != 0 {
    visit(left.trailing_zeros())
    left &= left - 1
  }
}

test "each lane that's set is visited once, in order" (mask: u16) {
  var visited = List<Int>()
  each_lane(mask, lane => visited.push(lane))
  expect visited == List.filled_by(16, lane => lane).filter(lane => ((mask >> lane) & 1) == 1)
}
