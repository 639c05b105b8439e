// Returns the steps through a square whose southwest center is at 0, 0, in millimeters from there.
// The heights and inks go counterclockwise from that center, and contours are 100 cm apart.
fn steps_of(heights: [Int; 4], inks: [Ink; 4] = [Ink.open; 4]) -> List<Text> {
  var centers = [Center {}; 4], steps = List<Text>()
  for at in 0..4 { centers[at] = Center(inks[at], F64(heights[at]), 100) }
  Square { x: -7, y: 3, centers }.each_step(100, step => {
    (from, to) = (step.from.vertex, step.to.vertex)
    name = if step.from.crossing.feature is :contour(level) { "{level}" } else { "cliff" }
    steps.push("{name}: {from.x + 6500},{from.y - 3500} to {to.x + 6500},{to.y - 3500}")
  })

  steps.sorted()
}

test "a contour crosses where the sides have its height, with higher ground on its left" {
  expect steps_of([90, 130, 110, 80]) == ["1: 667,1000 to 250,0"]
  expect steps_of([130, 90, 80, 110]) == ["1: 750,0 to 333,1000"]
}

test "every multiple of the interval has a contour, at zero and below too" {
  expect steps_of([-150, -150, 150, 150])
    == ["-1: 0,167 to 1000,167", "0: 0,500 to 1000,500", "1: 0,833 to 1000,833"]
}

test "a center that's exactly at a contour's height is high" {
  expect steps_of([100, 100, 50, 50]) == ["1: 1000,0 to 0,0"]
  expect steps_of([100, 100, 150, 150]) == []
  expect steps_of([-100, -100, -150, -150]) == ["-1: 1000,0 to 0,0"]
}

test "if the high centers are opposite, the low corners are cut off, however low the middle is" {
  expect steps_of([110, 10, 110, 10]) == ["1: 100,0 to 1000,900", "1: 900,1000 to 0,100"]
}

test "no step crosses a square that has a violet center" {
  var inks = [Ink.cliff, :open, :open, :cliff]
  expect steps_of([0, 250, 250, 0], inks).size == 3
  inks[each(0..4)] = :unknown
  expect steps_of([0, 250, 250, 0], inks) == []
}

test "a cliff has a step along its top, with the drop on the right, and none along its foot" {
  inks = [Ink.cliff, :open, :open, :cliff]
  expect steps_of([10, 20, 20, 10], inks) == ["cliff: 500,1000 to 500,0"]
  expect steps_of([20, 10, 10, 20], inks) == []
  expect steps_of([10, 20, 10, 20], inks) == []
}

test "a center on both sides of a cliff's step counts twice" {
  expect steps_of([20, 31, 0, 10], [:cliff, :open, :open, :open]) == ["cliff: 0,500 to 500,0"]
  expect steps_of([20, 30, 0, 10], [:cliff, :open, :open, :open]) == []
  expect steps_of([20, 29, 0, 10], [:open, :cliff, :cliff, :cliff]) == ["cliff: 500,0 to 0,500"]
  expect steps_of([20, 30, 0, 10], [:open, :cliff, :cliff, :cliff]) == []
}

test "two opposite black cells are one cliff" {
  expect steps_of([10, 50, 10, 0], [:cliff, :open, :cliff, :open]) == ["cliff: 1000,500 to 500,0"]
}
