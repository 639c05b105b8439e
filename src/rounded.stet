// Tells the rounded surface of a knoll or a ridge from a thicket, a crown or a roof, by how well a
// gently bending surface fits the lowest points around a cell. Heights are in centimeters.

// The fit takes in the cells within this many of its own.
pub const reach = 2

// A cell's lowest point, measured from that of the cell in the middle. East and north are in
// meters.
pub data Offset { east: F64, north: F64, rise: F64 }

// A `bushy` surface only fits once some points above it have been left out.
pub type Surface = bare | bushy

// A slope of 40 degrees, for each meter, and some room for noise.
const max_rise: F32 = 84.0
const noise: F32 = 18.0

// Any greater fall to the next cell is steep, wherever the two points are in their cells.
pub const max_fall = 256

// The points have to be about this close to the surface, and outnumber its ten terms.
pub const max_misfit = 8.0
pub const min_points = 12

// A point that's left out has to be this far above the surface, or else it still counts as misfit.
pub const min_bush = 35.0
pub const max_bushes = 6

// East and north are in 32nds of a meter. Near the limit, an F32 holds both sides exactly.
pub inline fn is_steep(east: i32, north: i32, rise: i32) -> Bool {
  (x, y, excess) = (F32(east), F32(north), F32(rise).abs() - noise)
  (excess > 0.0) & (excess * excess > (x * x + y * y) * (max_rise * max_rise / 1024.0))
}

// Returns none unless the middle cell's lowest point lies on a rounded surface, with nothing under
// it. `around` has those of the other cells that aren't steep.
pub fn surface_of(around: [Offset]) -> Surface? {
  var fitted = copy around, bushes = List<Offset>()
  var cubic = Cubic.through(around)
  cubic.weigh(middle, 1.0)

  while fitted.size + 1 >= min_points {
    misfit = cubic.misfit(fitted)
      + cubic.gap(middle).powi(2)
      + bushes.sum(bush => if cubic.gap(bush) < min_bush { cubic.gap(bush).powi(2) } else { 0.0 })
    if misfit <= max_misfit * max_misfit * F64(fitted.size + 1) {
      return if bushes.is_empty() { :bare } else { :bushy }
    }

    highest = try fitted.find_max_by(point => cubic.gap(point))
    if bushes.size == max_bushes or cubic.gap(middle) >= cubic.gap(fitted[highest]) { break }
    cubic.weigh(fitted[highest], -1.0)
    bushes.push(fitted.swap_remove(highest))
  }

  none
}

// The surface in the middle of some points: its height, its rise for each meter east and north, and
// how far the points typically are from it.
pub data Top { rise: F64, east: F64, north: F64, misfit: F64 }

pub fn top_of(around: [Offset]) -> Top {
  cubic = Cubic.through(around)
  misfit = (cubic.misfit(around) / F64(around.size)).sqrt()
  Top { rise: cubic.factors[0], east: cubic.factors[1], north: cubic.factors[2], misfit }
}

pub const middle = Offset { east: 0.0, north: 0.0, rise: 0.0 }

// A cubic surface, fitted by recursive least squares, so that a point can be taken out again.
type Cubic { factors: Terms, covariance: [Terms; 10] }
type Terms = [F64; 10]

inline fn terms_at(point: Offset) -> Terms {
  (x, y) = (point.east, point.north)
  [1.0, x, y, x * x, x * y, y * y, x * x * x, x * x * y, x * y * y, y * y * y]
}

// The square of each term's factor counts as misfit, with this weight. A tilt is all but free, and
// the bends of a knoll that's 12 m wide are cheap. The bends that would follow a step are not.
pub const stiffness: [F64; 10] = [0.0001, 0.0001, 0.0001, 0.15, 0.15, 0.15, 10.0, 10.0, 10.0, 10.0]

fn Cubic.through(points: [Offset]) -> Cubic {
  var cubic = Cubic { factors: [0.0; 10], covariance: [[0.0; 10]; 10] }
  for term in 0..10 { cubic.covariance[term][term] = 1.0 / stiffness[term] }
  for point in points { cubic.weigh(point, 1.0) }
  cubic
}

// A weight of 1 adds a point to the fit, and -1 takes it out.
fn Cubic.weigh(edit self, point: Offset, weight: F64) {
  terms = terms_at(point)
  var gain = [0.0; 10]
  for row in 0..10 { add_scaled(edit gain, @covariance[row], terms[row]) }

  share = 1.0 / (weight + dot(gain, terms))
  gap = @gap(point)
  add_scaled(edit @factors, gain, share * gap)
  for row in 0..10 { add_scaled(edit @covariance[row], gain, -share * gain[row]) }
}

// Returns how far a point is above the surface.
inline fn Cubic.gap(self, point: Offset) -> F64 { point.rise - dot(@factors, terms_at(point)) }

fn Cubic.misfit(self, points: [Offset]) -> F64 {
  var total = points.sum(point => @gap(point).powi(2))
  for term in 0..10 { total += stiffness[term] * @factors[term].powi(2) }
  total
}

inline fn dot(a: Terms, b: Terms) -> F64 {
  var total = 0.0
  for term in 0..10 { total += a[term] * b[term] }
  total
}

inline fn add_scaled(edit total: Terms, more: Terms, scale: F64) {
  for term in 0..10 { total[term] += scale * more[term] }
}
