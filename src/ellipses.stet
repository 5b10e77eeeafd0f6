// The error ellipse round a fix, and how far a bearing misses it.
import vectors { vec2 }
import ./geometry { Point, Ray }
import ./matrix { Symmetric }

pub data Fix { position: Point, covariance: Symmetric }

// The ellipse at one standard deviation. `heading` is the major axis's, in degrees from -90 to 90.
pub data Ellipse { semi_major: F64, semi_minor: F64, heading: F64 }

// The fox may be further from a team than the fix is. So for the ellipse, no team counts as nearer
// than this many long half-axes. It was chosen in simulated hunts.
const least_half_axes = 2.0

// A place is on an ellipse's edge if it's outside by less than this share of the ellipse's size.
const on_the_edge = 1e-9
const max_newton_steps = 100

// A bearing tells where a fix is across the line of sight, and nothing about its range. With the
// ray's own normal here, two bearings from one landmark would seem to give the range too, and the
// ellipse would be too small. No team counts as nearer than `nearest` metres.
pub fn fix_at(rays: [Ray], position: Point, nearest: F64) -> Fix? {
  claim if result is some(fix) { identical(fix.position, position) }

  var information = Symmetric {}
  for ray in rays {
    if ray.direction.dot(position - ray.origin) <= 0.0 { continue }  // Its line stops short.
    spread = ray.sigma * max(ray.range(position), nearest)
    information.add_row(ray.toward(position).perpendicular() / spread)
  }

  Fix { position, covariance: try information.inverse() }
}

// The fix that's printed and judged against. Its ellipse is worked out twice, since the size of the
// first tells how near a team may count as being.
pub fn widened_fix_at(rays: [Ray], position: Point) -> Fix? {
  claim if result is some(fix) { identical(fix.position, position) }

  // Any nearer than a metre, a team would drown the others in rounding error. A sharp one can even
  // so, and then it counts as ten times as far off, until it's no nearer than the rest.
  furthest = try rays.map(ray => ray.range(position)).max()
  var nearest = 1.0, draft = fix_at(rays, position, nearest)
  while draft is none and nearest < furthest {
    nearest *= 10.0
    draft = fix_at(rays, position, nearest)
  }

  fix_at(rays, position, least_half_axes * (try draft).ellipse().semi_major)
}

pub fn Fix.ellipse(self) -> Ellipse {
  (larger, smaller) = @covariance.eigenvalues()
  Ellipse {
    semi_major: larger.sqrt(),
    semi_minor: smaller.sqrt(),
    heading: @covariance.major_direction().to_degrees(),
  }
}

// The metres from the point to the ellipse, or 0 if it's inside.
//
// Along each half-axis a, the nearest place on the edge has the point's own coordinate times
// a² / (a² + t), for one t. Newton's method climbs to that t from below, and never passes it.
fn Fix.distance_to(self, point: Point) -> F64 {
  (larger, smaller) = @covariance.eigenvalues()
  axis = @covariance.major_axis()
  offset = vec2(axis.dot(point - @position), axis.cross(point - @position))
  stretched = offset.times(vec2(larger.sqrt(), smaller.sqrt()))
  var t = max(stretched.length() - larger, 0.0)
  for _ in 0..max_newton_steps {
    divisors = vec2(larger + t, smaller + t)
    place = stretched.over(divisors)  // This is in half-axes, so on the edge its length is 1.
    excess = place.length() - 1.0
    if excess < on_the_edge { break }
    t += excess * place.length_squared() / place.dot(place.over(divisors))
  }

  t * offset.over(vec2(larger + t, smaller + t)).length()
}

// How far the ellipse reaches to each side of its middle, across the ray.
fn Fix.reach(self, ray: Ray) -> F64 { ray.normal().dot(@covariance.times(ray.normal())).sqrt() }

// What the miss would be if the line ran behind its team too.
fn Fix.line_miss(self, ray: Ray) -> F64 {
  max(ray.normal().dot(ray.origin - @position).abs() - @reach(ray), 0.0) / ray.spread(@position)
}

// The ellipse's nearest place to that whole line, or the middle of the line's way through it.
fn Fix.nearest_to_line(self, ray: Ray) -> Point {
  aside = ray.normal().dot(ray.origin - @position)
  reach = @reach(ray)
  @position + @covariance.times(ray.normal()) * (aside / (reach * max(reach, aside.abs())))
}

// How far the ray passes outside the ellipse, in its own standard deviations, or 0 if it touches.
pub fn Fix.miss(self, ray: Ray) -> F64 {
  // If the line comes closest behind its team, the ray comes no closer than its landmark.
  if ray.direction.dot(@nearest_to_line(ray) - ray.origin) < 0.0 {
    from_landmark = @distance_to(ray.origin) / ray.spread(@position)
    if from_landmark > @line_miss(ray) { return from_landmark }
  }

  @line_miss(ray)
}

// Most wild bearings miss with their whole line, which is much quicker to find out.
pub fn Fix.misses_by_over(self, ray: Ray, limit: F64) -> Bool {
  claim result == (@miss(ray) > limit)

  @line_miss(ray) > limit or @miss(ray) > limit
}
