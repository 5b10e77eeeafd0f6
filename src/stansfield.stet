// Stansfield's fix, and its error ellipse.
//
// A bearing with standard deviation σ, taken at range d, is expected to pass σ·d to one side of the
// transmitter. If it passes at distance p, the likeliest place is the one with the least sum of
// (p / σ·d)². Points are in metres, with x east and y north.
import vectors { Vec2, vec2 }
import ./angles { Accuracy, Bearing }
import ./matrix { Symmetric }

pub type Point = Vec2<F64>

// A bearing drawn on the map. `direction` has length 1, and `sigma` is in radians.
pub data Ray { origin: Point, direction: Point, sigma: F64 }

pub data Fix { position: Point, covariance: Symmetric }

// The ellipse at one standard deviation. `heading` is the major axis's, in degrees from -90 to 90.
pub data Ellipse { semi_major: F64, semi_minor: F64, heading: F64 }

// Closer than this many metres, a point is at the landmark, and has no direction from it.
const least_range = 0.01

// The search ends when its next step would be under this many of the fix's standard deviations.
const tolerance = 1e-6
const max_steps = 100
const max_halvings = 30
const max_crossings = 16

pub fn Ray.new(origin: Point, bearing: Bearing, accuracy: Accuracy) -> Ray {
  angle = angles.to_radians(bearing)
  Ray { origin, direction: vec2(angle.sin(), angle.cos()), sigma: angles.to_radians(accuracy) }
}

fn Ray.normal(self) -> Point { @direction.perpendicular() }

// The unit vector from the landmark to the point, or zero if the point is at the landmark.
fn Ray.toward(self, point: Point) -> Point {
  range = (point - @origin).length()
  if range < least_range { Point.zero() } else { (point - @origin) / range }
}

// The standard deviation, in metres, of how far to one side the ray passes the point.
fn Ray.spread(self, point: Point) -> F64 { @sigma * max((point - @origin).length(), least_range) }

// How far to one side the ray passes the point, in standard deviations.
pub fn Ray.residual(self, point: Point) -> F64 { @normal().dot(@toward(point)) / @sigma }

// What the bearing tells about a fix at the point: where it is across the line of sight, and
// nothing about its range. With the ray's own normal here, two bearings from one landmark would
// seem to give the range too, and the ellipse would be too small.
fn Ray.sensitivity(self, point: Point) -> Point { @toward(point).perpendicular() / @spread(point) }

// The residual's gradient.
fn Ray.gradient(self, point: Point) -> Point {
  @sensitivity(point) * @direction.dot(@toward(point))
}

fn Ray.points_toward(self, point: Point) -> Bool { @direction.dot(point - @origin) >= least_range }

// The sum that the fix makes least.
fn misfit(rays: [Ray], point: Point) -> F64 { rays.sum(ray => ray.residual(point).powi(2)) }

// Stansfield's closed form, for when the ranges aren't known yet and are taken to be equal.
fn closed_form(rays: [Ray]) -> Point? {
  var weights = Symmetric {}, pull = Point.zero()
  base = (try rays.first()).origin  // Working near the landmarks keeps the digits that matter.
  for ray in rays {
    row = ray.normal() / ray.sigma
    weights.add_row(row)
    pull += row * row.dot(ray.origin - base)
  }

  base + (try weights.inverse()).times(pull)
}

// Unlike the misfit, this tells a ray that points at the point from one that points away.
fn aiming_error(rays: [Ray], point: Point) -> F64 {
  rays.sum(ray => (ray.toward(point) - ray.direction).length_squared() / ray.sigma.powi(2))
}

// The misfit has several valleys. The closed form is drawn to landmarks that have given several
// bearings, and so can be in the wrong one. So it competes with the crossings of a few pairs.
fn starting_point(rays: [Ray]) -> Point? {
  var points: List<Point> = [try closed_form(rays)]
  crossings = min(rays.size, max_crossings)
  for number in 0..crossings {
    index = number * rays.size / crossings
    elsewhere = rays[index..].first_where(ray => ray.origin != rays[index].origin)
      else rays.first_where(ray => ray.origin != rays[index].origin)
    if elsewhere is some(other) and closed_form([rays[index], other]) is some(point) {
      points.push(point)
    }
  }

  points.min_by(point => aiming_error(rays, point))
}

// Returns the end of the step, or of its half, quarter and so on, whichever first fits better.
fn step_downhill(rays: [Ray], from: Point, step: Point) -> Point? {
  misfit_before = misfit(rays, from)
  for halvings in 0..max_halvings {
    point = from + step * 0.5.powi(halvings)
    if misfit(rays, point) < misfit_before { return point }
  }

  none
}

// Takes Gauss-Newton steps to the least misfit. Repeating the closed form with the last ranges
// would be simpler, but it slides onto a nearby landmark that has given two bearings.
fn likeliest_point(rays: [Ray]) -> Point? {
  var point = try starting_point(rays)
  for _ in 0..max_steps {
    var curvature = Symmetric {}, downhill = Point.zero()
    for ray in rays {
      gradient = ray.gradient(point)
      curvature.add_row(gradient)
      downhill -= gradient * ray.residual(point)
    }

    step = (try curvature.inverse()).times(downhill)
    if step.dot(downhill) < tolerance * tolerance { return point }
    point = step_downhill(rays, point, step) else return point
  }

  none
}

// Lines also cross behind the teams, and at a landmark that has given two. Neither is a fix.
fn is_ahead_of_two_places(rays: [Ray], point: Point) -> Bool {
  first = rays.first_where(ray => ray.points_toward(point)) else return false
  rays.any(ray => ray.points_toward(point) and ray.origin != first.origin)
}

// Returns the fix from all of the rays, or none if they don't cross ahead of two places.
pub fn locate(rays: [Ray]) -> Fix? {
  claim if rays.size < 2 { result is none }

  position = try likeliest_point(rays)
  if not is_ahead_of_two_places(rays, position) { return none }

  var information = Symmetric {}
  for ray in rays { information.add_row(ray.sensitivity(position)) }

  Fix { position, covariance: try information.inverse() }
}

pub fn Fix.ellipse(self) -> Ellipse {
  (larger, smaller) = @covariance.eigenvalues()
  Ellipse {
    semi_major: larger.sqrt(),
    semi_minor: smaller.sqrt(),
    heading: @covariance.major_direction().to_degrees(),
  }
}

// How far the ray passes outside the ellipse when measured along the unit vector `direction`.
fn Fix.clearance(self, ray: Ray, direction: Point) -> F64 {
  reach = direction.dot(@covariance.times(direction)).sqrt()
  direction.dot(@position - ray.origin).abs() - reach
}

pub fn Fix.is_behind(self, ray: Ray) -> Bool { ray.direction.dot(@position - ray.origin) < 0.0 }

// How far the ray passes outside the ellipse, in its own standard deviations, or 0 if it touches.
pub fn Fix.miss(self, ray: Ray) -> F64 {
  var gap = @clearance(ray, ray.normal())
  if @is_behind(ray) {
    // The ray starts at its landmark, so that may be as close as it comes.
    gap = max(gap, @clearance(ray, ray.toward(@position)))
  }

  max(gap, 0.0) / ray.spread(@position)
}
