// Bearings as rays on the map, and how well a place fits them.
//
// A bearing with standard deviation σ, taken at range d, is expected to pass σ·d to one side of the
// transmitter. If it passes at distance p, its *misfit* is (p / σ·d)². A line doesn't run behind
// its team, so for a place back there p is d. Points are in metres, with x east and y north.
import vectors { Vec2, vec2 }
import ./angles { Accuracy, Bearing }
import ./matrix { Symmetric }

pub type Point = Vec2<F64>

// A bearing drawn on the map. `direction` has length 1, and `sigma` is in radians.
pub data Ray { origin: Point, direction: Point, sigma: F64 }

// Closer than this many metres, a point is at the landmark.
const least_range = 0.01

// A place that's just 90° off a ray may be rounded to this many radians more.
const right_angle_slack = 1e-6

// Turning a ray's line by this many radians puts the ray on one side of it. Bearings differ by a
// tenth of a degree, so the line doesn't cross any other.
const nudge = 1e-6

pub fn Ray.new(origin: Point, bearing: Bearing, accuracy: Accuracy) -> Ray {
  angle = angles.to_radians(bearing)
  Ray { origin, direction: vec2(angle.sin(), angle.cos()), sigma: angles.to_radians(accuracy) }
}

pub fn Ray.normal(self) -> Point { @direction.perpendicular() }

// The unit vector from the landmark to the point, or zero if the point is at the landmark.
pub fn Ray.toward(self, point: Point) -> Point { (point - @origin).normalize_or_zero() }

pub fn Ray.range(self, point: Point) -> F64 { (point - @origin).length() }

// The standard deviation, in metres, of how far to one side the ray passes the point.
pub fn Ray.spread(self, point: Point) -> F64 { @sigma * max(@range(point), least_range) }

// The ray's (p / σ·d)², for any place in the direction `sight` from its landmark.
fn Ray.misfit_along(self, sight: Point) -> F64 {
  if @direction.dot(sight) <= 0.0 { return 1.0 / @sigma.powi(2) }
  @normal().dot(sight).powi(2) / (sight.length_squared() * @sigma.powi(2))
}

// The square of how far the ray passes from the point, in standard deviations.
pub fn Ray.misfit(self, point: Point) -> F64 { @misfit_along(point - @origin) }

pub fn Ray.points_toward(self, point: Point) -> Bool {
  @direction.dot(point - @origin) >= least_range
}

// A ray that's just 90° off doesn't point away, and nor does one whose landmark is at the point.
pub fn Ray.points_away_from(self, point: Point) -> Bool {
  ahead = @direction.dot(point - @origin)
  range = @range(point)
  ahead < -right_angle_slack * range and range >= least_range
}

// The sum that the fix makes least.
pub fn misfit(rays: [Ray], point: Point) -> F64 { rays.sum(ray => ray.misfit(point)) }

// The same sum for rays that share a landmark, or for a place so far away that they might as well.
pub fn misfit_along(rays: [Ray], sight: Point) -> F64 { rays.sum(ray => ray.misfit_along(sight)) }

// The directions of the rays' lines, weighted by how sharp they are.
pub fn lines_of(rays: [Ray]) -> Symmetric {
  var lines = Symmetric {}
  for ray in rays { lines.add_row(ray.direction / ray.sigma) }
  lines
}

// The axis of the rays' lines, pointing the way that the first of them goes.
fn principal_axis(rays: [Ray]) -> Point? {
  first = try rays.first()
  angle = lines_of(rays).major_direction()
  axis = vec2(angle.sin(), angle.cos())
  if axis.dot(first.direction) < 0.0 { -axis } else { axis }
}

// The unit vector with the least `misfit_along`. It's the principal axis of the rays that it's
// ahead of. Usually that's all of them, and otherwise it's those on one side of some ray's line.
pub fn common_direction(rays: [Ray]) -> Point {
  require not rays.is_empty()

  if principal_axis(rays) is some(axis) and rays.all(ray => ray.direction.dot(axis) > 0.0) {
    return axis
  }

  var axes = List<Point>()
  for edge in rays {
    across = edge.normal() + edge.direction * nudge
    for side in [across, -across] {
      if principal_axis(rays.filter(ray => ray.direction.dot(side) > 0.0)) is some(axis) {
        axes.push(axis)
      }
    }
  }

  axes.min_by(axis => misfit_along(rays, axis)) else panic("a ray is on one side of any line")
}
