// Stansfield's fix, and its error ellipse.
//
// A bearing with standard deviation σ, taken at range d, is expected to pass σ·d to one side of the
// transmitter. If it passes at distance p, the likeliest place is the one with the least sum of
// (p / σ·d)². A line doesn't run behind its team, so for a place back there p is d. Points are in
// metres, with x east and y north.
import vectors { Vec2, vec2 }
import ./angles { Accuracy, Bearing }
import ./matrix { Symmetric }

pub type Point = Vec2<F64>

// A bearing drawn on the map. `direction` has length 1, and `sigma` is in radians.
pub data Ray { origin: Point, direction: Point, sigma: F64 }

pub data Fix { position: Point, covariance: Symmetric }

// The ellipse at one standard deviation. `heading` is the major axis's, in degrees from -90 to 90.
pub data Ellipse { semi_major: F64, semi_minor: F64, heading: F64 }

// Closer than this many metres, a point is at the landmark.
const least_range = 0.01

// A fix at a landmark is put this many metres from it, so that it has a direction from there. That
// way two bearings from one landmark disagree at it just as much as they do beside it.
const hair = 0.001

// The fox may be further from a team than the fix is. So for the ellipse, no team counts as nearer
// than this many long half-axes. It was chosen in simulated hunts, as README.md describes.
const least_half_axes = 2.0

// The search ends when its next step would be under this many of the fix's standard deviations.
const tolerance = 1e-6
const max_steps = 100
const max_halvings = 30
const max_crossings = 16

// A place is on an ellipse's edge if it's outside by less than this share of the ellipse's size.
const on_the_edge = 1e-9

// In radians, this is well under the tenth of a degree that bearings differ by.
const slight_turn = 1e-6

// Misfits that are closer than this differ only by rounding.
const same_misfit = 1e-9

// The search starts again from the nearest few landmarks, unless their misfit is this much worse.
const max_landmarks = 8
const hopeless = 25.0

// Its furthest starts are this many times as far off as the teams are apart.
const far_off = 10.0

// It also looks along the bearing of each landmark within this many long half-axes of the best
// place so far. It begins at this share of the way to the nearest other landmark, and keeps
// doubling the range. Both figures were chosen in simulated hunts.
const doubtful_half_axes = 10.0
const first_share = 1.0 / 32.0

// A dip is taken to be in a place's valley if it's within this share of its own range of that
// place. That's about halfway to the next range.
const same_valley = 0.4

pub fn Ray.new(origin: Point, bearing: Bearing, accuracy: Accuracy) -> Ray {
  angle = angles.to_radians(bearing)
  Ray { origin, direction: vec2(angle.sin(), angle.cos()), sigma: angles.to_radians(accuracy) }
}

fn Ray.normal(self) -> Point { @direction.perpendicular() }

// The unit vector from the landmark to the point, or zero if the point is at the landmark.
fn Ray.toward(self, point: Point) -> Point { (point - @origin).normalize_or_zero() }

pub fn Ray.range(self, point: Point) -> F64 { (point - @origin).length() }

// The standard deviation, in metres, of how far to one side the ray passes the point.
fn Ray.spread(self, point: Point) -> F64 { @sigma * max(@range(point), least_range) }

// The ray's (p / σ·d)², for any place in the direction `sight` from its landmark.
fn Ray.misfit_along(self, sight: Point) -> F64 {
  if @direction.dot(sight) <= 0.0 { return 1.0 / @sigma.powi(2) }
  @normal().dot(sight).powi(2) / (sight.length_squared() * @sigma.powi(2))
}

// The square of how far the ray passes from the point, in standard deviations.
pub fn Ray.misfit(self, point: Point) -> F64 { @misfit_along(point - @origin) }

fn Ray.points_toward(self, point: Point) -> Bool { @direction.dot(point - @origin) >= least_range }

// The sum that the fix makes least.
fn misfit(rays: [Ray], point: Point) -> F64 { rays.sum(ray => ray.misfit(point)) }

// The same sum for rays that share a landmark, or for a place so far away that they might as well.
fn misfit_along(rays: [Ray], sight: Point) -> F64 { rays.sum(ray => ray.misfit_along(sight)) }

// The directions of the rays' lines, weighted by how sharp they are.
fn lines_of(rays: [Ray]) -> Symmetric {
  var lines = Symmetric {}
  for ray in rays { lines.add_row(ray.direction / ray.sigma) }
  lines
}

// The axis of the rays' lines, pointing the way that the first of them goes.
fn principal_axis(rays: [Ray]) -> Point? {
  first = try rays.first()
  angle = lines_of(rays).major_direction()
  axis = vec2(angle.sin(), angle.cos())
  if axis.dot(first.direction) < 0.0 { -axis } else { axis }
}

// The unit vector with the least `misfit_along`. It's the principal axis of the rays that it's
// ahead of. Usually that's all of them, and otherwise it's those on one side of some ray's line.
fn common_direction(rays: [Ray]) -> Point {
  require not rays.is_empty()

  if principal_axis(rays) is some(axis) and rays.all(ray => ray.direction.dot(axis) > 0.0) {
    return axis
  }

  var axes = List<Point>()
  for edge in rays {
    across = edge.normal() + edge.direction * slight_turn
    for side in [across, -across] {
      if principal_axis(rays.filter(ray => ray.direction.dot(side) > 0.0)) is some(axis) {
        axes.push(axis)
      }
    }
  }

  axes.min_by(axis => misfit_along(rays, axis)) else panic("a ray is on one side of any line")
}

// Stansfield's closed form, for when the ranges aren't known yet and are taken to be equal.
fn closed_form(rays: [Ray]) -> Point? {
  var weights = Symmetric {}, pull = Point.zero()
  base = (try rays.first()).origin  // Working near the landmarks keeps the digits that matter.
  for ray in rays {
    row = ray.normal() / ray.sigma
    weights.add_row(row)
    pull += row * row.dot(ray.origin - base)
  }

  base + (try weights.inverse()).times(pull)
}

// The misfit has several valleys. The closed form is drawn to landmarks that have given several
// bearings, and so can be in the wrong one. So it competes with the crossings of a few pairs.
fn starting_point(rays: [Ray]) -> Point? {
  var points: List<Point> = [try closed_form(rays)]
  crossings = min(rays.size, max_crossings)
  for number in 0..crossings {
    index = number * rays.size / crossings
    elsewhere = rays[index..].first_where(ray => ray.origin != rays[index].origin)
      else rays.first_where(ray => ray.origin != rays[index].origin)
    if elsewhere is some(other) and closed_form([rays[index], other]) is some(point) {
      points.push(point)
    }
  }

  points.min_by(point => misfit(rays, point))
}

// Returns the end of the step, or of its half, quarter and so on, whichever first fits better.
fn step_downhill(rays: [Ray], from: Point, step: Point) -> Point? {
  misfit_before = misfit(rays, from)
  for halvings in 0..max_halvings {
    point = from + step * 0.5.powi(halvings)
    if misfit(rays, point) < misfit_before { return point }
  }

  none
}

// Takes Gauss-Newton steps down the valley that the start is in. Repeating the closed form with the
// last ranges would be simpler, but it slides onto a nearby landmark that has given two bearings.
fn descend(rays: [Ray], start: Point) -> Point {
  var point = start
  for _ in 0..max_steps {
    var curvature = Symmetric {}, downhill = Point.zero()
    for ray in rays {
      sight = ray.toward(point)

      // Behind its team, a ray's misfit is level.
      gradient = sight.perpendicular() * (max(ray.direction.dot(sight), 0.0) / ray.spread(point))
      curvature.add_row(gradient)
      downhill -= gradient * (ray.normal().dot(sight) / ray.sigma)
    }

    step = (curvature.inverse() else break).times(downhill)
    if step.dot(downhill) < tolerance * tolerance { break }
    point = step_downhill(rays, point, step) else break
  }

  point
}

fn nearest_landmarks(rays: [Ray], point: Point) -> List<Point> {
  var nearest = List<Point>()
  for ray in rays {
    range_squared = (ray.origin - point).length_squared()
    place = nearest.partition_point(other => (other - point).length_squared() <= range_squared)
    if place < max_landmarks and not nearest.has(ray.origin) {
      nearest.insert(place, ray.origin)
      nearest.truncate(max_landmarks)
    }
  }

  nearest
}

// If the rays fan out, places get likelier the further off they are, and none is the likeliest.
fn beats_the_horizon(rays: [Ray], point: Point) -> Bool {
  require not rays.is_empty()

  to_beat = misfit(rays, point) + same_misfit
  (_, lower_bound) = lines_of(rays).eigenvalues()
  to_beat < lower_bound or to_beat < misfit_along(rays, common_direction(rays))
}

// The way that the bearings from one landmark point.
fn sight_from(rays: [Ray], landmark: Point) -> Point {
  common_direction(rays.filter(ray => ray.origin == landmark))
}

// The range from the landmark to a place that's far beyond all of the teams.
fn far_range(rays: [Ray], landmark: Point) -> F64 {
  far_off * (rays.map(ray => ray.range(landmark)).max() else panic("there's a ray"))
}

// Rough bearings can agree on a place beyond all of their crossings. Its valley opens onto the
// horizon, so this walks in from there.
fn distant_point(rays: [Ray]) -> Point? {
  base = (try rays.first()).origin
  point = descend(rays, base + common_direction(rays) * far_range(rays, base))
  if beats_the_horizon(rays, point) { point } else { none }
}

// One Gauss-Newton step from the point, but only in the direction `across`.
fn sidestep(rays: [Ray], point: Point, across: Point) -> Point {
  var curvature = 0.0, downhill = 0.0
  for ray in rays {
    sight = point - ray.origin
    ahead = ray.direction.dot(sight)
    if ahead <= 0.0 { continue }
    scale = 1.0 / sight.length_squared()
    weight = scale / ray.sigma.powi(2)
    slope = ahead * sight.perpendicular().dot(across) * scale
    curvature += weight * slope * slope
    downhill -= weight * slope * ray.normal().dot(sight)
  }

  if curvature > 0.0 { point + across * (downhill / curvature) } else { point }
}

// Follows the lowest ground near a landmark's bearing, and returns the places where it dips. If
// it's still falling at the far end, that counts too.
fn dips_along(rays: [Ray], landmark: Point) -> List<Point> {
  sight = sight_from(rays, landmark)
  end = far_range(rays, landmark)
  neighbour =
    rays.filter(ray => ray.origin != landmark).map(ray => ray.range(landmark)).min() else return []
  var dips = List<Point>(), range = max(neighbour * first_share, 1.0), is_falling = false
  var here = landmark + sight * range, height = misfit(rays, here)
  while range < end {
    range *= 2.0
    next = sidestep(rays, landmark + sight * range, sight.perpendicular())
    next_height = misfit(rays, next)
    if is_falling and height <= next_height { dips.push(here) }
    (here, height, is_falling) = (next, next_height, next_height < height)
  }

  if is_falling { dips.push(here) }
  dips
}

// Teams that are in line, or side by side, hardly give a range. There can then be a valley between
// any two of them, and more beyond. These are starts in the valleys that `found` isn't in.
fn rival_starts(rays: [Ray], found: Point) -> List<Point> {
  half_axis = fix_at(rays, found, 1.0).map(fix => fix.ellipse().semi_major) else F64.infinity()
  doubtful = nearest_landmarks(rays, found)
    .filter(landmark => (landmark - found).length() < doubtful_half_axes * half_axis)

  limit = misfit(rays, found) + hopeless
  var starts = List<Point>()
  for landmark in doubtful {
    for dip in dips_along(rays, landmark) {
      is_elsewhere = (dip - found).length() > (dip - landmark).length() * same_valley
      if is_elsewhere and misfit(rays, dip) < limit { starts.push(dip) }
    }
  }

  starts
}

// The bottom of the start's valley if that's likelier than `best`, and otherwise `best`.
fn improve(rays: [Ray], best: Point, start: Point) -> Point {
  point = descend(rays, start)
  if misfit(rays, point) < misfit(rays, best) - same_misfit { point } else { best }
}

// A landmark is the tip of its bearing's valley, and steps can neither end on it nor get round it
// from behind. So it's tried by itself, and so is a start a metre along its bearing.
fn likeliest_point(rays: [Ray]) -> Point? {
  var best = descend(rays, try starting_point(rays))
  var least = misfit(rays, best)
  if least < same_misfit { return best }

  for landmark in nearest_landmarks(rays, best) {
    sight = sight_from(rays, landmark)
    tip = landmark + sight * hair
    tip_misfit = misfit(rays, tip)
    if tip_misfit > least + hopeless { continue }
    if tip_misfit < least { best = tip }
    best = improve(rays, best, landmark + sight)
    least = misfit(rays, best)
  }

  for start in rival_starts(rays, best) { best = improve(rays, best, start) }
  if beats_the_horizon(rays, best) { best } else { distant_point(rays) }
}

// The point is at least a centimetre ahead of two teams that stand in different places.
pub spec fn two_places_point_toward(rays: [Ray], point: Point) -> Bool {
  any one in rays {
    any other in rays {
      one.origin != other.origin
        and one.direction.dot(point - one.origin) >= 0.01
        and other.direction.dot(point - other.origin) >= 0.01
    }
  }
}

// One place can't give a range. If the point is at a landmark, it takes two others.
fn is_ahead_of_two_places(rays: [Ray], point: Point) -> Bool {
  claim if result { two_places_point_toward(rays, point) }

  first = rays.first_where(ray => ray.points_toward(point)) else return false
  rays.any(ray => ray.points_toward(point) and ray.origin != first.origin)
}

// A bearing tells where a fix is across the line of sight, and nothing about its range. With the
// ray's own normal here, two bearings from one landmark would seem to give the range too, and the
// ellipse would be too small. No team counts as nearer than `nearest` metres.
fn fix_at(rays: [Ray], position: Point, nearest: F64) -> Fix? {
  claim if result is some(fix) { identical(fix.position, position) }

  var information = Symmetric {}
  for ray in rays {
    if ray.direction.dot(position - ray.origin) <= 0.0 { continue }  // Its line stops short.
    spread = ray.sigma * max(ray.range(position), nearest)
    information.add_row(ray.toward(position).perpendicular() / spread)
  }

  Fix { position, covariance: try information.inverse() }
}

// Returns the fix from all of the rays, or none if the likeliest place isn't ahead of two places.
pub fn locate(rays: [Ray]) -> Fix? {
  claim if rays.size < 2 { result is none }
  claim if result is some(fix) { two_places_point_toward(rays, fix.position) }

  position = try likeliest_point(rays)
  if not is_ahead_of_two_places(rays, position) { return none }

  // Any nearer than a metre, a team would drown the others in rounding error. A sharp one can even
  // so, and then it counts as ten times as far off, until it's no nearer than the rest.
  furthest = try rays.map(ray => ray.range(position)).max()
  var nearest = 1.0, draft = fix_at(rays, position, nearest)
  while draft is none and nearest < furthest {
    nearest *= 10.0
    draft = fix_at(rays, position, nearest)
  }

  fix_at(rays, position, least_half_axes * (try draft).ellipse().semi_major)
}

pub fn Fix.ellipse(self) -> Ellipse {
  (larger, smaller) = @covariance.eigenvalues()
  Ellipse {
    semi_major: larger.sqrt(),
    semi_minor: smaller.sqrt(),
    heading: @covariance.major_direction().to_degrees(),
  }
}

// The metres from the point to the ellipse, or 0 if it's inside.
//
// Along each half-axis a, the nearest place on the edge has the point's own coordinate times
// a² / (a² + t), for one t. Newton's method climbs to that t from below, and never passes it.
fn Fix.distance_to(self, point: Point) -> F64 {
  (larger, smaller) = @covariance.eigenvalues()
  axis = @covariance.major_axis()
  offset = vec2(axis.dot(point - @position), axis.cross(point - @position))
  stretched = offset.times(vec2(larger.sqrt(), smaller.sqrt()))
  var t = max(stretched.length() - larger, 0.0)
  for _ in 0..max_steps {
    divisors = vec2(larger + t, smaller + t)
    place = stretched.over(divisors)  // This is in half-axes, so on the edge its length is 1.
    excess = place.length() - 1.0
    if excess < on_the_edge { break }
    t += excess * place.length_squared() / place.dot(place.over(divisors))
  }

  t * offset.over(vec2(larger + t, smaller + t)).length()
}

// The ray points away from the fix. One that's just 90° off doesn't, whichever way it's rounded.
pub fn Fix.is_behind(self, ray: Ray) -> Bool {
  ahead = ray.direction.dot(@position - ray.origin)
  range = ray.range(@position)
  ahead < -slight_turn * range and range >= least_range
}

// How far the ellipse reaches to each side of its middle, across the ray.
fn Fix.reach(self, ray: Ray) -> F64 { ray.normal().dot(@covariance.times(ray.normal())).sqrt() }

// What the miss would be if the line ran behind its team too.
fn Fix.line_miss(self, ray: Ray) -> F64 {
  max(ray.normal().dot(ray.origin - @position).abs() - @reach(ray), 0.0) / ray.spread(@position)
}

// The ellipse's nearest place to that whole line, or the middle of the line's way through it.
fn Fix.nearest_to_line(self, ray: Ray) -> Point {
  aside = ray.normal().dot(ray.origin - @position)
  reach = @reach(ray)
  @position + @covariance.times(ray.normal()) * (aside / (reach * max(reach, aside.abs())))
}

// How far the ray passes outside the ellipse, in its own standard deviations, or 0 if it touches.
pub fn Fix.miss(self, ray: Ray) -> F64 {
  // If the line comes closest behind its team, the ray comes no closer than its landmark.
  if ray.direction.dot(@nearest_to_line(ray) - ray.origin) < 0.0 {
    from_landmark = @distance_to(ray.origin) / ray.spread(@position)
    if from_landmark > @line_miss(ray) { return from_landmark }
  }

  @line_miss(ray)
}

// Most wild bearings miss with their whole line, which is much quicker to find out.
pub fn Fix.misses_by_over(self, ray: Ray, limit: F64) -> Bool {
  claim result == (@miss(ray) > limit)

  @line_miss(ray) > limit or @miss(ray) > limit
}
