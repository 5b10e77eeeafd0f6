// The search for the likeliest place, which is the one with the least misfit.
import ./ellipses { fix_at }
import ./geometry { Point, Ray, common_direction, lines_of, misfit, misfit_along }
import ./matrix { Symmetric }

// A fix at a landmark is put this many metres from it, so that it has a direction from there. That
// way two bearings from one landmark disagree at it just as much as they do beside it.
const hair = 0.001

// The search ends when its next step would be under this many of the fix's standard deviations.
const tolerance = 1e-6
const max_steps = 100
const max_halvings = 30
const max_crossings = 16

// Misfits that are closer than this differ only by rounding.
const same_misfit = 1e-9

// The search starts again from the nearest few landmarks, unless their misfit is this much worse.
const max_landmarks = 8
const hopeless = 25.0

// Its furthest starts are this many times as far off as the teams are apart.
const far_off = 10.0

// It also looks along the bearing of each landmark within this many long half-axes of the best
// place so far. It begins at this share of the way to the nearest other landmark, and keeps
// doubling the range. Both figures were chosen in simulated hunts.
const doubtful_half_axes = 10.0
const first_share = 1.0 / 32.0

// A dip is taken to be in a place's valley if it's within this share of its own range of that
// place. That's about halfway to the next range.
const same_valley = 0.4

// Stansfield's closed form, for when the ranges aren't known yet and are taken to be equal.
fn closed_form(rays: [Ray]) -> Point? {
  var weights = Symmetric {}, pull = Point.zero()
  base = (try rays.first()).origin  // Working near the landmarks keeps the digits that matter.
  for ray in rays {
    row = ray.normal() / ray.sigma
    weights.add_row(row)
    pull += row * row.dot(ray.origin - base)
  }

  base + (try weights.inverse()).times(pull)
}

// The misfit has several valleys. The closed form is drawn to landmarks that have given several
// bearings, and so can be in the wrong one. So it competes with the crossings of a few pairs.
fn starting_point(rays: [Ray]) -> Point? {
  var points: List<Point> = [try closed_form(rays)]
  crossings = min(rays.size, max_crossings)
  for number in 0..crossings {
    index = number * rays.size / crossings
    elsewhere = rays[index..].first_where(ray => ray.origin != rays[index].origin)
      else rays.first_where(ray => ray.origin != rays[index].origin)
    if elsewhere is some(other) and closed_form([rays[index], other]) is some(point) {
      points.push(point)
    }
  }

  points.min_by(point => misfit(rays, point))
}

// Returns the end of the step, or of its half, quarter and so on, whichever first fits better.
fn step_downhill(rays: [Ray], from: Point, step: Point) -> Point? {
  misfit_before = misfit(rays, from)
  for halvings in 0..max_halvings {
    point = from + step * 0.5.powi(halvings)
    if misfit(rays, point) < misfit_before { return point }
  }

  none
}

// Takes Gauss-Newton steps down the valley that the start is in. Repeating the closed form with the
// last ranges would be simpler, but it slides onto a nearby landmark that has given two bearings.
fn descend(rays: [Ray], start: Point) -> Point {
  var point = start
  for _ in 0..max_steps {
    var curvature = Symmetric {}, downhill = Point.zero()
    for ray in rays {
      sight = ray.toward(point)

      // Behind its team, a ray's misfit is level.
      gradient = sight.perpendicular() * (max(ray.direction.dot(sight), 0.0) / ray.spread(point))
      curvature.add_row(gradient)
      downhill -= gradient * (ray.normal().dot(sight) / ray.sigma)
    }

    step = (curvature.inverse() else break).times(downhill)
    if step.dot(downhill) < tolerance * tolerance { break }
    point = step_downhill(rays, point, step) else break
  }

  point
}

fn nearest_landmarks(rays: [Ray], point: Point) -> List<Point> {
  var nearest = List<Point>()
  for ray in rays {
    range_squared = (ray.origin - point).length_squared()
    place = nearest.partition_point(other => (other - point).length_squared() <= range_squared)
    if place < max_landmarks and not nearest.has(ray.origin) {
      nearest.insert(place, ray.origin)
      nearest.truncate(max_landmarks)
    }
  }

  nearest
}

// If the rays fan out, places get likelier the further off they are, and none is the likeliest.
fn beats_the_horizon(rays: [Ray], point: Point) -> Bool {
  require not rays.is_empty()

  to_beat = misfit(rays, point) + same_misfit
  (_, lower_bound) = lines_of(rays).eigenvalues()
  to_beat < lower_bound or to_beat < misfit_along(rays, common_direction(rays))
}

// The way that the bearings from one landmark point.
fn sight_from(rays: [Ray], landmark: Point) -> Point {
  common_direction(rays.filter(ray => ray.origin == landmark))
}

// The range from the landmark to a place that's far beyond all of the teams.
fn far_range(rays: [Ray], landmark: Point) -> F64 {
  far_off * (rays.map(ray => ray.range(landmark)).max() else panic("there's a ray"))
}

// Rough bearings can agree on a place beyond all of their crossings. Its valley opens onto the
// horizon, so this walks in from there.
fn distant_point(rays: [Ray]) -> Point? {
  base = (try rays.first()).origin
  point = descend(rays, base + common_direction(rays) * far_range(rays, base))
  if beats_the_horizon(rays, point) { point } else { none }
}

// One Gauss-Newton step from the point, but only in the direction `across`.
fn sidestep(rays: [Ray], point: Point, across: Point) -> Point {
  var curvature = 0.0, downhill = 0.0
  for ray in rays {
    sight = point - ray.origin
    ahead = ray.direction.dot(sight)
    if ahead <= 0.0 { continue }
    scale = 1.0 / sight.length_squared()
    weight = scale / ray.sigma.powi(2)
    slope = ahead * sight.perpendicular().dot(across) * scale
    curvature += weight * slope * slope
    downhill -= weight * slope * ray.normal().dot(sight)
  }

  if curvature > 0.0 { point + across * (downhill / curvature) } else { point }
}

// Follows the lowest ground near a landmark's bearing, and returns the places where it dips. If
// it's still falling at the far end, that counts too.
fn dips_along(rays: [Ray], landmark: Point) -> List<Point> {
  sight = sight_from(rays, landmark)
  end = far_range(rays, landmark)
  neighbour =
    rays.filter(ray => ray.origin != landmark).map(ray => ray.range(landmark)).min() else return []
  var dips = List<Point>(), range = max(neighbour * first_share, 1.0), is_falling = false
  var here = landmark + sight * range, height = misfit(rays, here)
  while range < end {
    range *= 2.0
    next = sidestep(rays, landmark + sight * range, sight.perpendicular())
    next_height = misfit(rays, next)
    if is_falling and height <= next_height { dips.push(here) }
    (here, height, is_falling) = (next, next_height, next_height < height)
  }

  if is_falling { dips.push(here) }
  dips
}

// Teams that are in line, or side by side, hardly give a range. There can then be a valley between
// any two of them, and more beyond. These are starts in the valleys that `found` isn't in.
fn rival_starts(rays: [Ray], found: Point) -> List<Point> {
  half_axis = fix_at(rays, found, 1.0).map(fix => fix.ellipse().semi_major) else F64.infinity()
  doubtful = nearest_landmarks(rays, found)
    .filter(landmark => (landmark - found).length() < doubtful_half_axes * half_axis)

  limit = misfit(rays, found) + hopeless
  var starts = List<Point>()
  for landmark in doubtful {
    for dip in dips_along(rays, landmark) {
      is_elsewhere = (dip - found).length() > (dip - landmark).length() * same_valley
      if is_elsewhere and misfit(rays, dip) < limit { starts.push(dip) }
    }
  }

  starts
}

// The bottom of the start's valley if that's likelier than `best`, and otherwise `best`.
fn improve(rays: [Ray], best: Point, start: Point) -> Point {
  point = descend(rays, start)
  if misfit(rays, point) < misfit(rays, best) - same_misfit { point } else { best }
}

// A landmark is the tip of its bearing's valley, and steps can neither end on it nor get round it
// from behind. So it's tried by itself, and so is a start a metre along its bearing.
pub fn likeliest_point(rays: [Ray]) -> Point? {
  var best = descend(rays, try starting_point(rays))
  var least = misfit(rays, best)
  if least < same_misfit { return best }

  for landmark in nearest_landmarks(rays, best) {
    sight = sight_from(rays, landmark)
    tip = landmark + sight * hair
    tip_misfit = misfit(rays, tip)
    if tip_misfit > least + hopeless { continue }
    if tip_misfit < least { best = tip }
    best = improve(rays, best, landmark + sight)
    least = misfit(rays, best)
  }

  for start in rival_starts(rays, best) { best = improve(rays, best, start) }
  if beats_the_horizon(rays, best) { best } else { distant_point(rays) }
}
