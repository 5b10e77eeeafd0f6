// The search for the likeliest place, which is the one with the least misfit.
//
// The misfit has several valleys, and a descent only finds the bottom of the one that it starts in.
// So the search has four kinds of start, each for a place that the earlier ones can miss:
//
// 1. `best_crossing` is where the lines cross. That's the right valley in most hunts.
// 2. `try_landmarks` is for a fox at or near a team, where steps can neither end on the landmark
//    nor get round it from behind.
// 3. `dips_elsewhere` is for teams that are in line or side by side. They hardly give a range, so
//    there can be a valley between any two of them, and more beyond.
// 4. `from_the_horizon` is for rough bearings that agree on a place beyond all of their crossings.
//    It's only needed if the best of the others is no likelier than the horizon.
import ./descent { descend, sidestep }
import ./ellipses { fix_at }
import ./geometry { Point, Ray, common_direction, lines_of, misfit, misfit_along }
import ./matrix { Symmetric }

// Misfits that are closer than this differ only by rounding.
const same_misfit = 1e-9

// A landmark's tip or a dip isn't worth a descent if its misfit is this much over the best so far.
const hopeless = 25.0

// Only this many landmarks, the nearest to the best place so far, have their tips and dips tried.
const max_nearest_landmarks = 8

// The furthest dips, and the start on the horizon, are this many times as far off as the teams are
// apart.
const far_off = 10.0

data Place { point: Point, misfit: F64 }

pub fn likeliest_point(rays: [Ray]) -> Point? {
  var best = bottom_of_valley(rays, try best_crossing(rays))
  if best.misfit < same_misfit { return best.point }  // Nothing beats a perfect fit.

  best = try_landmarks(rays, best)
  for dip in dips_elsewhere(rays, best) { best = improve(rays, best, dip) }
  if beats_the_horizon(rays, best) { best.point } else { from_the_horizon(rays) }
}

fn place_at(rays: [Ray], point: Point) -> Place { Place { point, misfit: misfit(rays, point) } }

fn bottom_of_valley(rays: [Ray], start: Point) -> Place { place_at(rays, descend(rays, start)) }

// The bottom of the start's valley if that's likelier than `best`, and otherwise `best`.
fn improve(rays: [Ray], best: Place, start: Point) -> Place {
  bottom = bottom_of_valley(rays, start)
  if bottom.misfit < best.misfit - same_misfit { bottom } else { best }
}

fn nearest_landmarks(rays: [Ray], point: Point) -> List<Point> {
  var nearest = List<Point>()
  for ray in rays {
    range_squared = (ray.origin - point).length_squared()
    place = nearest.partition_point(other => (other - point).length_squared() <= range_squared)
    if place < max_nearest_landmarks and not nearest.has(ray.origin) {
      nearest.insert(place, ray.origin)
      nearest.truncate(max_nearest_landmarks)
    }
  }

  nearest
}

// The way that the bearings from one landmark point.
fn sight_from(rays: [Ray], landmark: Point) -> Point {
  common_direction(rays.filter(ray => ray.origin == landmark))
}

// The range from the landmark to a place that's far beyond all of the teams.
fn far_range(rays: [Ray], landmark: Point) -> F64 {
  far_off * (rays.map(ray => ray.range(landmark)).max() else panic("there's a ray"))
}

// Start 1: where the lines cross.

const max_rival_pairs = 16

// Stansfield's closed form, for when the ranges aren't known yet and are taken to be equal.
fn closed_form(rays: [Ray]) -> Point? {
  var weights = Symmetric {}, pull = Point.zero()
  base = (try rays.first()).origin  // Working near the landmarks keeps the digits that matter.
  for ray in rays {
    row = ray.normal() / ray.sigma
    weights.add_row(row)
    pull += row * row.dot(ray.origin - base)
  }

  base + (try weights.inverse()).times(pull)
}

// The closed form is drawn to landmarks that have given several bearings, and so can be in the
// wrong valley. So it competes with the crossings of a few pairs.
fn best_crossing(rays: [Ray]) -> Point? {
  var points: List<Point> = [try closed_form(rays)]
  pairs = min(rays.size, max_rival_pairs)
  for number in 0..pairs {
    index = number * rays.size / pairs
    elsewhere = rays[index..].first_where(ray => ray.origin != rays[index].origin)
      else rays.first_where(ray => ray.origin != rays[index].origin)
    if elsewhere is some(other) and closed_form([rays[index], other]) is some(point) {
      points.push(point)
    }
  }

  points.min_by(point => misfit(rays, point))
}

// Start 2: the landmarks.

// A fix at a landmark is put this many metres from it, so that it has a direction from there. That
// way two bearings from one landmark disagree at it just as much as they do beside it.
const hair = 0.001

// A landmark is the tip of its bearing's valley. It's tried by itself, and so is a start a metre
// along its bearing.
fn try_landmarks(rays: [Ray], found: Place) -> Place {
  var best = found
  for landmark in nearest_landmarks(rays, found.point) {
    sight = sight_from(rays, landmark)
    tip = place_at(rays, landmark + sight * hair)
    if tip.misfit > best.misfit + hopeless { continue }
    if tip.misfit < best.misfit { best = tip }
    best = improve(rays, best, landmark + sight)
  }

  best
}

// Start 3: the dips along the teams' bearings.

// A landmark's bearing is followed if it's within this many long half-axes of the best place so
// far. The range begins at this share of the way to the nearest other landmark, and keeps doubling.
// Both figures were chosen in simulated hunts.
const doubtful_half_axes = 10.0
const first_share = 1.0 / 32.0

// A dip is taken to be in a place's valley if it's within this share of its own range of that
// place. That's about halfway to the next range.
const same_valley = 0.4

// Follows the lowest ground near a landmark's bearing, and returns the places where it dips. If
// it's still falling at the far end, that counts too.
fn dips_along(rays: [Ray], landmark: Point) -> List<Point> {
  sight = sight_from(rays, landmark)
  end = far_range(rays, landmark)
  neighbour =
    rays.filter(ray => ray.origin != landmark).map(ray => ray.range(landmark)).min() else return []
  var dips = List<Point>(), range = max(neighbour * first_share, 1.0), is_falling = false
  var here = landmark + sight * range, height = misfit(rays, here)
  while range < end {
    range *= 2.0
    next = sidestep(rays, landmark + sight * range, sight.perpendicular())
    next_height = misfit(rays, next)
    if is_falling and height <= next_height { dips.push(here) }
    (here, height, is_falling) = (next, next_height, next_height < height)
  }

  if is_falling { dips.push(here) }
  dips
}

// Starts in the valleys that `found` isn't in.
fn dips_elsewhere(rays: [Ray], found: Place) -> List<Point> {
  half_axis =
    fix_at(rays, found.point, 1.0).map(fix => fix.ellipse().semi_major) else F64.infinity()
  doubtful = nearest_landmarks(rays, found.point)
    .filter(landmark => (landmark - found.point).length() < doubtful_half_axes * half_axis)

  var starts = List<Point>()
  for landmark in doubtful {
    for dip in dips_along(rays, landmark) {
      is_elsewhere = (dip - found.point).length() > (dip - landmark).length() * same_valley
      if is_elsewhere and misfit(rays, dip) < found.misfit + hopeless { starts.push(dip) }
    }
  }

  starts
}

// Start 4: the horizon.

// If the rays fan out, places get likelier the further off they are, and none is the likeliest.
fn beats_the_horizon(rays: [Ray], place: Place) -> Bool {
  require not rays.is_empty()

  to_beat = place.misfit + same_misfit
  (_, lower_bound) = lines_of(rays).eigenvalues()
  to_beat < lower_bound or to_beat < misfit_along(rays, common_direction(rays))
}

// A valley beyond all of the crossings opens onto the horizon, so this walks in from there.
fn from_the_horizon(rays: [Ray]) -> Point? {
  base = (try rays.first()).origin
  bottom = bottom_of_valley(rays, base + common_direction(rays) * far_range(rays, base))
  if beats_the_horizon(rays, bottom) { bottom.point } else { none }
}
