// Steps that lead from a point to one with less misfit.
import ./geometry { Point, Ray, misfit }
import ./matrix { Symmetric }

// A descent ends when its next step would be under this many of the fix's standard deviations.
const tolerance = 1e-6
const max_steps = 100
const max_halvings = 30

// Returns the end of the step, or of its half, quarter and so on, whichever first fits better.
fn step_downhill(rays: [Ray], from: Point, step: Point) -> Point? {
  misfit_before = misfit(rays, from)
  for halvings in 0..max_halvings {
    point = from + step * 0.5.powi(halvings)
    if misfit(rays, point) < misfit_before { return point }
  }

  none
}

// Takes Gauss-Newton steps down the valley that the start is in. Repeating the closed form with the
// last ranges would be simpler, but it slides onto a nearby landmark that has given two bearings.
pub fn descend(rays: [Ray], start: Point) -> Point {
  var point = start
  for _ in 0..max_steps {
    var curvature = Symmetric {}, downhill = Point.zero()
    for ray in rays {
      sight = ray.toward(point)

      // Behind its team, a ray's misfit is level.
      gradient = sight.perpendicular() * (max(ray.direction.dot(sight), 0.0) / ray.spread(point))
      curvature.add_row(gradient)
      downhill -= gradient * (ray.normal().dot(sight) / ray.sigma)
    }

    step = (curvature.inverse() else break).times(downhill)
    if step.dot(downhill) < tolerance * tolerance { break }
    point = step_downhill(rays, point, step) else break
  }

  point
}

// One Gauss-Newton step from the point, but only in the direction `across`.
pub fn sidestep(rays: [Ray], point: Point, across: Point) -> Point {
  var curvature = 0.0, downhill = 0.0
  for ray in rays {
    sight = point - ray.origin
    ahead = ray.direction.dot(sight)
    if ahead <= 0.0 { continue }
    scale = 1.0 / sight.length_squared()
    weight = scale / ray.sigma.powi(2)
    slope = ahead * sight.perpendicular().dot(across) * scale
    curvature += weight * slope * slope
    downhill -= weight * slope * ray.normal().dot(sight)
  }

  if curvature > 0.0 { point + across * (downhill / curvature) } else { point }
}
