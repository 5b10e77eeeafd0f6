// Stansfield's fix from a group of bearings: the likeliest place, with its error ellipse.
import ./ellipses { Fix, widened_fix_at }
import ./geometry { Point, Ray }
import ./likeliest { likeliest_point }

// The point is at least a centimetre ahead of two teams that stand in different places.
pub spec fn two_places_point_toward(rays: [Ray], point: Point) -> Bool {
  any one in rays {
    any other in rays {
      one.origin != other.origin
        and one.direction.dot(point - one.origin) >= 0.01
        and other.direction.dot(point - other.origin) >= 0.01
    }
  }
}

// One place can't give a range. If the point is at a landmark, it takes two others.
fn is_ahead_of_two_places(rays: [Ray], point: Point) -> Bool {
  claim if result { two_places_point_toward(rays, point) }

  first = rays.first_where(ray => ray.points_toward(point)) else return false
  rays.any(ray => ray.points_toward(point) and ray.origin != first.origin)
}

// Returns the fix from all of the rays, or none if the likeliest place isn't ahead of two places.
pub fn locate(rays: [Ray]) -> Fix? {
  claim if rays.size < 2 { result is none }
  claim if result is some(fix) { two_places_point_toward(rays, fix.position) }

  position = try likeliest_point(rays)
  if not is_ahead_of_two_places(rays, position) { return none }
  widened_fix_at(rays, position)
}
