// Made-up hunts, for the tests of the fix.
import random
import vectors { vec2 }
import ./angles { Accuracy }
import ./ellipses { Fix }
import ./fixtures { example_landmarks }
import ./geometry { Point, Ray }
import ./landmarks { Landmark }

pub fn ray(east: F64, north: F64, degrees: F64, accuracy: F64) -> Ray {
  tenths = (degrees * 10.0).round().to_int() else panic("the bearing is finite")
  sigma = (accuracy * 10.0).round().to_int() else panic("the accuracy is finite")
  Ray(vec2(east, north), tenths.floor_mod(3600), Accuracy(sigma))
}

pub fn degrees_to(from: Point, to: Point) -> F64 {
  (to.x - from.x).atan2(to.y - from.y).to_degrees()
}

// Whether the bearing points away from the fix, from the angles alone.
pub fn is_facing_away(line: Ray, fix: Fix) -> Bool {
  error = degrees_to(line.origin, fix.position) - degrees_to(Point.zero(), line.direction)
  90.0001 < error.floor_mod(360.0) < 269.9999 and (fix.position - line.origin).length() >= 0.01
}

// How many times its size the fix's ellipse would have to be to hold the place.
pub fn ellipses_to(fix: Fix, place: Point) -> F64 {
  ellipse = fix.ellipse()
  axis = vec2(ellipse.heading.to_radians().sin(), ellipse.heading.to_radians().cos())
  along = axis.dot(place - fix.position) / ellipse.semi_major
  along.hypot(axis.cross(place - fix.position) / ellipse.semi_minor)
}

// Bearings on a fox at (0, 0), from 500 to 5,000 metres all round it, as accurate as they say.
pub fn honest_rays(edit rng: random.Rng, count: Size) -> List<Ray> {
  List.filled_by(count, index => {
    side = (360.0 * (F64(index) + rng.float()) / F64(count)).to_radians()
    origin = vec2(side.sin(), side.cos()) * (500.0 + 4500.0 * rng.float())
    accuracy = F64(rng.between(1, 5))
    ray(origin.x, origin.y, degrees_to(origin, vec2(0.0, 0.0)) + accuracy * rng.normal(), accuracy)
  })
}

// Bearings on a fox at (0, 0), from teams that call in by turns from 20 to 3,000 metres away.
pub fn repeated_rays(edit rng: random.Rng, teams: Size, count: Size, accuracy: F64) -> List<Ray> {
  origins = List.filled_by(teams, _ => {
    side = (360.0 * rng.float()).to_radians()
    vec2(side.sin(), side.cos()) * (20.0 + 2980.0 * rng.float())
  })

  List.filled_by(count, index => {
    origin = origins[index % teams]
    ray(origin.x, origin.y, degrees_to(origin, vec2(0.0, 0.0)) + accuracy * rng.normal(), accuracy)
  })
}

// Honest bearings on a fox at (0, 0), from teams in a 6 km square whose middle is up to 12 km from
// it. So they're mostly all to one side of it, and cross at narrow angles.
pub fn one_sided_rays(edit rng: random.Rng, count: Size) -> List<Ray> {
  side = (360.0 * rng.float()).to_radians()
  middle = vec2(side.sin(), side.cos()) * (12_000.0 * rng.float())
  List.filled_by(count, _ => {
    origin = middle + vec2(rng.float() - 0.5, rng.float() - 0.5) * 6000.0
    accuracy = [2.0, 3.0, 5.0, 10.0, 15.0][rng.below(5)]
    ray(origin.x, origin.y, degrees_to(origin, vec2(0.0, 0.0)) + accuracy * rng.normal(), accuracy)
  })
}

pub fn place_of(landmark: Landmark) -> Point { vec2(F64(landmark.east), F64(landmark.north)) }

fn anywhere_among(edit rng: random.Rng, coordinates: [F64]) -> F64 {
  (some(low), some(high)) = (coordinates.min(), coordinates.max()) else panic("there are some")
  low + (high - low) * rng.float()
}

// A place anywhere in the rectangle that the example's landmarks span.
pub fn example_fox(edit rng: random.Rng) -> Point {
  east = anywhere_among(edit rng, example_landmarks.map(landmark => F64(landmark.east)))
  north = anywhere_among(edit rng, example_landmarks.map(landmark => F64(landmark.north)))
  vec2(east, north)
}

// One honest bearing each from three to six of the example's landmarks, on a fox among them. The
// map is shifted to put the fox at (0, 0).
pub fn example_rays(edit rng: random.Rng) -> List<Ray> {
  var places = example_landmarks.map(landmark => place_of(landmark))
  rng.shuffle(edit places)
  places.truncate(3 + rng.below(4))
  fox = example_fox(edit rng)
  places.map(place => {
    origin = place - fox
    accuracy = [2.0, 3.0, 5.0, 10.0, 15.0][rng.below(5)]
    ray(origin.x, origin.y, degrees_to(place, fox) + accuracy * rng.normal(), accuracy)
  })
}

// Honest bearings on a fox at (0, 0), from three or four teams that are nearly in line with it, and
// call in by turns. They may be on both sides of it, and two of them may stand side by side.
pub fn in_line_rays(edit rng: random.Rng) -> List<Ray> {
  side = (360.0 * rng.float()).to_radians()
  road = vec2(side.sin(), side.cos())
  (start, width) = (15_000.0 * rng.float() - 3000.0, [30.0, 150.0, 400.0][rng.below(3)])
  var origins = List.filled_by(rng.between(3, 4), _ => {
    road * (start + 6000.0 * rng.float()) + road.perpendicular() * (width * rng.normal())
  })

  if rng.below(3) == 0 {
    origins[0] = origins[1] + vec2(rng.normal(), rng.normal()) * 40.0
  }

  List.filled_by(rng.between(3, 7), index => {
    origin = origins[index % origins.size]
    accuracy = [2.0, 3.0, 5.0, 10.0, 20.0][rng.below(5)]
    ray(origin.x, origin.y, degrees_to(origin, vec2(0.0, 0.0)) + accuracy * rng.normal(), accuracy)
  })
}
