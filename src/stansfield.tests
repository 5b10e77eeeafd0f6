import random
import vectors { vec2 }
import ./angles { Accuracy, Bearing }
import ./ellipses { Ellipse }
import ./geometry { common_direction }
import ./hunts {
  degrees_to, ellipses_to, example_rays, honest_rays, in_line_rays, one_sided_rays, ray,
  repeated_rays,
}
import ./matrix { Symmetric }

fn fix_of(rays: [Ray]) -> Fix { locate(rays) else panic("these rays cross") }

test "two bearings at right angles give their crossing, with range times sigma for each axis" {
  fix = fix_of([ray(0.0, -1000.0, 0.0, 2.0), ray(-3000.0, 0.0, 90.0, 1.0)])
  expect fix.position.length() < 1e-6
  expect fix.ellipse().semi_major.is_near(52.360, 0.001)
  expect fix.ellipse().semi_minor.is_near(34.907, 0.001)
  expect fix.ellipse().heading.is_near(0.0, 0.001)
}

test "the ellipse lies along the sharper bearing" {
  sharp = each(45.0, -45.0)
  fix = fix_of([ray(-sharp * 20.0, -900.0, sharp, 1.0), ray(sharp * 20.0, -900.0, -sharp, 5.0)])
  expect fix.ellipse().heading.is_near(sharp, 0.001)
}

test "the fix is as exact far from the grid's origin" {
  fix = fix_of([ray(99_990_000.0, -1e8, 45.0, 0.1), ray(99_992_000.0, -1e8, 315.0, 0.1)])
  expect (fix.position - vec2(99_991_000.0, -99_999_000.0)).length() < 1e-3
}

test "there's no fix without a crossing ahead of two places" {
  north = ray(0.0, 0.0, 0.0, 2.0)
  expect locate([]) is none
  expect locate([north]) is none
  expect locate([north, ray(0.0, 0.0, 30.0, 2.0)]) is none      // from one place
  expect locate([north, ray(500.0, 0.0, 0.0, 2.0)]) is none     // parallel
  expect locate([north, ray(0.0, 500.0, 180.0, 2.0)]) is none   // face to face
  expect locate([north, ray(500.0, 0.0, 10.0, 2.0)]) is none    // behind both
  expect locate([north, ray(500.0, 500.0, 90.0, 2.0)]) is none  // behind one
}

test "two bearings from a nearby landmark don't pull the fix onto it" {
  near = [ray(0.0, -300.0, 355.0, 5.0), ray(0.0, -300.0, 5.0, 5.0)]
  expect fix_of([near[0], near[1], ray(-2000.0, 0.0, 90.0, 5.0)]).position.length() < 0.01
}

test "two bearings from one landmark tell nothing about the range from it" {
  fix = fix_of([
    ray(0.0, -30.0, 355.0, 5.0),
    ray(0.0, -30.0, 5.0, 5.0),
    ray(-2000.0, 0.0, 90.0, 5.0),
  ])
  expect fix.ellipse().semi_major.is_near(174.533, 0.001)  // 2,000 metres times 5°
}

test "a team at the fix counts as two long half-axes away" {
  ellipse = fix_of([
    ray(0.0, 0.0, 0.0, 10.0),
    ray(-2000.0, -1.0, 90.0, 5.0),
    ray(2000.0, -1.0, 270.0, 5.0),
  ]).ellipse()
  expect ellipse.semi_major.is_near(123.413, 0.001)  // 2,000 metres times 5°, over the root of 2
  expect ellipse.semi_minor.is_near(43.079, 0.001)   // twice that, times 10°
}

test "a rough bearing that points away from the fix doesn't narrow its ellipse" {
  rays = [ray(0.0, -3000.0, 0.0, 2.0), ray(-3000.0, 0.0, 90.0, 3.0), ray(0.0, 900.0, 0.0, 40.0)]
  expect fix_of(rays).ellipse().semi_minor.is_near(104.720, 0.001)  // 3,000 metres times 2°
}

test "the fox can be at a landmark that has given a bearing" {
  rays = [ray(0.0, -900.0, 0.0, 2.0), ray(-900.0, 0.0, 90.0, 2.0), ray(0.0, 0.0, 123.0, 2.0)]
  expect fix_of(rays).position.length() < 0.01
}

test "the fix is the landmark if the others cross behind its team, however many it has given" {
  var rays: List<Ray> = [ray(-2000.0, -50.0, 90.0, 5.0), ray(0.0, -3000.0, 0.0, 5.0)]
  accuracy = each(0.1, 2.0)
  for number in 0..each(1, 2, 40) { rays.push(ray(0.0, 0.0, F64(number % 5), accuracy)) }
  expect fix_of(rays).position.length() < 0.01
}

test "a fix at a landmark stands on a map of any size, with teams of any accuracy" (
  sharp: Accuracy,
  calls: u8,
) {
  range = each(100.0, 5000.0, 200_000.0, 1e7)
  rough = each(1.0, 15.0, 60.0)
  var rays: List<Ray> = [ray(-range, -range, 45.1, rough), ray(range, -range, 314.9, rough)]
  rays.append(List.filled(Int(calls) + 1, Ray(Point.zero(), 0, sharp)))
  fix = locate(rays) else panic("the bearings meet at the landmark")
  expect fix.position.length() < 0.01

  // The team tells nothing of how far ahead the fox is, so that comes from the other two. At 60°,
  // they're within two long half-axes, and count as that far off.
  along = range.hypot(range) * rough.to_radians() * max(2.0 * rough.to_radians(), 1.0)
  expect fix.ellipse().semi_major.is_near(along, along * 0.001)
}

test "bearings that fan out give no fix, though two of them point toward the third's landmark" {
  rays = [ray(-500.0, 0.0, 355.0, 15.0), ray(500.0, 0.0, 5.0, 15.0), ray(0.0, 3000.0, 0.0, 15.0)]
  expect locate(rays) is none
}

// Stansfield's sum, from the angles alone. A bearing is as far from a place behind its team as its
// landmark is, which is the whole of the range.
fn textbook_misfit(rays: [Ray], point: Point) -> F64 {
  rays.sum(each_ray => {
    error = degrees_to(each_ray.origin, point) - degrees_to(Point.zero(), each_ray.direction)
    share_of_range = if error.to_radians().cos() < 0.0 { 1.0 } else { error.to_radians().sin() }
    (share_of_range / each_ray.sigma).powi(2)
  })
}

test "no point on a grid, near or far, is likelier than the fix" (seed: u32) {
  var rng = random.new(seed)
  rays = honest_rays(edit rng, 4 + rng.below(5))
  fix = fix_of(rays)
  least = textbook_misfit(rays, fix.position)
  for spacing in [0.1, 5.0, 300.0] {
    for east in -8..=8 {
      for north in -8..=8 {
        point = fix.position + vec2(F64(east), F64(north)) * spacing
        expect textbook_misfit(rays, point) >= least - 1e-9
      }
    }
  }
}

// The fox, places all round the fix, and places along each bearing from its landmark to far away.
fn rival_places(rays: [Ray], fix: Point) -> List<Point> {
  var places: List<Point> = [Point.zero()]
  for range in [0.01, 30.0, 100.0, 300.0, 1000.0, 2000.0, 4000.0, 1e4, 1e6] {
    for each_ray in rays { places.push(each_ray.origin + each_ray.direction * range) }
    for step in 0..6 {
      places.push(fix + vec2(F64(step).sin(), F64(step).cos()) * range)
    }
  }

  places
}

test "wherever the fox is among the teams, no place is likelier than the fix" {
  var rng = random.new(1), worse = 0, refused = 0
  for _ in 0..5000 {
    rays = example_rays(edit rng)
    fix = locate(rays) else {
      refused += 1
      continue
    }

    least = textbook_misfit(rays, fix.position)
    places = rival_places(rays, fix.position)
    if places.any(place => textbook_misfit(rays, place) < least - 1e-3) { worse += 1 }
  }

  expect worse == 0
  expect refused <= 5  // Rough bearings on a fox beyond the teams can fail to cross.
}

// The least misfit that's met in a blind search. It tries places near the bearings, from 10 metres
// to 100 km out, and then wanders downhill from the best, in ever smaller steps.
fn least_misfit_met(edit rng: random.Rng, rays: [Ray]) -> F64 {
  var origin = Point.zero(), sight = Point.zero(), least = F64.infinity()
  for _ in 0..60 {
    line = rays[rng.below(rays.size)]
    range = 10.0.pow(1.0 + 4.0 * rng.float())
    tried = (line.direction + line.normal() * (line.sigma * (rng.float() - 0.5))) * range
    there = textbook_misfit(rays, line.origin + tried)
    if there < least { (origin, sight, least) = (line.origin, tried, there) }
  }

  for step in 0..40 {
    along = sight * (rng.float() - 0.5)
    across = sight.perpendicular() * (0.05 * (rng.float() - 0.5))
    tried = sight + (along + across) * 0.95.powi(step)
    there = textbook_misfit(rays, origin + tried)
    if there < least { (sight, least) = (tried, there) }
  }

  least
}

test "with the teams in line with the fox, a blind search finds no likelier place" {
  set_time_limit(120s)
  var rng = random.new(1), beaten = 0
  for _ in 0..30_000 {
    rays = in_line_rays(edit rng)

    // To give no place is to say that the horizon is likelier than any.
    place = likeliest_point(rays) else common_direction(rays) * 1e15
    if least_misfit_met(edit rng, rays) < textbook_misfit(rays, place) - 1e-3 { beaten += 1 }
  }

  expect beaten == 0
}

test "with rough bearings from a few landmarks, the fox's place is no likelier than the fix" {
  var rng = random.new(1), worse = 0, refused = 0
  for _ in 0..2000 {
    rays = repeated_rays(edit rng, 3, 9, 15.0)
    fix = locate(rays) else {
      refused += 1
      continue
    }

    if textbook_misfit(rays, fix.position) > textbook_misfit(rays, Point.zero()) { worse += 1 }
  }

  expect worse == 0
  expect refused <= 20  // Teams in a row can give bearings that don't cross.
}

// The likeliest of many places along each bearing, at these ranges, and just to its sides.
fn likeliest_along(rays: [Ray], ranges: [F64]) -> Point {
  var places = List<Point>()
  for each_ray in rays {
    for range in ranges {
      for step in -20..=20 {
        sight = each_ray.direction + each_ray.normal() * (each_ray.sigma * F64(step) / 10.0)
        places.push(each_ray.origin + sight * range)
      }
    }
  }

  places.min_by(place => textbook_misfit(rays, place)) else panic("there's a bearing")
}

test "there's a fix if the likeliest place is well ahead of the teams, and short of the horizon" {
  var rng = random.new(3), refused = 0, wrongly = 0
  for _ in 0..30_000 {
    rays = one_sided_rays(edit rng, 3)
    if locate(rays) is not none { continue }
    refused += 1
    ahead = likeliest_along(rays, [2000.0, 5000.0, 10_000.0, 20_000.0, 50_000.0])
    elsewhere = likeliest_along(rays, [0.01, 100.0, 500.0, 1e9])
    if textbook_misfit(rays, ahead) < textbook_misfit(rays, elsewhere) - 0.01 { wrongly += 1 }
  }

  expect refused >= 300
  expect wrongly == 0
}

test "however wild the bearings, places don't get likelier far beyond the fix" {
  set_time_limit(120s)
  var rng = random.new(4), fixes = 0, beaten = 0
  for _ in 0..50_000 {
    rays = one_sided_rays(edit rng, 6).map(each_ray => {
      ray(each_ray.origin.x, each_ray.origin.y, 360.0 * rng.float(), each_ray.sigma.to_degrees())
    })

    fix = locate(rays) else continue
    fixes += 1
    beyond = fix.position.normalize_or_zero() * 1e15
    if textbook_misfit(rays, beyond) < textbook_misfit(rays, fix.position) { beaten += 1 }
  }

  expect fixes >= 10_000
  expect beaten == 0
}

test "the ellipse holds the fox as often as it should" {
  var rng = random.new(1), within_one = 0, within_three = 0
  for _ in 0..4000 {
    size = ellipses_to(fix_of(honest_rays(edit rng, 6)), Point.zero())
    if size <= 1.0 { within_one += 1 }
    if size <= 3.0 { within_three += 1 }
  }

  // In theory these are 39.3% and 98.9%. The margins are three times the sampling error.
  expect 1480 <= within_one <= 1670
  expect 3935 <= within_three <= 3976
}

// The ellipse from the teams' ranges to the point, just as they are.
fn textbook_ellipse(rays: [Ray], point: Point) -> Ellipse {
  var information = Symmetric {}
  for each_ray in rays {
    sight = point - each_ray.origin
    information.add_row(sight.perpendicular() / (each_ray.sigma * sight.length_squared()))
  }

  Fix { position: point, covariance: information.inverse() else panic("they cross") }.ellipse()
}

test "over three long half-axes ahead of every team, the ellipse is the textbook's" {
  var rng = random.new(2), compared = 0
  for _ in 0..2000 {
    rays = example_rays(edit rng)
    fix = locate(rays) else continue
    if rays.any(
      each_ray => each_ray.points_away_from(fix.position) or each_ray.range(fix.position) < 1.0
    ) {
      continue
    }

    expected = textbook_ellipse(rays, fix.position)
    if rays.any(each_ray => each_ray.range(fix.position) <= 3.0 * expected.semi_major) { continue }

    expect fix.ellipse().semi_major.is_near(expected.semi_major, 1e-6)
    expect fix.ellipse().semi_minor.is_near(expected.semi_minor, 1e-6)
    expect fix.ellipse().heading.is_near(expected.heading, 1e-6)
    compared += 1
  }

  expect compared >= 1500
}

// Its ellipse reaches 200 metres east and west, and 100 north and south.
const wide = Fix { position: vec2(0.0, 0.0), covariance: Symmetric { xx: 40_000.0, yy: 10_000.0 } }

test "a miss is measured from the ellipse's edge, in the bearing's standard deviations" {
  // From 1,000 metres, a standard deviation of 2° is 34.907 metres.
  expect wide.miss(ray(600.0, -800.0, 0.0, 2.0)).is_near(400.0 / 34.907, 0.001)
  expect wide.miss(ray(-800.0, 600.0, 90.0, 2.0)).is_near(500.0 / 34.907, 0.001)
  expect wide.miss(ray(199.0, -800.0, 0.0, 2.0)) == 0.0
}

test "a bearing that points away misses, unless it starts inside the ellipse" {
  expect wide.miss(ray(0.0, -1000.0, 180.0, 2.0)).is_near(900.0 / 34.907, 0.001)
  expect wide.miss(ray(0.0, each(-50.0, 0.0), 180.0, 2.0)) == 0.0
}

// Points all round the fix's ellipse, evenly spaced but for its stretch.
fn edge_of(fix: Fix, count: Size) -> List<Point> {
  ellipse = fix.ellipse()
  axis = vec2(ellipse.heading.to_radians().sin(), ellipse.heading.to_radians().cos())
  List.filled_by(count, index => {
    angle = (360.0 * F64(index) / F64(count)).to_radians()
    fix.position
      + axis * (ellipse.semi_major * angle.cos())
      + axis.perpendicular() * (ellipse.semi_minor * angle.sin())
  })
}

// The metres from the line to the nearest of the places. The line starts at its landmark.
fn least_gap(line: Ray, places: [Point]) -> F64 {
  var gap = F64.infinity()
  for place in places {
    nearest = line.origin + line.direction * max(line.direction.dot(place - line.origin), 0.0)
    gap = min(gap, (place - nearest).length())
  }

  gap
}

test "a miss is the gap to the nearest point on a tilted ellipse" (bearing: Bearing) {
  fix = fix_of([ray(-900.0, -900.0, 45.0, 1.0), ray(0.0, -2000.0, 0.0, 3.0)])
  line = Ray(vec2(700.0, 400.0), bearing, 20)
  gap = least_gap(line, edge_of(fix, 3600))
  expect fix.miss(line).is_near(gap / (line.origin.length() * line.sigma), 0.01)
}

test "so it is all round the compass, from inside an ellipse, beside it and far from it" {
  // Two bearings that cross at this angle give an ellipse that's from round to needle-thin.
  crossing = each(90.0, 30.0, 4.0, 0.2)
  fix = fix_of([25.0, 25.0 + crossing].map(degrees => {
    ray(-2000.0 * degrees.to_radians().sin(), -2000.0 * degrees.to_radians().cos(), degrees, 0.5)
  }))

  edge = edge_of(fix, 3600)
  semi_major = fix.ellipse().semi_major
  var rng = random.new(1)
  for degrees in 0..360 {
    side = (360.0 * rng.float()).to_radians()
    range = semi_major * [0.02, 0.3, 0.9, 1.1, 3.0, 100.0][degrees % 6]
    line = Ray(fix.position + vec2(side.sin(), side.cos()) * range, degrees * 10, 20)
    metres = fix.miss(line) * range * line.sigma

    // No point on the edge is further than a twentieth of a degree from one that was tried.
    expect metres.is_near(least_gap(line, edge), semi_major * 0.05.to_radians())
  }
}

test "a bearing misses if only the line behind its team crosses the ellipse" {
  // This ellipse runs north-east, about 1,000 metres each way and 10 across.
  thin = Fix {
    position: vec2(0.0, 0.0),
    covariance: Symmetric { xx: 500_050.0, xy: 499_950.0, yy: 500_050.0 },
  }

  // The landmark is 70.7 metres from the long axis, where the ellipse is 7.7 metres wide each way.
  // The fix is ahead of the first bearing, and behind the second.
  line = ray(-400.0, -500.0, each(90.0, 180.0), 1.0)
  expect thin.miss(line).is_near(63.0 / 11.176, 0.01)
}
