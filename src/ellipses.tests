import random
import ./angles { Bearing }
import ./hunts { ellipses_to, example_rays, honest_rays, ray }
import ./report { example_fix, fix_line }
import ./stansfield { fix_of, locate }

// Its ellipse reaches 200 metres east and west, and 100 north and south.
const wide = Fix { position: vec2(0.0, 0.0), covariance: Symmetric { xx: 40_000.0, yy: 10_000.0 } }

// The ellipse from the teams' ranges to the point, just as they are.
fn textbook_ellipse(rays: [Ray], point: Point) -> Ellipse {
  var information = Symmetric {}
  for each_ray in rays {
    sight = point - each_ray.origin
    information.add_row(sight.perpendicular() / (each_ray.sigma * sight.length_squared()))
  }

  Fix { position: point, covariance: information.inverse() else panic("they cross") }.ellipse()
}

// Points all round the fix's ellipse, evenly spaced but for its stretch.
fn edge_of(fix: Fix, count: Size) -> List<Point> {
  ellipse = fix.ellipse()
  axis = vec2(ellipse.heading.to_radians().sin(), ellipse.heading.to_radians().cos())
  List.filled_by(count, index => {
    angle = (360.0 * F64(index) / F64(count)).to_radians()
    fix.position
      + axis * (ellipse.semi_major * angle.cos())
      + axis.perpendicular() * (ellipse.semi_minor * angle.sin())
  })
}

// The metres from the line to the nearest of the places. The line starts at its landmark.
fn least_gap(line: Ray, places: [Point]) -> F64 {
  var gap = F64.infinity()
  for place in places {
    nearest = line.origin + line.direction * max(line.direction.dot(place - line.origin), 0.0)
    gap = min(gap, (place - nearest).length())
  }

  gap
}

// The ellipse.

test "the ellipse lies along the sharper bearing" {
  sharp = each(45.0, -45.0)
  fix = fix_of([ray(-sharp * 20.0, -900.0, sharp, 1.0), ray(sharp * 20.0, -900.0, -sharp, 5.0)])
  expect fix.ellipse().heading.is_near(sharp, 0.001)
}

test "two bearings from one landmark tell nothing about the range from it" {
  fix = fix_of([
    ray(0.0, -30.0, 355.0, 5.0),
    ray(0.0, -30.0, 5.0, 5.0),
    ray(-2000.0, 0.0, 90.0, 5.0),
  ])
  expect fix.ellipse().semi_major.is_near(174.533, 0.001)  // 2,000 metres times 5°
}

test "a rough bearing that points away from the fix doesn't narrow its ellipse" {
  rays = [ray(0.0, -3000.0, 0.0, 2.0), ray(-3000.0, 0.0, 90.0, 3.0), ray(0.0, 900.0, 0.0, 40.0)]
  expect fix_of(rays).ellipse().semi_minor.is_near(104.720, 0.001)  // 3,000 metres times 2°
}

test "over three long half-axes ahead of every team, the ellipse is the textbook's" {
  var rng = random.new(2), compared = 0
  for _ in 0..2000 {
    rays = example_rays(edit rng)
    fix = locate(rays) else continue
    if rays.any(
      each_ray => each_ray.points_away_from(fix.position) or each_ray.range(fix.position) < 1.0
    ) {
      continue
    }

    expected = textbook_ellipse(rays, fix.position)
    if rays.any(each_ray => each_ray.range(fix.position) <= 3.0 * expected.semi_major) { continue }

    expect fix.ellipse().semi_major.is_near(expected.semi_major, 1e-6)
    expect fix.ellipse().semi_minor.is_near(expected.semi_minor, 1e-6)
    expect fix.ellipse().heading.is_near(expected.heading, 1e-6)
    compared += 1
  }

  expect compared >= 1500
}

test "the ellipse holds the fox as often as it should" {
  var rng = random.new(1), within_one = 0, within_three = 0
  for _ in 0..4000 {
    size = ellipses_to(fix_of(honest_rays(edit rng, 6)), Point.zero())
    if size <= 1.0 { within_one += 1 }
    if size <= 3.0 { within_three += 1 }
  }

  // In theory these are 39.3% and 98.9%. The margins are three times the sampling error.
  expect 1480 <= within_one <= 1670
  expect 3935 <= within_three <= 3976
}

// The ellipse near a landmark.

test "a team at the fix counts as two long half-axes away" {
  ellipse = fix_of([
    ray(0.0, 0.0, 0.0, 10.0),
    ray(-2000.0, -1.0, 90.0, 5.0),
    ray(2000.0, -1.0, 270.0, 5.0),
  ]).ellipse()
  expect ellipse.semi_major.is_near(123.413, 0.001)  // 2,000 metres times 5°, over the root of 2
  expect ellipse.semi_minor.is_near(43.079, 0.001)   // twice that, times 10°
}

test "a fix at a landmark has an ellipse of some width" {
  expect example_fix(["mast 207 2", "tower 351 5", "church 117 3"]).ellipse().semi_minor >= 10.0
}

test "a metre from a landmark, the ellipse allows for a fox further up the bearing" {
  lines: List<Text> = ["north 358 10", "church 25 2", "mill 276 3"]
  expect fix_line(lines) == "Fix: 430100 E, 5622301 N, from 3 of 3 bearings"
  expect ellipses_to(example_fix(lines), vec2(430_110.0, 5_622_400.0)) <= 3.0
}

test "at a landmark, the ellipse allows for a fox further up the bearing" {
  lines: List<Text> = ["mast 253 2", "church 27 5", "mill 262 15", "south 331 3", "north 283 5"]
  expect fix_line(lines) == "Fix: 430100 E, 5622300 N, from 5 of 5 bearings"
  expect ellipses_to(example_fix(lines), vec2(429_900.0, 5_622_330.0)) <= 3.0
}

// Misses.

test "a miss is measured from the ellipse's edge, in the bearing's standard deviations" {
  // From 1,000 metres, a standard deviation of 2° is 34.907 metres.
  expect wide.miss(ray(600.0, -800.0, 0.0, 2.0)).is_near(400.0 / 34.907, 0.001)
  expect wide.miss(ray(-800.0, 600.0, 90.0, 2.0)).is_near(500.0 / 34.907, 0.001)
  expect wide.miss(ray(199.0, -800.0, 0.0, 2.0)) == 0.0
}

test "a bearing that points away misses, unless it starts inside the ellipse" {
  expect wide.miss(ray(0.0, -1000.0, 180.0, 2.0)).is_near(900.0 / 34.907, 0.001)
  expect wide.miss(ray(0.0, each(-50.0, 0.0), 180.0, 2.0)) == 0.0
}

test "a miss is the gap to the nearest point on a tilted ellipse" (bearing: Bearing) {
  fix = fix_of([ray(-900.0, -900.0, 45.0, 1.0), ray(0.0, -2000.0, 0.0, 3.0)])
  line = Ray(vec2(700.0, 400.0), bearing, 20)
  gap = least_gap(line, edge_of(fix, 3600))
  expect fix.miss(line).is_near(gap / (line.origin.length() * line.sigma), 0.01)
}

test "a miss is the gap to the ellipse at any bearing, from inside it, beside it or far off" {
  // Two bearings that cross at this angle give an ellipse that's from round to needle-thin.
  crossing = each(90.0, 30.0, 4.0, 0.2)
  fix = fix_of([25.0, 25.0 + crossing].map(degrees => {
    ray(-2000.0 * degrees.to_radians().sin(), -2000.0 * degrees.to_radians().cos(), degrees, 0.5)
  }))

  edge = edge_of(fix, 3600)
  semi_major = fix.ellipse().semi_major
  var rng = random.new(1)
  for degrees in 0..360 {
    side = (360.0 * rng.float()).to_radians()
    range = semi_major * [0.02, 0.3, 0.9, 1.1, 3.0, 100.0][degrees % 6]
    line = Ray(fix.position + vec2(side.sin(), side.cos()) * range, degrees * 10, 20)
    metres = fix.miss(line) * range * line.sigma

    // No point on the edge is further than a twentieth of a degree from one that was tried.
    expect metres.is_near(least_gap(line, edge), semi_major * 0.05.to_radians())
  }
}

test "a bearing misses if only the line behind its team crosses the ellipse" {
  // This ellipse runs north-east, about 1,000 metres each way and 10 across.
  thin = Fix {
    position: vec2(0.0, 0.0),
    covariance: Symmetric { xx: 500_050.0, xy: 499_950.0, yy: 500_050.0 },
  }

  // The landmark is 70.7 metres from the long axis, where the ellipse is 7.7 metres wide each way.
  // The fix is ahead of the first bearing, and behind the second.
  line = ray(-400.0, -500.0, each(90.0, 180.0), 1.0)
  expect thin.miss(line).is_near(63.0 / 11.176, 0.01)
}
