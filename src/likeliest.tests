import random
import vectors { vec2 }
import ./fixtures { example_landmarks, example_log, log_of, placed }
import ./hunts {
  degrees_to, example_rays, honest_rays, in_line_rays, one_sided_rays, ray, repeated_rays,
}
import ./report { fix_line, poor, status }
import ./stansfield { fix_of, locate }

// Stansfield's sum, from the angles alone. A bearing is as far from a place behind its team as its
// landmark is, which is the whole of the range.
fn textbook_misfit(rays: [Ray], point: Point) -> F64 {
  rays.sum(each_ray => {
    error = degrees_to(each_ray.origin, point) - degrees_to(Point.zero(), each_ray.direction)
    share_of_range = if error.to_radians().cos() < 0.0 { 1.0 } else { error.to_radians().sin() }
    (share_of_range / each_ray.sigma).powi(2)
  })
}

// The fox, places all round the fix, and places along each bearing from its landmark to far away.
fn rival_places(rays: [Ray], fix: Point) -> List<Point> {
  var places: List<Point> = [Point.zero()]
  for range in [0.01, 30.0, 100.0, 300.0, 1000.0, 2000.0, 4000.0, 1e4, 1e6] {
    for each_ray in rays { places.push(each_ray.origin + each_ray.direction * range) }
    for step in 0..6 {
      places.push(fix + vec2(F64(step).sin(), F64(step).cos()) * range)
    }
  }

  places
}

// The least misfit that's met in a blind search. It tries places near the bearings, from 10 metres
// to 100 km out, and then wanders downhill from the best, in ever smaller steps.
fn least_misfit_met(edit rng: random.Rng, rays: [Ray]) -> F64 {
  var origin = Point.zero(), sight = Point.zero(), least = F64.infinity()
  for _ in 0..60 {
    line = rays[rng.below(rays.size)]
    range = 10.0.pow(1.0 + 4.0 * rng.float())
    tried = (line.direction + line.normal() * (line.sigma * (rng.float() - 0.5))) * range
    there = textbook_misfit(rays, line.origin + tried)
    if there < least { (origin, sight, least) = (line.origin, tried, there) }
  }

  for step in 0..40 {
    along = sight * (rng.float() - 0.5)
    across = sight.perpendicular() * (0.05 * (rng.float() - 0.5))
    tried = sight + (along + across) * 0.95.powi(step)
    there = textbook_misfit(rays, origin + tried)
    if there < least { (sight, least) = (tried, there) }
  }

  least
}

// The likeliest of many places along each bearing, at these ranges, and just to its sides.
fn likeliest_along(rays: [Ray], ranges: [F64]) -> Point {
  var places = List<Point>()
  for each_ray in rays {
    for range in ranges {
      for step in -20..=20 {
        sight = each_ray.direction + each_ray.normal() * (each_ray.sigma * F64(step) / 10.0)
        places.push(each_ray.origin + sight * range)
      }
    }
  }

  places.min_by(place => textbook_misfit(rays, place)) else panic("there's a bearing")
}

// Wherever the fox is.

test "no point on a grid, near or far, is likelier than the fix" (seed: u32) {
  var rng = random.new(seed)
  rays = honest_rays(edit rng, 4 + rng.below(5))
  fix = fix_of(rays)
  least = textbook_misfit(rays, fix.position)
  for spacing in [0.1, 5.0, 300.0] {
    for east in -8..=8 {
      for north in -8..=8 {
        point = fix.position + vec2(F64(east), F64(north)) * spacing
        expect textbook_misfit(rays, point) >= least - 1e-9
      }
    }
  }
}

test "wherever the fox is among the teams, no place is likelier than the fix" {
  var rng = random.new(1), worse = 0, refused = 0
  for _ in 0..5000 {
    rays = example_rays(edit rng)
    fix = locate(rays) else {
      refused += 1
      continue
    }

    least = textbook_misfit(rays, fix.position)
    places = rival_places(rays, fix.position)
    if places.any(place => textbook_misfit(rays, place) < least - 1e-3) { worse += 1 }
  }

  expect worse == 0
  expect refused <= 5  // Rough bearings on a fox beyond the teams can fail to cross.
}

test "with rough bearings from a few landmarks, the fox's place is no likelier than the fix" {
  var rng = random.new(1), worse = 0, refused = 0
  for _ in 0..2000 {
    rays = repeated_rays(edit rng, 3, 9, 15.0)
    fix = locate(rays) else {
      refused += 1
      continue
    }

    if textbook_misfit(rays, fix.position) > textbook_misfit(rays, Point.zero()) { worse += 1 }
  }

  expect worse == 0
  expect refused <= 20  // Teams in a row can give bearings that don't cross.
}

// At or near a landmark.

test "two bearings from a nearby landmark don't pull the fix onto it" {
  near = [ray(0.0, -300.0, 355.0, 5.0), ray(0.0, -300.0, 5.0, 5.0)]
  expect fix_of([near[0], near[1], ray(-2000.0, 0.0, 90.0, 5.0)]).position.length() < 0.01
}

test "the fox can be at a landmark that has given a bearing" {
  rays = [ray(0.0, -900.0, 0.0, 2.0), ray(-900.0, 0.0, 90.0, 2.0), ray(0.0, 0.0, 123.0, 2.0)]
  expect fix_of(rays).position.length() < 0.01
}

test "the fix is the landmark if the others cross behind its team, however many it has given" {
  var rays: List<Ray> = [ray(-2000.0, -50.0, 90.0, 5.0), ray(0.0, -3000.0, 0.0, 5.0)]
  accuracy = each(0.1, 2.0)
  for number in 0..each(1, 2, 40) { rays.push(ray(0.0, 0.0, F64(number % 5), accuracy)) }
  expect fix_of(rays).position.length() < 0.01
}

test "the fix is at a team's landmark when the others cross behind it, in any order" {
  var lines: List<Text> = ["mill 198 15", "north 154 15"]
  if each(false, true) { lines.reverse() }
  lines.insert(each(0..3), "south 352 2")
  expect fix_line(lines) == "Fix: 432900 E, 5617100 N, from 3 of 3 bearings"
}

test "sharp bearings that cross behind a team put the fix at its landmark" {
  at_tower = "Fix: 431200 E, 5618400 N, from 3 of 3 bearings"
  expect fix_line(["tower 298 2", "south 309 3", "church 112 5"]) == at_tower
  expect fix_line(["mast 207 2", "tower 351 5", "church 117 3"]) == at_tower
}

test "a sharp bearing from just past the others' crossing moves the fix to its landmark" {
  known = placed(["A,200,-1000", "B,500,-1000", "C,-100,-400", "D,-300,600"])
  book = log_of(known, ["a 340 3", "b 315 5", "c 305 1", "d 170 5"])
  expect status(book).lines()[0] == "Fix: -100 E, -400 N, from 4 of 4 bearings"
}

test "the search starts from a landmark that's a poor fit itself" {
  expect fix_line(["north 152 5", "tower 128 10", "south 105 15", "tower 111 3"])
    == "Fix: 433986 E, 5617104 N, from 4 of 4 bearings"
}

// With the teams in line.

test "with teams in line or side by side, the fix is the likeliest place, though it's far off" {
  abc = placed(["A,-1418,1681", "B,1342,-1360", "C,1307,-1337"])
  (known, typed, place) = each(
    (
      example_landmarks,
      "south 303 2,tower 297 2,church 296 5,south 305 3,tower 300 2,church 294 5",
      vec2(425651.0, 5621408.0),
    ),
    (
      example_landmarks,
      "south 297 2,tower 297 5,church 301 3,south 300 2,tower 293 3",
      vec2(423194.0, 5622455.0),
    ),
    (abc, "a 170.3 20,b 209.6 10,c 194.4 2,c 211.3 15", vec2(92.0, -5805.0)),
  )
  book = log_of(known, typed.split(',').map(line => Text(line)))

  :solved(solution) = book.solve() else panic("these bearings have a fix")
  expect (solution.fix.position - place).length() < 2.0
  expect solution.used.all(is_used => is_used)
  expect status(book).ends_with("\nSet aside: none\n{poor}")
}

test "with the teams in line with the fox, a blind search finds no likelier place" {
  set_time_limit(120s)
  var rng = random.new(1), beaten = 0
  for _ in 0..30_000 {
    rays = in_line_rays(edit rng)

    // To give no place is to say that the horizon is likelier than any.
    place = likeliest_point(rays) else common_direction(rays) * 1e15
    if least_misfit_met(edit rng, rays) < textbook_misfit(rays, place) - 1e-3 { beaten += 1 }
  }

  expect beaten == 0
}

// Toward the horizon.

test "rough bearings that agree on a distant place give a fix, though no pair crosses there" {
  expect fix_line(["tower 235 15", "mill 221 2", "mast 192 15"])
    == "Fix: 427728 E, 5613665 N, from 3 of 3 bearings"
}

test "bearings that fan out give no fix, though two of them point toward the third's landmark" {
  rays = [ray(-500.0, 0.0, 355.0, 15.0), ray(500.0, 0.0, 5.0, 15.0), ray(0.0, 3000.0, 0.0, 15.0)]
  expect locate(rays) is none
}

test "bearings that fan out every way don't put the fix off the Earth" {
  book = example_log(["mill 66 10", "mast 324 15", "south 40 3", "church 7 15", "church 251 2"])
  expect stansfield.locate(book.entries.map(logged => book.ray(logged))) is none

  // #2 and #4 cross, and each of the others misses or points away.
  expect status(book).lines()[0] == "Fix: 429836 E, 5628855 N, from 2 of 5 bearings"
}

test "there's a fix if the likeliest place is well ahead of the teams, and short of the horizon" {
  var rng = random.new(3), refused = 0, wrongly = 0
  for _ in 0..30_000 {
    rays = one_sided_rays(edit rng, 3)
    if locate(rays) is not none { continue }
    refused += 1
    ahead = likeliest_along(rays, [2000.0, 5000.0, 10_000.0, 20_000.0, 50_000.0])
    elsewhere = likeliest_along(rays, [0.01, 100.0, 500.0, 1e9])
    if textbook_misfit(rays, ahead) < textbook_misfit(rays, elsewhere) - 0.01 { wrongly += 1 }
  }

  expect refused >= 300
  expect wrongly == 0
}

test "however wild the bearings, places don't get likelier far beyond the fix" {
  set_time_limit(120s)
  var rng = random.new(4), fixes = 0, beaten = 0
  for _ in 0..50_000 {
    rays = one_sided_rays(edit rng, 6).map(each_ray => {
      ray(each_ray.origin.x, each_ray.origin.y, 360.0 * rng.float(), each_ray.sigma.to_degrees())
    })

    fix = locate(rays) else continue
    fixes += 1
    beyond = fix.position.normalize_or_zero() * 1e15
    if textbook_misfit(rays, beyond) < textbook_misfit(rays, fix.position) { beaten += 1 }
  }

  expect fixes >= 10_000
  expect beaten == 0
}
