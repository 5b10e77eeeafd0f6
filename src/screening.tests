import vectors { vec2 }
import ./angles
import ./hunts {
  degrees_to, ellipses_to, example_rays, honest_rays, is_facing_away, one_sided_rays, ray,
  repeated_rays,
}

// There are few places, so that landmarks often coincide or line up.
type Step = Int where -2 <= it <= 2

// These three cross at (0, 0).
fn from_south() -> Ray { ray(0.0, -1000.0, 0.0, 2.0) }
fn from_west() -> Ray { ray(-1000.0, 0.0, 90.0, 2.0) }
fn from_north_east() -> Ray { ray(1000.0, 1000.0, 225.0, 2.0) }

fn solution_of(rays: [Ray]) -> Solution {
  :solved(solution) = solve(rays) else panic("these rays have a fix")
  solution
}

// What the search that's kept for longer logs makes of the rays.
fn searched(rays: [Ray]) -> Solution {
  choose(rays, search(rays)) else panic("the search finds a fix")
}

// Turns the first `count` bearings 30° to 330° away from the fox, and mixes them with the rest.
fn with_wild(edit rng: random.Rng, take rays: List<Ray>, count: Size) -> List<Ray> {
  rng.shuffle(edit rays)
  for edit wild in rays[..count] {
    degrees = degrees_to(wild.origin, vec2(0.0, 0.0)) + 30.0 + 300.0 * rng.float()
    wild = ray(wild.origin.x, wild.origin.y, degrees, wild.sigma.to_degrees())
  }

  rng.shuffle(edit rays)
  rays
}

// The bearing agrees with the fix. This is the model's own version of `agrees`.
fn model_agrees(line: Ray, fix: Fix) -> Bool {
  fix.miss(line) <= 3.0 and not is_facing_away(line, fix)
}

// The fix from the group, if there is one, and all of the group agree with it.
fn sound_fix(group: [Ray]) -> Fix? {
  fix = try stansfield.locate(group)
  if group.all(line => model_agrees(line, fix)) { fix } else { none }
}

// The least cost of any group that the rules in NOTES.md allow, from trying every group.
fn least_cost(rays: [Ray]) -> F64? {
  var costs = List<F64>()
  indexes = List.filled_by(rays.size, index => index)
  for bits in 0..1 << rays.size {
    group = indexes.filter(index => (bits >> index) % 2 == 1)
    used = group.map(index => rays[index])
    fix = sound_fix(used) else continue
    is_allowed = indexes.all(other => {
      if group.has(other) or not model_agrees(rays[other], fix) { return true }
      group.size >= 3 and sound_fix((group + [other]).sorted().map(index => rays[index])) is none
    })

    if is_allowed {
      misfit = used.sum(each_ray => min(each_ray.misfit(fix.position), 9.0))
      costs.push(misfit + 9.0 * F64(rays.size - used.size))
    }
  }

  costs.min()
}

// Hand-worked logs.

test "there's no fix from fewer than two bearings, or from two that don't cross" {
  expect solve([]) is :too_few
  expect solve([from_south()]) is :too_few
  expect solve([from_south(), ray(500.0, 0.0, 10.0, 2.0)]) is :no_crossing
}

test "a bearing is kept just inside three standard deviations, and set aside just past them" {
  // The others pin the fix to within 2 metres, and the sine of 6.1° is 3.04 times 2°.
  sharp = [ray(0.0, -1000.0, 0.0, 0.1), ray(-1000.0, 0.0, 90.0, 0.1)]
  expect solution_of([sharp[0], sharp[1], ray(0.0, 1000.0, 186.1, 2.0)]).used == [true, true, true]
  expect solution_of([sharp[0], sharp[1], ray(0.0, 1000.0, 186.2, 2.0)]).used == [true, true, false]
}

test "a wild bearing is set aside wherever it comes, even if it claims to be the sharpest" {
  var rays: List<Ray> = [from_south(), from_west(), from_north_east()]
  place = each(0..4)
  rays.insert(place, ray(800.0, -600.0, 350.0, each(0.1, 2.0)))
  solution = solution_of(rays)
  expect solution.used == List.filled_by(4, index => index != place)
  expect solution.fix.position.length() < 1e-6
  expect not solution.is_contested
}

test "a bearing read off the back of the antenna is set aside" {
  solution = solution_of([from_south(), ray(1000.0, 1000.0, 45.0, 2.0), from_west()])
  expect solution.used == [true, false, true]
}

test "in a tie the earlier bearings stand, until they're outvoted" {
  wild = ray(-1000.0, 0.0, 120.0, 2.0)
  tie = solution_of([from_south(), wild, from_west()])
  expect tie.used == [true, true, false] and tie.is_contested

  outvoted = solution_of([from_south(), wild, from_west(), from_north_east()])
  expect outvoted.used == [true, false, true, true] and not outvoted.is_contested
}

test "bearings from one landmark don't agree just because they meet there" {
  scattered = [ray(0.0, -1000.0, 120.0, 2.0), ray(0.0, -1000.0, 240.0, 2.0)]
  solution = solution_of([scattered[0], scattered[1], from_south(), from_west()])
  expect solution.used == [false, false, true, true]
}

test "a fix at a landmark is found though no pair of bearings leads there" {
  rays = [
    ray(695.0, -1300.0, 276.9, 5.0),
    ray(-1004.0, -740.0, 55.2, 4.0),
    ray(-2456.0, 2396.0, 282.4, 2.0),
    ray(2770.0, 1375.0, 238.5, 3.0),
  ]
  solution = each(solution_of(rays), searched(rays))
  expect solution.used == [true, true, false, true]
  expect (solution.fix.position - vec2(-1004.0, -740.0)).length() < 0.01
}

// Drawn logs, compared with the model that tries every group.

test "in small hunts the search does as well as trying every group" {
  var rng = random.new(1)
  for _ in 0..1000 {
    count = rng.between(2, 7)
    wild_count = rng.below(count / 2 + 1)
    rays = with_wild(edit rng, honest_rays(edit rng, count), wild_count)
    if least_cost(rays) is some(least) {
      for solution in [solution_of(rays), searched(rays)] {
        expect solution.cost(rays) <= least + 2.0
        expect not solution.has_waverers
      }
    } else {
      expect solve(rays) is :no_crossing
    }
  }
}

test "with the teams to one side of the fox, the search seldom passes over a much likelier group" {
  set_time_limit(120s)
  var rng = random.new(8), missed = 0
  for _ in 0..4000 {
    rays = with_wild(edit rng, one_sided_rays(edit rng, 7), 2)
    least = least_cost(rays) else continue
    if not search(rays).any(solution => solution.cost(rays) <= least + 2.0) { missed += 1 }
  }

  expect missed <= 4  // It's a search, so it can't be sure of the best group.
}

test "with wild bearings among the teams, a log is refused only if the rules allow no group" {
  var rng = random.new(6), refused = 0
  for _ in 0..3000 {
    rays = with_wild(edit rng, example_rays(edit rng), 3)
    if solve(rays) is :solved(_) { continue }
    refused += 1
    expect least_cost(rays) is none
  }

  expect refused >= 300
}

// Drawn logs, and what must not happen in them.

test "with some bearings reversed, no fix uses one that's over 90° off, in a short log or a long" {
  count = each(3, 5, 12)
  var rng = random.new(9), fixes = 0, pointing_away = 0
  for _ in 0..1000 {
    rays = one_sided_rays(edit rng, count).map(honest => {
      if rng.below(4) == 0 { Ray { ..honest, direction: -honest.direction } } else { honest }
    })

    :solved(solution) = solve(rays) else continue
    fixes += 1
    pointing_away += members(rays, solution.used).count(used => is_facing_away(used, solution.fix))
  }

  expect fixes >= 500
  expect pointing_away == 0
}

test "one more bearing, however wild, doesn't cost those that agree their fix" {
  count = each(3, 5, 8, 20)
  var rng = random.new(10), tried = 0, overruled = 0
  for _ in 0..1000 {
    agreeing = one_sided_rays(edit rng, count)
    before = sound_fix(agreeing) else continue
    rays = agreeing + with_wild(edit rng, [agreeing[0]], 1)

    // If it fits in with them, it's one more that agrees.
    if sound_fix(rays) is not none { continue }
    tried += 1
    without_it = cost(rays, List.filled_by(rays.size, index => index < count), before)
    if not (solve(rays) is :solved(after) and after.cost(rays) <= without_it + 2.0) {
      overruled += 1
    }
  }

  expect tried >= 500
  expect overruled == 0
}

test "honest bearings are seldom set aside" {
  var rng = random.new(2), set_aside = 0
  for _ in 0..1000 {
    set_aside += solution_of(honest_rays(edit rng, 6)).used.count(is_used => not is_used)
  }

  expect set_aside <= 16  // By chance, 16 in 6,000 are over three sigmas from the fox itself.
}

test "with the fix behind a team or near its landmark, the ellipse holds the fox as it should" {
  var rng = random.new(5), sizes = List<F64>()
  for _ in 0..10_000 {
    rays = example_rays(edit rng)
    :solved(solution) = solve(rays) else continue
    fix = solution.fix
    is_near = members(rays, solution.used).any(each_ray => {
      each_ray.points_away_from(fix.position)
        or (fix.position - each_ray.origin).length() < fix.ellipse().semi_major
    })

    if is_near { sizes.push(ellipses_to(fix, vec2(0.0, 0.0))) }
  }

  expect sizes.size >= 300
  expect 100 * sizes.count(size => size <= 3.0) / sizes.size >= 90
  expect (100 * sizes.count(size => size <= 1.0)).ceil_div(sizes.size) <= 60
}

test "wild bearings seldom send the teams astray, in a short log or a long one" {
  (count, hunts_run) = each((7, 1000), (60, 100))
  var rng = random.new(3), astray = 0
  for _ in 0..hunts_run {
    fix = solution_of(with_wild(edit rng, honest_rays(edit rng, count), count / 3)).fix
    if fix.position.length() > 4.0 * fix.ellipse().semi_major { astray += 1 }
  }

  expect astray * 50 <= hunts_run
}

test "a long log that opens with wild bearings gives the fix from its later ones" {
  var rng = random.new(7)
  for _ in 0..20 {
    rays = with_wild(edit rng, honest_rays(edit rng, 40), 40) + honest_rays(edit rng, 30)
    solution = solution_of(rays)
    expect ellipses_to(solution.fix, vec2(0.0, 0.0)) <= 4.0
    expect solution.used[40..].count(is_used => is_used) >= 28
  }
}

test "teams that keep calling in, some from near the fox, get a fix from most of their bearings" {
  var rng = random.new(4)
  for _ in 0..500 {
    solution = solution_of(with_wild(edit rng, repeated_rays(edit rng, 6, 40, 5.0), 6))
    expect solution.used.count(is_used => is_used) >= 25
  }
}

test "any bearings give a real ellipse or a refusal" (
  calls: List<(Step, Step, angles.Bearing, angles.Accuracy)>,
) {
  scale = each(0.5, 1000.0, 5e7)
  rays = calls.map(((east, north, bearing, accuracy)) => {
    Ray(vec2(F64(east), F64(north)) * scale, bearing, accuracy)
  })

  :solved(solution) = solve(rays) else return
  ellipse = solution.fix.ellipse()
  expect solution.fix.position.is_finite() and ellipse.heading.abs() <= 90.0
  expect 0.0 < ellipse.semi_minor <= ellipse.semi_major < F64.infinity()
  expect rays.all(each_ray => solution.fix.miss(each_ray).is_finite())
}
