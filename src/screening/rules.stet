// The rules for setting bearings aside, as the claims state them. None of this runs. It has its own
// limits, so that a slip in the code's can't change it too.
part of screening

pub spec fn passes(fix: Fix, ray: Ray) -> Bool { not (fix.miss(ray) > 3.0) }

// The fix is more than 90° off the bearing, by more than rounding, and isn't at its landmark.
pub spec fn points_away(fix: Fix, ray: Ray) -> Bool {
  sight = fix.position - ray.origin
  ray.direction.dot(sight) < -1e-6 * sight.length() and sight.length() >= 0.01
}

pub spec fn agrees(fix: Fix, ray: Ray) -> Bool { passes(fix, ray) and not points_away(fix, ray) }

pub spec fn used_rays(rays: [Ray], used: [Bool]) -> [Ray] {
  claim result.size <= rays.size

  range_list(0, min(rays.size, used.size)).filter(index => used[index]).map(index => rays[index])
}

// The group gives a fix, and none of the group misses it or points away.
pub spec fn is_sound(rays: [Ray], used: [Bool]) -> Bool {
  stansfield.locate(used_rays(rays, used)) is some(fix)
    and every index in 0..min(rays.size, used.size) {
      if used[index] { agrees(fix, rays[index]) }
    }
}

// If the bearing were used along with the others, they'd no longer be sound.
pub spec fn spoils_once_in(rays: [Ray], used: [Bool], index: Int) -> Bool {
  0 <= index < min(rays.size, used.size) and not is_sound(rays, used.with_item_at(index, true))
}

pub spec fn follows_the_rules(solution: Solution, rays: [Ray]) -> Bool {
  solution.used.size == rays.size
    // A bearing that misses this fix's ellipse by over three sigmas, or points away, is set aside.
    and (every index in 0..rays.size {
      if solution.used[index] { agrees(solution.fix, rays[index]) }
    })
    // No other is, unless that very bearing wavers, and three or more others agree.
    and (every index in 0..rays.size {
      if not solution.used[index] and agrees(solution.fix, rays[index]) {
        spoils_once_in(rays, solution.used, index) and solution.used.count(is_used => is_used) >= 3
      }
    })
    // The fix is what the rest give by themselves, and there are at least two of them.
    and identical(stansfield.locate(used_rays(rays, solution.used)), some(solution.fix))
    and used_rays(rays, solution.used).size >= 2
}

// The group gives a fix, and all of the group agree with it, and none of the rest.
pub spec fn is_settled(rays: [Ray], used: [Bool]) -> Bool {
  stansfield.locate(used_rays(rays, used)) is some(fix)
    and used == rays.map(ray => agrees(fix, ray))
}

pub spec fn just_two(count: Int, first: Int, second: Int) -> [Bool] {
  range_list(0, count).map(index => index == first or index == second)
}

// All of the bearings agree, or in a log of up to 32, two agree and the rest disagree with them.
pub spec fn has_plain_fix(rays: [Ray]) -> Bool {
  is_settled(rays, rays.map(_ => true))
    or rays.size <= 32 and any second in 0..rays.size {
      any first in 0..second { is_settled(rays, just_two(rays.size, first, second)) }
    }
}

// The rival isn't much likelier than the solution, and if it's about as likely, that's pointed out.
pub spec fn holds_up_against(solution: Solution, rival: Solution, rays: [Ray]) -> Bool {
  not (solution.cost(rays) - 2.0 > rival.cost(rays))
    and (solution.is_contested or not (rival.cost(rays) - 2.0 <= solution.cost(rays)))
}

proof fn settled_follows_the_rules(rays: [Ray], used: Group) {
  require is_settled(rays, used)
  claim stansfield.locate(used_rays(rays, used)) is some(fix)
    and follows_the_rules(Solution { fix, used }, rays)
}

proof fn plain_fix_follows_the_rules(rays: [Ray]) {
  claim if has_plain_fix(rays) {
    any solution: Solution { follows_the_rules(solution, rays) }
  }

  prove every used: Group {
    if is_settled(rays, used) {
      any solution: Solution { follows_the_rules(solution, rays) }
    }
  } by {
    settled_follows_the_rules(rays, used)
  }
}
