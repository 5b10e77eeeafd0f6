// Decides which bearings to set aside.
//
// The rule is circular: the ellipse decides which bearings are used, and they decide the ellipse.
// So this looks for a group that's *settled*, meaning that its own ellipse keeps all of it and none
// of the rest. Dropping the worst bearing each time isn't enough, since one wild bearing can drag
// the fix so far that a good one looks worst.
import random
import ./stansfield { Fix, Ray }

pub const max_miss = 3.0

// Every pair of bearings is tried as a start while there are at most this many pairs.
const max_pairs = 500

// Groups whose costs differ by no more than this are about as likely: the odds are under 3 to 1.
const close_call = 2.0

// For each bearing, whether it's used.
pub type Group = List<Bool>

// `is_contested` means that another settled group is about as likely.
pub data Solution { fix: Fix, used: Group, is_contested: Bool = false }

pub type Outcome = solved(Solution) | too_few | no_crossing

pub spec fn passes(fix: Fix, ray: Ray) -> Bool { not (fix.miss(ray) > 3.0) }

// The bearings that are set aside are just those that miss this fix's ellipse by over three sigmas.
// The fix is what the others give by themselves, and there are at least two of them.
pub spec fn follows_the_rules(fix: Fix, used: [Bool], rays: [Ray]) -> Bool {
  used == rays.map(ray => passes(fix, ray))
    and identical(stansfield.locate(rays.filter(ray => passes(fix, ray))), some(fix))
    and rays.count(ray => passes(fix, ray)) >= 2
}

fn members(rays: [Ray], group: [Bool]) -> List<Ray> {
  claim every fix: Fix {
    if group == rays.map(ray => passes(fix, ray)) {
      identical(result, rays.filter(ray => passes(fix, ray)))
    }
  }

  var chosen = List<Ray>()
  for index, ray in rays {
    if group[index] { chosen.push(ray) }
  }

  chosen
}

fn kept_by(fix: Fix, rays: [Ray]) -> Group { rays.map(ray => not (fix.miss(ray) > max_miss)) }

// Fits and judges in turn, until nothing changes. It gives up at a group that's been tried, which
// either goes round in a circle or leads to an answer that's already known.
fn settle(rays: [Ray], take start: Group, edit tried: Set<Group>) -> Solution? {
  claim if result is some(solution) { follows_the_rules(solution.fix, solution.used, rays) }

  var used = start
  while tried.add(used) {
    fix = try stansfield.locate(members(rays, used))
    kept = kept_by(fix, rays)
    if kept == used { return Solution { fix, used } }
    used = kept
  }

  none
}

fn starting_pairs(count: Size) -> List<(Size, Size)> {
  var pairs = List<(Size, Size)>()
  if count * (count - 1) / 2 <= max_pairs {
    for second in 0..count {
      for first in 0..second { pairs.push((first, second)) }
    }
  } else {
    var rng = random.new(0)  // A fixed seed, so that the same log always gives the same fix.
    for _ in 0..max_pairs { pairs.push((rng.below(count), rng.below(count))) }
  }

  pairs
}

// Lower is likelier. A bearing that's set aside costs as much as one that's three sigmas off.
fn Solution.cost(self, rays: [Ray]) -> F64 {
  set_aside = @used.count(is_used => not is_used)
  stansfield.misfit(members(rays, @used), @fix.position) + F64(set_aside) * max_miss * max_miss
}

fn settled_groups(rays: [Ray]) -> List<Solution> {
  claim every solution in result { follows_the_rules(solution.fix, solution.used, rays) }

  var tried = Set<Group>(), found = List<Solution>()
  if settle(rays, List.filled(rays.size, true), edit tried) is some(all) { found.push(all) }

  for (first, second) in starting_pairs(rays.size) {
    pair = List.filled_by(rays.size, index => index == first or index == second)
    if settle(rays, pair, edit tried) is some(solution) { found.push(solution) }
  }

  found
}

// Of the groups that are about as likely as the best, the one with the earliest bearings wins, so
// that a new bearing has to outweigh the old ones to displace them.
pub fn solve(rays: [Ray]) -> Outcome {
  claim (result is :too_few) == (rays.size < 2)
  claim if result is :solved(solution) { follows_the_rules(solution.fix, solution.used, rays) }

  if rays.size < 2 { return :too_few }

  found = settled_groups(rays)
  least = found.map(solution => solution.cost(rays)).min() else return :no_crossing
  contenders = found.filter(solution => solution.cost(rays) <= least + close_call)
  earliest = contenders.max_by(solution => solution.used) else panic("the best is a contender")
  :solved(Solution { ..earliest, is_contested: contenders.size > 1 })
}
