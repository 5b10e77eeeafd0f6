// Decides which bearings to set aside.
//
// The rule is circular: the ellipse decides which bearings are used, and they decide the ellipse.
// So this looks for a group that's *settled*, meaning that its own ellipse keeps all of it and none
// of the rest. Dropping the worst bearing each time isn't enough, since one wild bearing can drag
// the fix so far that a good one looks worst. No ellipse keeps a bearing that points away from it.
//
// Now and then the best group never settles, because a bearing agrees with it while it's out, and
// spoils its fix once it's in. Such a bearing *wavers*, and stays out.
import random
import ./ellipses { Fix }
import ./geometry { Point, Ray }
import ./stansfield

pub const max_miss = 3.0
const max_cost = max_miss * max_miss

// It takes this many bearings to overrule a waverer, since two always agree with each other.
const least_to_overrule = 3

// Every pair of bearings is tried as a start while there are at most this many pairs.
const max_pairs = 500

// So are the bearings that agree on a place, for up to this many crossings and landmarks.
const max_crossings = 120
const max_landmarks = 32

// Then the likeliest few leads are followed, unless they're too far behind for one more bearing to
// make them a close call.
const max_leads = 16
const max_lead_gap = max_cost + close_call

// Every group is tried, with no need for a search, while there are at most this many bearings.
const max_short_log = 8

// Groups whose costs differ by no more than this are about as likely: the odds are under 3 to 1.
const close_call = 2.0

// For each bearing, whether it's used.
pub type Group = List<Bool>

// `is_contested` means that another group is about as likely.
pub data Solution { fix: Fix, used: Group, has_waverers: Bool = false, is_contested: Bool = false }

pub type Outcome = solved(Solution) | too_few | no_crossing

pub spec fn passes(fix: Fix, ray: Ray) -> Bool { not (fix.miss(ray) > 3.0) }

// The fix is more than 90° off the bearing, by more than rounding, and isn't at its landmark.
pub spec fn points_away(fix: Fix, ray: Ray) -> Bool {
  sight = fix.position - ray.origin
  ray.direction.dot(sight) < -1e-6 * sight.length() and sight.length() >= 0.01
}

pub spec fn agrees(fix: Fix, ray: Ray) -> Bool { passes(fix, ray) and not points_away(fix, ray) }

pub spec fn used_rays(rays: [Ray], used: [Bool]) -> [Ray] {
  claim result.size <= rays.size

  range_list(0, min(rays.size, used.size)).filter(index => used[index]).map(index => rays[index])
}

// The group gives a fix, and none of the group misses it or points away.
pub spec fn is_sound(rays: [Ray], used: [Bool]) -> Bool {
  stansfield.locate(used_rays(rays, used)) is some(fix)
    and every index in 0..min(rays.size, used.size) {
      if used[index] { agrees(fix, rays[index]) }
    }
}

// If the bearing were used along with the others, they'd no longer be sound.
pub spec fn spoils_once_in(rays: [Ray], used: [Bool], index: Int) -> Bool {
  0 <= index < min(rays.size, used.size) and not is_sound(rays, used.with_item_at(index, true))
}

pub spec fn follows_the_rules(solution: Solution, rays: [Ray]) -> Bool {
  solution.used.size == rays.size
    // A bearing that misses this fix's ellipse by over three sigmas, or points away, is set aside.
    and (every index in 0..rays.size {
      if solution.used[index] { agrees(solution.fix, rays[index]) }
    })
    // No other is, unless that very bearing wavers, and three or more others agree.
    and (every index in 0..rays.size {
      if not solution.used[index] and agrees(solution.fix, rays[index]) {
        spoils_once_in(rays, solution.used, index) and solution.used.count(is_used => is_used) >= 3
      }
    })
    // The fix is what the rest give by themselves, and there are at least two of them.
    and identical(stansfield.locate(used_rays(rays, solution.used)), some(solution.fix))
    and used_rays(rays, solution.used).size >= 2
}

// The group gives a fix, whose ellipse keeps all of the group and none of the rest.
pub spec fn is_settled(rays: [Ray], used: [Bool]) -> Bool {
  stansfield.locate(used_rays(rays, used)) is some(fix)
    and used == rays.map(ray => agrees(fix, ray))
}

pub spec fn just_two(count: Int, first: Int, second: Int) -> [Bool] {
  range_list(0, count).map(index => index == first or index == second)
}

// All of the bearings agree, or in a log of up to 32, two agree and the rest disagree with them.
pub spec fn has_plain_fix(rays: [Ray]) -> Bool {
  is_settled(rays, rays.map(_ => true))
    or rays.size <= 32 and any second in 0..rays.size {
      any first in 0..second { is_settled(rays, just_two(rays.size, first, second)) }
    }
}

proof fn settled_follows_the_rules(rays: [Ray], used: Group) {
  require is_settled(rays, used)
  claim stansfield.locate(used_rays(rays, used)) is some(fix)
    and follows_the_rules(Solution { fix, used }, rays)
}

proof fn plain_fix_follows_the_rules(rays: [Ray]) {
  claim if has_plain_fix(rays) {
    any solution: Solution { follows_the_rules(solution, rays) }
  }

  prove every used: Group {
    if is_settled(rays, used) {
      any solution: Solution { follows_the_rules(solution, rays) }
    }
  } by {
    settled_follows_the_rules(rays, used)
  }
}

fn members(rays: [Ray], group: [Bool]) -> List<Ray> {
  require group.size == rays.size
  claim identical(result, used_rays(rays, group))

  var chosen = List<Ray>()
  for index, ray in rays {
    if group[index] { chosen.push(ray) }
  }

  chosen
}

fn kept_by(fix: Fix, rays: [Ray]) -> Group {
  claim result == rays.map(ray => agrees(fix, ray))

  rays.map(ray => not fix.misses_by_over(ray, max_miss) and not ray.points_away_from(fix.position))
}

fn in_both(used: Group, kept: Group) -> Group {
  List.filled_by(used.size, index => used[index] and kept[index])
}

fn keeps_all(kept: Group, used: Group) -> Bool {
  require kept.size == used.size
  claim result == every index in 0..used.size {
    if used[index] { kept[index] }
  }

  for index, is_used in used {
    if is_used and not kept[index] { return false }
  }

  true
}

fn can_overrule(used: Group) -> Bool { used.count(is_used => is_used) >= least_to_overrule }

fn would_spoil(rays: [Ray], used: Group, index: Size) -> Bool {
  require index < used.size, used.size == rays.size
  claim result == spoils_once_in(rays, used, index)

  var group = copy used
  group[index] = true
  fix = stansfield.locate(members(rays, group)) else return true
  not keeps_all(kept_by(fix, rays), group)
}

// The first bearing that's out of the group for no reason: it agrees, and it doesn't waver.
fn first_wronged(rays: [Ray], used: Group, kept: Group) -> Size? {
  require used.size == rays.size, kept.size == rays.size
  claim if result is some(index) {
    index < rays.size and kept[index] and not used[index] and not spoils_once_in(rays, used, index)
  } else {
    every index in 0..rays.size {
      if kept[index] and not used[index] { spoils_once_in(rays, used, index) }
    }
  }

  for index in 0..rays.size {
    if kept[index] and not used[index] and not would_spoil(rays, used, index) { return index }
  }

  none
}

// Fits and judges in turn, but lets bearings back in one at a time, and never one that wavers.
fn shed_waverers(rays: [Ray], take start: Group, edit seen: Set<Group>) -> Solution? {
  claim if result is some(solution) { follows_the_rules(solution, rays) }

  var used = start
  while seen.add(used) {
    fix = try stansfield.locate(members(rays, used))
    kept = kept_by(fix, rays)
    staying = in_both(used, kept)
    if staying != used {
      used = staying
    } else if first_wronged(rays, used, kept) is some(index) {
      used[index] = true
    } else if kept == used or can_overrule(used) {
      return Solution { fix, used, has_waverers: kept != used }
    } else {
      return none
    }
  }

  none
}

spec fn none_settled(rays: [Ray], groups: Set<Group>) -> Bool {
  every group in groups { not is_settled(rays, group) }
}

// The bearings that stayed in a group whose fix let in others too. If those others are waverers,
// these may give a solution without them, at about this cost.
data Lead { group: Group, cost: F64 }

// Fits and judges in turn, until nothing changes. It gives up at a group that has been tried, since
// where that goes is already known.
fn settle(
  rays: [Ray],
  take start: Group,
  edit tried: Set<Group>,
  edit leads: List<Lead>,
) -> Solution? {
  claim if result is some(solution) { follows_the_rules(solution, rays) }

  // It never passes over a settled group.
  claim if result is none and none_settled(rays, old tried) {
    tried.has(old start) and none_settled(rays, tried)
  }

  var used = start
  while tried.add(used) {
    invariant used == old start or tried.has(old start)
    invariant if none_settled(rays, old tried) { none_settled(rays, tried) }

    fix = try stansfield.locate(members(rays, used))
    kept = kept_by(fix, rays)
    if kept == used { return Solution { fix, used } }
    staying = in_both(used, kept)
    if staying != kept {
      leads.push(Lead { cost: cost(rays, staying, fix), group: staying })
    }

    used = kept
  }

  none
}

fn starting_pairs(count: Size) -> List<(Size, Size)> {
  claim if count <= 32 {
    every second in 0..count {
      every first in 0..second { result.has((first, second)) }
    }
  }

  var pairs = List<(Size, Size)>()
  if count * (count - 1) / 2 <= max_pairs {
    for second in 0..count {
      for first in 0..second { pairs.push((first, second)) }
    }
  } else {
    var rng = random.new(0)  // A fixed seed, so that the same log always gives the same fix.
    for _ in 0..max_pairs { pairs.push((rng.below(count), rng.below(count))) }
  }

  pairs
}

// Up to `most` of the items, evenly spaced.
fn sample<T: Copy>(items: [T], most: Size) -> List<T> {
  count = min(items.size, most)
  List.filled_by(count, number => items[number * items.size / count])
}

// Where the pairs cross, and the landmarks, since no pair need cross near a fix that's at one.
fn likely_places(rays: [Ray], pairs: [(Size, Size)]) -> List<Point> {
  crossings = sample(pairs, max_crossings)
    .filter_map(((first, second)) => { stansfield.locate([rays[first], rays[second]])?.position })

  crossings + sample(rays, max_landmarks).map(ray => ray.origin)
}

// Lower is likelier. A bearing that's set aside costs as much as one that's three sigmas off, and
// none costs more, or a wild one from inside the ellipse would count against the right group.
fn cost(rays: [Ray], used: [Bool], fix: Fix) -> F64 {
  var total = 0.0
  for index, ray in rays {
    total += if used[index] { min(ray.misfit(fix.position), max_cost) } else { max_cost }
  }

  total
}

fn Solution.cost(self, rays: [Ray]) -> F64 { cost(rays, @used, @fix) }

fn candidates(rays: [Ray]) -> List<Solution> {
  claim every solution in result { follows_the_rules(solution, rays) }
  claim if has_plain_fix(rays) { not result.is_empty() }

  var tried = Set<Group>(), leads = List<Lead>(), found = List<Solution>()
  if settle(rays, List.filled(rays.size, true), edit tried, edit leads) is some(all) {
    found.push(all)
  }

  pairs = starting_pairs(rays.size)
  for done, (first, second) in pairs {
    invariant if found.is_empty() { none_settled(rays, tried) }
    invariant if found.is_empty() { not is_settled(rays, rays.map(_ => true)) }
    invariant if found.is_empty() {
      every (one, other) in pairs[..done] { not is_settled(rays, just_two(rays.size, one, other)) }
    }

    pair = List.filled_by(rays.size, index => index == first or index == second)
    prove pair == just_two(rays.size, first, second)
    if settle(rays, pair, edit tried, edit leads) is some(solution) { found.push(solution) }
  }

  prove if has_plain_fix(rays) { not found.is_empty() }

  // A long ellipse lets in wild bearings, which drag the fix away. So start from the bearings that
  // agree on a single place too.
  for place in likely_places(rays, pairs) {
    agreeing = rays.map(ray => ray.origin == place or ray.misfit(place) <= max_cost)
    if settle(rays, agreeing, edit tried, edit leads) is some(solution) { found.push(solution) }
  }

  // Letting in all that agree at once passes by any group that has a waverer.
  leads.sort_by(lead => lead.cost)
  var followed = Set<Group>()
  for lead in leads.first_items(max_leads) {
    if found.any(solution => solution.cost(rays) + max_lead_gap < lead.cost) { break }
    if shed_waverers(rays, lead.group, edit followed) is some(solution) { found.push(solution) }
  }

  found
}

fn every_group(size: Size) -> List<Group> {
  claim every group in result { group.size == size }
  claim every group: Group {
    if group.size == size { result.has(group) }
  }

  if size == 0 { return [[]] }
  shorter = every_group(size - 1)
  groups = shorter.map(group => group + [true]) + shorter.map(group => group + [false])
  prove every group: Group {
    if group.size == size { groups.has(group) }
  } by {
    spec start = group[..size - 1]
    prove shorter.has(start)
  }

  groups
}

// The solution that uses just this group, if the rules allow one.
fn solution_with(rays: [Ray], used: Group) -> Solution? {
  require used.size == rays.size
  claim if result is some(solution) {
    follows_the_rules(solution, rays) and solution.used == used
  } else {
    every solution: Solution {
      if solution.used == used { not follows_the_rules(solution, rays) }
    }
  }

  fix = try stansfield.locate(members(rays, used))
  kept = kept_by(fix, rays)
  if kept == used { return Solution { fix, used } }
  if not can_overrule(used) or not keeps_all(kept, used) { return none }
  if first_wronged(rays, used, kept) is not none { return none }
  Solution { fix, used, has_waverers: true }
}

fn every_solution(rays: [Ray]) -> List<Solution> {
  claim every solution in result { follows_the_rules(solution, rays) }
  claim every rival: Solution {
    if follows_the_rules(rival, rays) {
      any solution in result {
        solution.used == rival.used and identical(solution.fix, rival.fix)
      }
    }
  }

  every_group(rays.size).filter_map(group => solution_with(rays, group))
}

// The rival isn't much likelier than the solution, and if it's about as likely, that's pointed out.
pub spec fn holds_up_against(solution: Solution, rival: Solution, rays: [Ray]) -> Bool {
  not (solution.cost(rays) - 2.0 > rival.cost(rays))
    and (solution.is_contested or not (rival.cost(rays) - 2.0 <= solution.cost(rays)))
}

// Of the groups that are about as likely as the best, a settled one wins, and then the one with the
// earliest bearings, so that a new bearing has to outweigh the old ones to displace them.
fn choose(rays: [Ray], found: [Solution]) -> Solution? {
  claim (result is none) == found.is_empty()
  claim if result is some(chosen) {
    any solution in found {
      solution.used == chosen.used and identical(solution.fix, chosen.fix)
    }
  }

  claim if result is some(chosen) {
    every rival in found {
      if rival.used != chosen.used { holds_up_against(chosen, rival, rays) }
    }
  }

  least = try found.map(solution => solution.cost(rays)).min()
  contenders = found.filter(solution => solution.cost(rays) - close_call <= least)
  earliest = contenders.max_by(solution => (not solution.has_waverers, solution.used))
    else panic("the best is a contender")
  is_contested = found.any(rival => {
    rival.used != earliest.used and rival.cost(rays) - close_call <= earliest.cost(rays)
  })

  Solution { ..earliest, is_contested }
}

pub fn solve(rays: [Ray]) -> Outcome {
  claim (result is :too_few) == (rays.size < 2)
  claim if result is :solved(solution) { follows_the_rules(solution, rays) }
  claim if has_plain_fix(rays) { result is :solved(_) }

  // No fix uses a bearing that points away from it.
  claim if result is :solved(solution) {
    every index, ray in rays {
      if solution.used[index] { not points_away(solution.fix, ray) }
    }
  }

  // A short log is refused only if no choice of its bearings follows the rules.
  claim if rays.size <= 8 and result is not :solved(_) {
    every solution: Solution { not follows_the_rules(solution, rays) }
  }

  // A short log never passes over a much likelier choice, or keeps quiet about a close one.
  claim if rays.size <= 8 and result is :solved(solution) {
    every rival: Solution {
      if follows_the_rules(rival, rays) and rival.used != solution.used {
        holds_up_against(solution, rival, rays)
      }
    }
  }

  if rays.size < 2 { return :too_few }

  proof plain_fix_follows_the_rules(rays)
  found = if rays.size <= max_short_log { every_solution(rays) } else { candidates(rays) }
  chosen = choose(rays, found) else return :no_crossing
  prove every rival: Solution {
    if rays.size <= 8 and follows_the_rules(rival, rays) and rival.used != chosen.used {
      holds_up_against(chosen, rival, rays)
    }
  } by {
    prove any solution in found {
      solution.used == rival.used and identical(solution.cost(rays), rival.cost(rays))
    }
  }

  :solved(chosen)
}
