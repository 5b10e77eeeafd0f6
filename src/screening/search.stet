// The route for a longer log, which searches for solutions, and can miss some.
//
// From each start it fits and judges in turn, until the group is settled. Dropping the worst
// bearing each time isn't enough, since one wild bearing can drag the fix so far that a good one
// looks worst. Afterwards it follows a few leads, for the groups that have a waverer.
part of screening

// Every pair of bearings is tried as a start while there are at most this many pairs.
const max_pairs = 500

// So are the bearings that pass close to a place, for up to this many crossings and landmarks.
const max_sampled_crossings = 120
const max_sampled_landmarks = 32

// Then the likeliest few leads are followed, unless they're too far behind for one more bearing to
// make them a close call.
const max_leads = 16
const max_lead_gap = max_cost + close_call

// The bearings that stayed in a group whose fix let in others too. If those others are waverers,
// these may give a solution without them, at about this cost.
data Lead { group: Group, cost: F64 }

fn search(rays: [Ray]) -> List<Solution> {
  claim every solution in result { follows_the_rules(solution, rays) }
  claim if has_plain_fix(rays) { not result.is_empty() }

  var tried = Set<Group>(), leads = List<Lead>(), found = List<Solution>()
  if settle(rays, List.filled(rays.size, true), edit tried, edit leads) is some(all) {
    found.push(all)
  }

  pairs = starting_pairs(rays.size)
  for done, (first, second) in pairs {
    invariant if found.is_empty() { none_settled(rays, tried) }
    invariant if found.is_empty() { not is_settled(rays, rays.map(_ => true)) }
    invariant if found.is_empty() {
      every (one, other) in pairs[..done] { not is_settled(rays, just_two(rays.size, one, other)) }
    }

    pair = List.filled_by(rays.size, index => index == first or index == second)
    prove pair == just_two(rays.size, first, second)
    if settle(rays, pair, edit tried, edit leads) is some(solution) { found.push(solution) }
  }

  prove if has_plain_fix(rays) { not found.is_empty() }

  // A long ellipse lets in wild bearings, which drag the fix away. So start from the bearings that
  // pass close to a single place too.
  for place in likely_places(rays, pairs) {
    near = rays.map(ray => ray.origin == place or ray.misfit(place) <= max_cost)
    if settle(rays, near, edit tried, edit leads) is some(solution) { found.push(solution) }
  }

  // Letting in all that agree at once passes by any group that has a waverer.
  leads.sort_by(lead => lead.cost)
  var followed = Set<Group>()
  for lead in leads.first_items(max_leads) {
    if found.any(solution => solution.cost(rays) + max_lead_gap < lead.cost) { break }
    if shed_waverers(rays, lead.group, edit followed) is some(solution) { found.push(solution) }
  }

  found
}

fn starting_pairs(count: Size) -> List<(Size, Size)> {
  claim if count <= 32 {
    every second in 0..count {
      every first in 0..second { result.has((first, second)) }
    }
  }

  var pairs = List<(Size, Size)>()
  if count * (count - 1) / 2 <= max_pairs {
    for second in 0..count {
      for first in 0..second { pairs.push((first, second)) }
    }
  } else {
    var rng = random.new(0)  // A fixed seed, so that the same log always gives the same fix.
    for _ in 0..max_pairs { pairs.push((rng.below(count), rng.below(count))) }
  }

  pairs
}

// Up to `most` of the items, evenly spaced.
fn sample<T: Copy>(items: [T], most: Size) -> List<T> {
  count = min(items.size, most)
  List.filled_by(count, number => items[number * items.size / count])
}

// Where the pairs cross, and the landmarks, since no pair need cross near a fix that's at one.
fn likely_places(rays: [Ray], pairs: [(Size, Size)]) -> List<Point> {
  crossings = sample(pairs, max_sampled_crossings)
    .filter_map(((first, second)) => { stansfield.locate([rays[first], rays[second]])?.position })

  crossings + sample(rays, max_sampled_landmarks).map(ray => ray.origin)
}

fn in_both(used: Group, agreeing: Group) -> Group {
  List.filled_by(used.size, index => used[index] and agreeing[index])
}

spec fn none_settled(rays: [Ray], groups: Set<Group>) -> Bool {
  every group in groups { not is_settled(rays, group) }
}

// Fits and judges in turn, until nothing changes. It gives up at a group that has been tried, since
// where that goes is already known.
fn settle(
  rays: [Ray],
  take start: Group,
  edit tried: Set<Group>,
  edit leads: List<Lead>,
) -> Solution? {
  claim if result is some(solution) { follows_the_rules(solution, rays) }

  // It never passes over a settled group.
  claim if result is none and none_settled(rays, old tried) {
    tried.has(old start) and none_settled(rays, tried)
  }

  var used = start
  while tried.add(used) {
    invariant used == old start or tried.has(old start)
    invariant if none_settled(rays, old tried) { none_settled(rays, tried) }

    fix = try stansfield.locate(members(rays, used))
    agreeing = agreeing_with(fix, rays)
    if agreeing == used { return Solution { fix, used } }
    staying = in_both(used, agreeing)
    if staying != agreeing {
      leads.push(Lead { cost: cost(rays, staying, fix), group: staying })
    }

    used = agreeing
  }

  none
}

// Fits and judges in turn, but lets bearings back in one at a time, and never one that wavers.
fn shed_waverers(rays: [Ray], take start: Group, edit seen: Set<Group>) -> Solution? {
  claim if result is some(solution) { follows_the_rules(solution, rays) }

  var used = start
  while seen.add(used) {
    fix = try stansfield.locate(members(rays, used))
    agreeing = agreeing_with(fix, rays)
    staying = in_both(used, agreeing)
    if staying != used {
      used = staying
    } else if first_wronged(rays, used, agreeing) is some(index) {
      used[index] = true
    } else if agreeing == used or can_overrule(used) {
      return Solution { fix, used, has_waverers: agreeing != used }
    } else {
      return none
    }
  }

  none
}
