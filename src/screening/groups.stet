// Judging one group of bearings, which both routes do.
part of screening

pub const max_miss = 3.0
const max_cost = max_miss * max_miss

// It takes this many bearings to overrule a waverer, since two always agree with each other.
const least_to_overrule = 3

fn members(rays: [Ray], group: [Bool]) -> List<Ray> {
  require group.size == rays.size
  claim identical(result, used_rays(rays, group))

  var chosen = List<Ray>()
  for index, ray in rays {
    if group[index] { chosen.push(ray) }
  }

  chosen
}

fn agreeing_with(fix: Fix, rays: [Ray]) -> Group {
  claim result == rays.map(ray => agrees(fix, ray))

  rays.map(ray => not fix.misses_by_over(ray, max_miss) and not ray.points_away_from(fix.position))
}

fn all_agree(agreeing: Group, used: Group) -> Bool {
  require agreeing.size == used.size
  claim result == every index in 0..used.size {
    if used[index] { agreeing[index] }
  }

  for index, is_used in used {
    if is_used and not agreeing[index] { return false }
  }

  true
}

fn can_overrule(used: Group) -> Bool { used.count(is_used => is_used) >= least_to_overrule }

fn would_spoil(rays: [Ray], used: Group, index: Size) -> Bool {
  require index < used.size, used.size == rays.size
  claim result == spoils_once_in(rays, used, index)

  var group = copy used
  group[index] = true
  fix = stansfield.locate(members(rays, group)) else return true
  not all_agree(agreeing_with(fix, rays), group)
}

// The first bearing that's out of the group for no reason: it agrees, and it doesn't waver.
fn first_wronged(rays: [Ray], used: Group, agreeing: Group) -> Size? {
  require used.size == rays.size, agreeing.size == rays.size
  claim if result is some(index) {
    index < rays.size
      and agreeing[index]
      and not used[index]
      and not spoils_once_in(rays, used, index)
  } else {
    every index in 0..rays.size {
      if agreeing[index] and not used[index] { spoils_once_in(rays, used, index) }
    }
  }

  for index in 0..rays.size {
    if agreeing[index] and not used[index] and not would_spoil(rays, used, index) { return index }
  }

  none
}

// Lower is likelier. A bearing that's set aside costs as much as one that's three sigmas off, and
// none costs more, or a wild one from inside the ellipse would count against the right group.
fn cost(rays: [Ray], used: [Bool], fix: Fix) -> F64 {
  var total = 0.0
  for index, ray in rays {
    total += if used[index] { min(ray.misfit(fix.position), max_cost) } else { max_cost }
  }

  total
}

fn Solution.cost(self, rays: [Ray]) -> F64 { cost(rays, @used, @fix) }
