// The route for a short log, which tries every group, and so finds every solution.
part of screening

fn every_solution(rays: [Ray]) -> List<Solution> {
  claim every solution in result { follows_the_rules(solution, rays) }
  claim every rival: Solution {
    if follows_the_rules(rival, rays) {
      any solution in result {
        solution.used == rival.used and identical(solution.fix, rival.fix)
      }
    }
  }

  every_group(rays.size).filter_map(group => solution_with(rays, group))
}

fn every_group(size: Size) -> List<Group> {
  claim every group in result { group.size == size }
  claim every group: Group {
    if group.size == size { result.has(group) }
  }

  if size == 0 { return [[]] }
  shorter = every_group(size - 1)
  groups = shorter.map(group => group + [true]) + shorter.map(group => group + [false])
  prove every group: Group {
    if group.size == size { groups.has(group) }
  } by {
    spec start = group[..size - 1]
    prove shorter.has(start)
  }

  groups
}

// The solution that uses just this group, if the rules allow one.
fn solution_with(rays: [Ray], used: Group) -> Solution? {
  require used.size == rays.size
  claim if result is some(solution) {
    follows_the_rules(solution, rays) and solution.used == used
  } else {
    every solution: Solution {
      if solution.used == used { not follows_the_rules(solution, rays) }
    }
  }

  fix = try stansfield.locate(members(rays, used))
  agreeing = agreeing_with(fix, rays)
  if agreeing == used { return Solution { fix, used } }
  if not can_overrule(used) or not all_agree(agreeing, used) { return none }
  if first_wronged(rays, used, agreeing) is not none { return none }
  Solution { fix, used, has_waverers: true }
}
