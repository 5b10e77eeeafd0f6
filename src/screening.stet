// Decides which bearings to set aside.
//
// The rule is circular: the ellipse decides which bearings are used, and they decide the ellipse.
// A bearing *agrees* with a fix if it neither misses the ellipse nor points away. A group is
// *settled* if all of it agrees with its own fix, and none of the rest does. Now and then the best
// group never settles, because a bearing agrees with it while it's out, and spoils its fix once
// it's in. Such a bearing *wavers*, and stays out.
//
// There are two routes to the groups that the rules allow. A short log tries every group, in
// every_group.stet. A longer one has too many, so it's searched, in search.stet. Either way,
// `choose` takes the likeliest.
part screening/rules, screening/groups, screening/every_group, screening/search

import random
import ./ellipses { Fix }
import ./geometry { Point, Ray }
import ./stansfield

// Every group is tried, with no need for a search, while there are at most this many bearings.
const max_short_log = 8

// Groups whose costs differ by no more than this are about as likely: the odds are under 3 to 1.
const close_call = 2.0

// For each bearing, whether it's used.
pub type Group = List<Bool>

// `is_contested` means that another group is about as likely.
pub data Solution { fix: Fix, used: Group, has_waverers: Bool = false, is_contested: Bool = false }

pub type Outcome = solved(Solution) | too_few | no_crossing

pub fn solve(rays: [Ray]) -> Outcome {
  claim (result is :too_few) == (rays.size < 2)
  claim if result is :solved(solution) { follows_the_rules(solution, rays) }
  claim if has_plain_fix(rays) { result is :solved(_) }

  // A short log is refused only if no choice of its bearings follows the rules.
  claim if rays.size <= 8 and result is not :solved(_) {
    every solution: Solution { not follows_the_rules(solution, rays) }
  }

  // A short log never passes over a much likelier choice, or keeps quiet about a close one.
  claim if rays.size <= 8 and result is :solved(solution) {
    every rival: Solution {
      if follows_the_rules(rival, rays) and rival.used != solution.used {
        holds_up_against(solution, rival, rays)
      }
    }
  }

  if rays.size < 2 { return :too_few }

  proof plain_fix_follows_the_rules(rays)
  found = if rays.size <= max_short_log { every_solution(rays) } else { search(rays) }
  chosen = choose(rays, found) else return :no_crossing
  prove every rival: Solution {
    if rays.size <= 8 and follows_the_rules(rival, rays) and rival.used != chosen.used {
      holds_up_against(chosen, rival, rays)
    }
  } by {
    prove any solution in found {
      solution.used == rival.used and identical(solution.cost(rays), rival.cost(rays))
    }
  }

  :solved(chosen)
}

// Of the groups that are about as likely as the best, a settled one wins, and then the one with the
// earliest bearings, so that a new bearing has to outweigh the old ones to displace them.
fn choose(rays: [Ray], found: [Solution]) -> Solution? {
  claim (result is none) == found.is_empty()
  claim if result is some(chosen) {
    any solution in found {
      solution.used == chosen.used and identical(solution.fix, chosen.fix)
    }
  }

  claim if result is some(chosen) {
    every rival in found {
      if rival.used != chosen.used { holds_up_against(chosen, rival, rays) }
    }
  }

  least = try found.map(solution => solution.cost(rays)).min()
  contenders = found.filter(solution => solution.cost(rays) - close_call <= least)
  earliest = contenders.max_by(solution => (not solution.has_waverers, solution.used))
    else panic("the best is a contender")
  is_contested = found.any(rival => {
    rival.used != earliest.used and rival.cost(rays) - close_call <= earliest.cost(rays)
  })

  Solution { ..earliest, is_contested }
}
