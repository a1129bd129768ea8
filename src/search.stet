// Picks a choice from each run's menu, for the least cost that keeps the total drop within a limit.
//
// There are far too many ways to try them all. So the search adds one run at a time, and keeps only
// the frontier: the partial plans that have less drop than every one that's ranked ahead of them.
import ./units { Cents }

// What one choice comes to, or several together. `pulls` counts the runs that are pulled again.
pub data Totals { cost: Cents, pulls: Int, drop: i128 }

// The choices for one run, from the thinnest wire to the thickest.
pub type Menu = List<Totals>

fn Totals.plus(self, other: Totals) -> Totals {
  Totals { cost: @cost + other.cost, pulls: @pulls + other.pulls, drop: @drop + other.drop }
}

// The best plan has the lowest rank.
fn Totals.rank(self) -> (Cents, Int, i128) { (@cost, @pulls, @drop) }

// Positions in the menus so far. Plans that begin in the same way share that part.
type Picks = nothing | after(Frozen<Picks>, Size)

fn Picks.list(self) -> List<Size> {
  :after(earlier, last) = self else return []
  var picks = earlier.list()
  picks.push(last)
  picks
}

data Partial { totals: Totals, picks: Frozen<Picks> }

// Returns a position in each menu, or none if every way exceeds `max_drop`. Of two ways with the
// same totals, it takes the one with the earlier choice in the last menu where they differ.
pub fn cheapest(menus: [Menu], max_drop: i128) -> List<Size>? {
  if menus.any(menu => menu.is_empty()) or not is_enough(menus, 0, max_drop) { return none }
  rate = exchange_rate(menus, max_drop)
  least_score = menus.sum(menu => best_value(menu, rate).score(rate))

  // A tight budget is far quicker to search, so it starts near the least that a plan could cost.
  least_cost = max((least_score - max_drop) / max(rate, 1), 0)
  var budget = least_cost + 1
  loop {
    slack = rate * budget + max_drop - least_score
    found = frontier_of(menus, max_drop, rate, slack).first()
    if found is some(best) and (best.totals.cost <= budget or rate == 0) {
      return best.picks.list()
    }

    budget += 3 * (budget - least_cost)
    if found is some(best) { budget = min(budget, best.totals.cost) }
  }
}

// Cost and drop in one figure, where a cent counts as much as `rate` units of drop. A plan that's
// within a budget and a limit can't score more than those two do, whatever the rate.
fn Totals.score(self, rate: i128) -> i128 { rate * @cost + @drop }

fn best_value(menu: [Totals], rate: i128) -> Totals {
  menu.min_by(choice => choice.score(rate)) else panic("no menu is empty")
}

// Whether the choices with the lowest scores are within the limit.
fn is_enough(menus: [Menu], rate: i128, max_drop: i128) -> Bool {
  menus.sum(menu => best_value(menu, rate).drop) <= max_drop
}

// Any rate gives the same plan, but the highest that's enough rules out the most others.
fn exchange_rate(menus: [Menu], max_drop: i128) -> i128 {
  // This leaves room for the scores, and for a budget that overshoots.
  most_cost =
    menus.sum(menu => menu.map(choice => choice.cost).max() else panic("no menu is empty"))
  var enough: i128 = 0, too_high = min(max_drop + 2, i128.max_value() / 8 / (most_cost + 1))
  while too_high - enough > 1 {
    rate = (enough + too_high) / 2
    if is_enough(menus, rate, max_drop) { enough = rate } else { too_high = rate }
  }

  enough
}

// Leaves out the plans that score over `slack` more than the lowest that these menus could.
fn frontier_of(menus: [Menu], max_drop: i128, rate: i128, slack: i128) -> List<Partial> {
  start = Partial { totals: Totals { cost: 0, pulls: 0, drop: 0 }, picks: Frozen.of(:nothing) }
  var frontier: List<Partial> = [start], bounds = Bounds { max_drop, rate, max_score: slack }
  for menu in menus {
    bounds.max_score += best_value(menu, rate).score(rate)
    frontier = unbeaten(extended(frontier, menu, bounds))
  }

  frontier
}

data Bounds { max_drop: i128, rate: i128, max_score: i128 }

fn Bounds.allow(self, totals: Totals) -> Bool {
  totals.drop <= @max_drop and totals.score(@rate) <= @max_score
}

// Adds each choice to each plan. The sort is stable, so a tie leaves the earlier choice ahead.
fn extended(frontier: [Partial], menu: [Totals], bounds: Bounds) -> List<Partial> {
  var longer = List<Partial>()
  for pick, choice in menu {
    for partial in frontier {
      totals = partial.totals.plus(choice)
      if not bounds.allow(totals) { continue }
      longer.push(Partial { totals, picks: Frozen.of(:after(partial.picks, pick)) })
    }
  }

  longer.sort_by(partial => partial.totals.rank())
  longer
}

// However a plan is finished, one that's ranked ahead of it and has no more drop would do better.
fn unbeaten(ranked: [Partial]) -> List<Partial> {
  var kept = List<Partial>()
  for partial in ranked {
    if kept.last() is some(ahead) and ahead.totals.drop <= partial.totals.drop { continue }
    kept.push(partial)
  }

  kept
}
