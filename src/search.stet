// Picks a choice from each run's menu, for the least cost that keeps the total drop within a limit.
//
// There are far too many ways to try them all. So the search adds one run at a time, and keeps only
// the frontier: the partial plans that have less drop than every one that's ranked ahead of them.
part proofs/search

import ./units { Cents }

// What one choice comes to, or several together. `pulls` counts the runs that are pulled again.
pub data Totals { cost: Cents, pulls: Int, drop: i128 }

// The choices for one run, from the thinnest wire to the thickest.
pub type Menu = List<Totals>

fn Totals.plus(self, other: Totals) -> Totals {
  Totals { cost: @cost + other.cost, pulls: @pulls + other.pulls, drop: @drop + other.drop }
}

// The best plan has the lowest rank.
fn Totals.rank(self) -> (Cents, Int, i128) { (@cost, @pulls, @drop) }

// Positions in the menus so far. Plans that begin in the same way share that part.
type Picks = nothing | after(Frozen<Picks>, Size)

fn Picks.list(self) -> List<Size> {
  claim result == listed(self)

  :after(earlier, last) = self else return []
  var picks = earlier.list()
  picks.push(last)
  picks
}

data Partial { totals: Totals, picks: Frozen<Picks> }

data Whole { totals: Totals, picks: List<Size> }

pub spec fn are_picks(picks: [Size], menus: [Menu]) -> Bool {
  picks.size == menus.size and every at in 0..picks.size { picks[at] < menus[at].size }
}

pub spec fn cost_of(picks: [Size], menus: [Menu]) -> Int {
  require are_picks(picks, menus)

  last = picks.size - 1
  if last < 0 {
    0
  } else {
    cost_of(picks[..last], menus[..last]) + menus[last][picks[last]].cost
  }
}

pub spec fn drop_of(picks: [Size], menus: [Menu]) -> Int {
  require are_picks(picks, menus)

  last = picks.size - 1
  if last < 0 {
    0
  } else {
    drop_of(picks[..last], menus[..last]) + menus[last][picks[last]].drop
  }
}

pub spec fn fits(picks: [Size], menus: [Menu], max_drop: Int) -> Bool {
  are_picks(picks, menus) and drop_of(picks, menus) <= max_drop
}

// Whether any way is within `max_drop`, which is far quicker to tell than which is the cheapest.
pub fn can_fit(menus: [Menu], max_drop: i128) -> Bool {
  claim result == any picks: List<Size> { fits(picks, menus, max_drop) }

  if menus.any(menu => menu.is_empty()) { return false }
  proof least_drop_is_reached(menus)
  prove every rival: List<Size> {
    if are_picks(rival, menus) { least_of(menus, 0) <= drop_of(rival, menus) }
  } by {
    scores_no_less(rival, menus, 0)
  }

  least_score(menus, 0) <= max_drop
}

// Returns a position in each menu, or none if every way exceeds `max_drop`. Of two ways with the
// same totals, it takes the one with the earlier choice in the last menu where they differ.
pub fn cheapest(menus: [Menu], max_drop: i128) -> List<Size>? {
  claim if result is some(picks) { fits(picks, menus, max_drop) }
  claim every rival: List<Size> {
    if fits(rival, menus, max_drop) {
      result is some(picks) and cost_of(picks, menus) <= cost_of(rival, menus)
    }
  }

  if not can_fit(menus, max_drop) { return none }
  rate = exchange_rate(menus, max_drop)

  // A tight budget is far quicker to search, so it starts near the least that a plan could cost.
  least_cost = max((least_score(menus, rate) - max_drop) / max(rate, 1), 0)
  var budget = least_cost + 1
  loop {
    bounds = bounds_for(menus, max_drop, budget, rate)
    found = best_within(menus, max_drop, bounds)

    // The bounds rule out no plan that's within the budget.
    prove every rival: List<Size> {
      if fits(rival, menus, max_drop) and (cost_of(rival, menus) <= budget or rate == 0) {
        meets(rival, menus, bounds)
      }
    }

    next_budget = budget + 3 * (budget - least_cost)
    best = found else {
      budget = next_budget
      continue
    }

    // At a rate of 0, the budget ruled nothing out.
    if best.totals.cost <= budget or rate == 0 { return best.picks }
    budget = min(next_budget, best.totals.cost)
  }
}

// Cost and drop in one figure, where a cent counts as much as `rate` units of drop. A plan that's
// within a budget and a limit can't score more than those two do, whatever the rate.
fn Totals.score(self, rate: i128) -> i128 { rate * @cost + @drop }

fn best_value(menu: [Totals], rate: i128) -> Totals {
  claim score_of(result.cost, result.drop, rate) == least_in(menu, rate)

  menu.min_by(choice => choice.score(rate)) else panic("no menu is empty")
}

fn least_score(menus: [Menu], rate: i128) -> i128 {
  claim result == least_of(menus, rate)

  var total: i128 = 0
  for menu in menus { total += best_value(menu, rate).score(rate) }
  total
}

// Whether the choices with the lowest scores are within the limit.
fn is_enough(menus: [Menu], rate: i128, max_drop: i128) -> Bool {
  menus.sum(menu => best_value(menu, rate).drop) <= max_drop
}

// Any rate gives the same plan, but the highest that's enough rules out the most others.
fn exchange_rate(menus: [Menu], max_drop: i128) -> i128 {
  claim result >= 0

  most_cost = menus.sum(menu => menu.map(each => each.cost).max() else panic("no menu is empty"))

  // The second limit leaves room for the scores, even those of a budget that overshoots.
  var enough: i128 = 0, too_high = min(max_drop + 2, i128.max_value() / 8 / (most_cost + 1))
  while too_high - enough > 1 {
    rate = (enough + too_high) / 2
    if is_enough(menus, rate, max_drop) { enough = rate } else { too_high = rate }
  }

  enough
}

// A partial plan that scores more than this can't be finished within the budget and the limit.
data Bound { rate: i128, max_score: i128 } where rate >= 0

// Returns the bounds for a plan that has no runs yet. The rates on either side of the best one
// rule out the plans that have spent too little, or too much, for the other runs to make up for.
fn bounds_for(menus: [Menu], max_drop: i128, budget: Cents, best_rate: i128) -> List<Bound> {
  require best_rate >= 0
  claim every bound in result {
    (best_rate > 0 or bound.rate == 0)
      and bound.max_score == score_of(budget, max_drop, bound.rate) - least_of(menus, bound.rate)
  }

  rates = [best_rate, best_rate - best_rate / 4, best_rate + best_rate / 4, 0]
  rates.map(rate => Bound { rate, max_score: rate * budget + max_drop - least_score(menus, rate) })
}

fn Totals.is_within(self, bounds: [Bound]) -> Bool {
  claim result == is_under(@cost, @drop, bounds)

  bounds.all(bound => @score(bound.rate) <= bound.max_score)
}

// If every run has the same current, a frontier can double with each one. So the two halves of the
// circuit have their own, and each plan for the far half gets the best near half that it allows.
fn best_within(menus: [Menu], max_drop: i128, bounds: [Bound]) -> Whole? {
  claim if result is some(best) { is_whole(best, menus, max_drop) }
  claim every rival: List<Size> {
    if fits(rival, menus, max_drop) and meets(rival, menus, bounds) {
      result is some(best) and best.totals.cost <= cost_of(rival, menus)
    }
  }

  half = menus.size / 2
  near_plans = frontier_of(menus[..half], bounds)
  far_plans = frontier_of(menus[half..], bounds)
  var best: Whole? = none
  for done, far in far_plans {
    invariant every j in 0..done { beats_all(best, near_plans, far_plans[j].totals, max_drop) }

    at = near_plans.partition_point(near => near.totals.drop + far.totals.drop > max_drop)
    prove every i in 0..near_plans.size {
      if near_plans[i].totals.drop + far.totals.drop <= max_drop {
        at <= i and near_plans[at].totals.cost <= near_plans[i].totals.cost
      }
    }

    near = near_plans.get(at) else continue
    totals = near.totals.plus(far.totals)
    if best is some(other) and other.totals.rank() < totals.rank() { continue }
    whole = Whole { totals, picks: near.picks.list() + far.picks.list() }
    proof halves_add_up(whole.picks, menus, half)

    if not (best is some(other) and other.wins_tie_with(whole)) { best = whole }
  }

  prove every rival: List<Size> {
    if fits(rival, menus, max_drop) and meets(rival, menus, bounds) {
      best is some(whole) and whole.totals.cost <= cost_of(rival, menus)
    }
  } by {
    halves_are_covered(rival, menus, half, bounds, near_plans, far_plans)
  }

  best
}

fn Whole.wins_tie_with(self, other: Whole) -> Bool {
  @totals == other.totals and @picks.reversed() < other.picks.reversed()
}

// Returns the frontier in order of rank, so with the most drop first.
fn frontier_of(menus: [Menu], first_bounds: [Bound]) -> List<Partial> {
  claim is_ordered(result) and are_built(result, menus)
  claim is_complete(result, menus, first_bounds)

  start = Partial { totals: Totals { cost: 0, pulls: 0, drop: 0 }, picks: Frozen.of(:nothing) }
  var frontier: List<Partial> = [start], bounds = copy first_bounds
  for at, menu in menus {
    // For each way to begin that meets the bounds, the frontier has one that's as good.
    invariant is_complete(frontier, menus[..at], first_bounds)

    spec shorter = frontier
    bounds = bounds.map(bound => bound.after(menu))
    frontier = extended(frontier, menu, bounds)
    proof stays_complete(shorter, frontier, menus[..at + 1], first_bounds, bounds)
  }

  frontier
}

fn Bound.after(self, menu: [Totals]) -> Bound {
  Bound { ..self, max_score: @max_score + best_value(menu, @rate).score(@rate) }
}

// Returns the frontier for one more run.
fn extended(shorter: [Partial], menu: [Totals], bounds: [Bound]) -> List<Partial> {
  proved require is_ordered(shorter)
  claim is_ordered(result) and every longer in result { extends(longer, shorter, menu) }
  claim every choice in menu { covers_choice(result, shorter, choice, bounds) }

  var frontier = List<Partial>()
  for pick, choice in menu {
    invariant every done in 0..pick { covers_choice(frontier, shorter, menu[done], bounds) }

    if shorter.any(partial => partial.totals.plus(choice).is_within(bounds)) {
      frontier = merged(frontier, shorter, pick, choice, bounds)
    }
  }

  frontier
}

// Adds one choice to each of the shorter plans, and merges them into the frontier for the earlier
// choices, which win ties. That's several times as fast as making them all and then sorting.
fn merged(
  earlier: [Partial],
  shorter: [Partial],
  pick: Size,
  choice: Totals,
  bounds: [Bound],
) -> List<Partial> {
  proved require is_ordered(earlier) and is_ordered(shorter)
  claim is_ordered(result)
  claim every longer in result {
    earlier.has(longer) or is_made(longer, shorter, pick, choice)
  }

  claim covers_first(result, earlier, earlier.size)
  claim covers_choice(result, shorter, choice, bounds)

  var frontier = List<Partial>(), next = 0
  for done, partial in shorter {
    // What's been merged costs no more than what comes next from either list.
    invariant if next < earlier.size { costs_at_most(frontier, earlier[next].totals.cost) }
    invariant if done < shorter.size {
      costs_at_most(frontier, shorter[done].totals.cost + choice.cost)
    }

    totals = partial.totals.plus(choice)
    if not totals.is_within(bounds) { continue }
    while next < earlier.size and earlier[next].totals.rank() <= totals.rank() {
      invariant covers_choice(frontier, shorter[..done], choice, bounds)
      invariant if next < earlier.size { costs_at_most(frontier, earlier[next].totals.cost) }
      invariant costs_at_most(frontier, totals.cost)

      if is_unbeaten(earlier[next].totals, frontier) { frontier.push(earlier[next]) }
      next += 1
    }

    if is_unbeaten(totals, frontier) {
      frontier.push(Partial { totals, picks: Frozen.of(:after(partial.picks, pick)) })
    }
  }

  for at in next..earlier.size {
    invariant covers_first(frontier, earlier, at)
    invariant if at < earlier.size { costs_at_most(frontier, earlier[at].totals.cost) }

    if is_unbeaten(earlier[at].totals, frontier) { frontier.push(earlier[at]) }
  }

  frontier
}

// However a plan is finished, one that's ranked ahead of it and has no more drop would do better.
fn is_unbeaten(totals: Totals, ahead: [Partial]) -> Bool {
  last = ahead.last() else return true
  totals.drop < last.totals.drop
}
