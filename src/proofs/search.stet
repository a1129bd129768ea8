// Why the search misses no cheaper plan. Each frontier *covers* every partial plan that meets the
// bounds, which means that it has one with no more cost and no more drop.
part of search

spec fn listed(picks: Picks) -> [Size] {
  :after(earlier, last) = picks else return []
  listed(earlier) + [last]
}

spec fn score_of(cost: Int, drop: Int, rate: Int) -> Int { rate * cost + drop }

spec fn least_in(menu: [Totals], rate: Int) -> Int {
  claim every choice in menu { result <= score_of(choice.cost, choice.drop, rate) }
  claim menu.size == 0 or any choice in menu { result == score_of(choice.cost, choice.drop, rate) }

  last = menu.last() else return 0
  score = score_of(last.cost, last.drop, rate)
  if menu.size == 1 { score } else { min(least_in(menu[..menu.size - 1], rate), score) }
}

spec fn least_of(menus: [Menu], rate: Int) -> Int { menus.sum(menu => least_in(menu, rate)) }

spec fn is_under(cost: Int, drop: Int, bounds: [Bound]) -> Bool {
  every bound in bounds { score_of(cost, drop, bound.rate) <= bound.max_score }
}

// Whether these picks are within the bounds, as those stand after these menus.
spec fn meets(picks: [Size], menus: [Menu], first_bounds: [Bound]) -> Bool {
  are_picks(picks, menus) and every bound in first_bounds {
    score_of(cost_of(picks, menus), drop_of(picks, menus), bound.rate)
      <= bound.max_score + least_of(menus, bound.rate)
  }
}

spec fn are_bounds_after(bounds: [Bound], first_bounds: [Bound], menus: [Menu]) -> Bool {
  bounds.size == first_bounds.size and every at in 0..bounds.size {
    bounds[at].rate == first_bounds[at].rate
      and bounds[at].max_score == first_bounds[at].max_score + least_of(menus, bounds[at].rate)
  }
}

spec fn is_ordered(frontier: [Partial]) -> Bool {
  every j in 0..frontier.size {
    every i in 0..j {
      frontier[i].totals.cost <= frontier[j].totals.cost
        and frontier[i].totals.drop > frontier[j].totals.drop
    }
  }
}

spec fn costs_at_most(frontier: [Partial], cost: Int) -> Bool {
  every partial in frontier { partial.totals.cost <= cost }
}

spec fn covers(frontier: [Partial], cost: Int, drop: Int) -> Bool {
  any partial in frontier { partial.totals.cost <= cost and partial.totals.drop <= drop }
}

spec fn covers_first(frontier: [Partial], others: [Partial], count: Int) -> Bool {
  require 0 <= count <= others.size

  every at in 0..count {
    covers(frontier, others[at].totals.cost, others[at].totals.drop)
  }
}

spec fn covers_choice(
  frontier: [Partial],
  shorter: [Partial],
  choice: Totals,
  bounds: [Bound],
) -> Bool {
  every partial in shorter {
    if is_under(partial.totals.cost + choice.cost, partial.totals.drop + choice.drop, bounds) {
      covers(frontier, partial.totals.cost + choice.cost, partial.totals.drop + choice.drop)
    }
  }
}

spec fn is_complete(frontier: [Partial], menus: [Menu], first_bounds: [Bound]) -> Bool {
  every rival: List<Size> {
    if meets(rival, menus, first_bounds) {
      covers(frontier, cost_of(rival, menus), drop_of(rival, menus))
    }
  }
}

spec fn is_made(longer: Partial, shorter: [Partial], pick: Int, choice: Totals) -> Bool {
  any partial in shorter {
    listed(longer.picks) == listed(partial.picks) + [pick]
      and longer.totals.cost == partial.totals.cost + choice.cost
      and longer.totals.drop == partial.totals.drop + choice.drop
  }
}

spec fn extends(longer: Partial, shorter: [Partial], menu: [Totals]) -> Bool {
  any pick in 0..menu.size { is_made(longer, shorter, pick, menu[pick]) }
}

spec fn come_to(picks: [Size], menus: [Menu], totals: Totals) -> Bool {
  are_picks(picks, menus)
    and totals.cost == cost_of(picks, menus)
    and totals.drop == drop_of(picks, menus)
}

spec fn are_built(frontier: [Partial], menus: [Menu]) -> Bool {
  every partial in frontier { come_to(listed(partial.picks), menus, partial.totals) }
}

spec fn is_whole(whole: Whole, menus: [Menu], max_drop: Int) -> Bool {
  come_to(whole.picks, menus, whole.totals) and whole.totals.drop <= max_drop
}

// Whether `best` costs no more than this far half does with any near half that it allows.
spec fn beats_all(best: Whole?, near_plans: [Partial], far: Totals, max_drop: Int) -> Bool {
  every near in near_plans {
    if near.totals.drop + far.drop <= max_drop {
      best is some(whole) and whole.totals.cost <= near.totals.cost + far.cost
    }
  }
}

proof fn scores_no_less(picks: [Size], menus: [Menu], rate: Int) {
  require are_picks(picks, menus)
  claim least_of(menus, rate) <= score_of(cost_of(picks, menus), drop_of(picks, menus), rate)

  last = picks.size - 1
  if last >= 0 { scores_no_less(picks[..last], menus[..last], rate) }
}

spec fn best_in(menu: [Totals]) -> Int {
  menu.find_where(choice => choice.drop == least_in(menu, 0)) else 0
}

proof fn best_add_up(picks: [Size], menus: [Menu]) {
  require are_picks(picks, menus)
  require every at, pick in picks { menus[at][pick].drop == least_in(menus[at], 0) }
  claim drop_of(picks, menus) == least_of(menus, 0)

  last = picks.size - 1
  if last >= 0 { best_add_up(picks[..last], menus[..last]) }
}

proof fn least_drop_is_reached(menus: [Menu]) {
  require every menu in menus { menu.size > 0 }
  claim any picks: List<Size> {
    are_picks(picks, menus) and drop_of(picks, menus) == least_of(menus, 0)
  }

  best_add_up(menus.map(menu => best_in(menu)), menus)
}

proof fn halves_add_up(picks: [Size], menus: [Menu], half: Int) {
  require are_picks(picks, menus), 0 <= half <= picks.size
  claim are_picks(picks[..half], menus[..half]) and are_picks(picks[half..], menus[half..])
  claim cost_of(picks, menus)
    == cost_of(picks[..half], menus[..half]) + cost_of(picks[half..], menus[half..])
  claim drop_of(picks, menus)
    == drop_of(picks[..half], menus[..half]) + drop_of(picks[half..], menus[half..])

  last = picks.size - 1
  if last >= half { halves_add_up(picks[..last], menus[..last], half) }
}

// Neither half can score less than its least, so each meets the bounds that the whole does.
proof fn halves_meet(picks: [Size], menus: [Menu], half: Int, bounds: [Bound]) {
  require meets(picks, menus, bounds), 0 <= half <= picks.size
  claim meets(picks[..half], menus[..half], bounds) and meets(picks[half..], menus[half..], bounds)

  halves_add_up(picks, menus, half)
  prove every bound in bounds {
    score_of(
      cost_of(picks[..half], menus[..half]),
      drop_of(picks[..half], menus[..half]),
      bound.rate,
    ) <= bound.max_score + least_of(menus[..half], bound.rate)
      and score_of(
        cost_of(picks[half..], menus[half..]),
        drop_of(picks[half..], menus[half..]),
        bound.rate,
      ) <= bound.max_score + least_of(menus[half..], bound.rate)
  } by {
    // Each half's bound follows from the least that the other can score.
    scores_no_less(picks[..half], menus[..half], bound.rate)
    scores_no_less(picks[half..], menus[half..], bound.rate)
  }
}

proof fn halves_are_covered(
  picks: List<Size>,
  menus: [Menu],
  half: Int,
  bounds: [Bound],
  near_plans: [Partial],
  far_plans: [Partial],
) {
  require meets(picks, menus, bounds), 0 <= half <= picks.size
  require is_complete(near_plans, menus[..half], bounds)
  require is_complete(far_plans, menus[half..], bounds)
  claim any far in far_plans {
    any near in near_plans {
      near.totals.cost + far.totals.cost <= cost_of(picks, menus)
        and near.totals.drop + far.totals.drop <= drop_of(picks, menus)
    }
  }

  halves_meet(picks, menus, half, bounds)
}

proof fn stays_complete(
  shorter: [Partial],
  frontier: [Partial],
  menus: [Menu],
  first_bounds: [Bound],
  bounds: [Bound],
) {
  require menus.size > 0 and is_complete(shorter, menus[..menus.size - 1], first_bounds)
  require are_bounds_after(bounds, first_bounds, menus)
  require every choice in menus[menus.size - 1] { covers_choice(frontier, shorter, choice, bounds) }
  claim is_complete(frontier, menus, first_bounds)
}
