// Why the allowed plans are exactly the ways through the search's menus that fit its limit.
part of plans

spec fn may_do(step: Step, current: Int, limit: Limit) -> Bool {
  current <= run_after(step).conductor.ampacity.units
    and not limits.exceeds(drops.drop_in(run_after(step), current), limit)
}

spec fn has_totals(choice: Choice, current: Int) -> Bool {
  choice.totals.cost == wire_cost_of(choice.step) + labor_of(choice.step)
    and choice.totals.drop == drops.drop_in(run_after(choice.step), current)
}

spec fn are_choices_for(
  choices: [Choice],
  run: Run,
  current: Int,
  known: [Conductor],
  limit: Limit,
  labor: Labor,
) -> Bool {
  (every choice in choices {
    is_step_for(choice.step, run, known, labor)
      and may_do(choice.step, current, limit)
      and has_totals(choice, current)
  })
    and every step: Step {
      if is_step_for(step, run, known, labor) and may_do(step, current, limit) {
        any choice in choices { choice.step == step }
      }
    }
}

spec fn are_menus_for(
  menus: [search.Menu],
  choices: [List<Choice>],
  runs: [Run],
  known: [Conductor],
  limit: Limit,
  labor: Labor,
) -> Bool {
  opaque

  menus.size == runs.size and choices.size == runs.size and every at in 0..runs.size {
    menus[at] == choices[at].map(choice => choice.totals)
      and are_choices_for(choices[at], runs[at], drops.current_in(runs, at), known, limit, labor)
  }
}

proof fn currents_stay(steps: [Step], runs: [Run]) {
  require steps.size == runs.size and every at in 0..runs.size { steps[at].run == runs[at] }
  claim every at in 0..=runs.size {
    drops.current_in(runs_after(steps), at) == drops.current_in(runs, at)
  }
}

// Neither a point's drop nor a run's own is more than the drop after `count` runs.
proof fn far_end_has_most(runs: [Run], count: Int) {
  require 0 <= count <= runs.size
  claim drops.drop_after(runs, count) >= 0
  claim every at in 0..count {
    drops.drop_after(runs, at + 1) <= drops.drop_after(runs, count)
      and drops.drop_in(runs[at], drops.current_in(runs, at)) <= drops.drop_after(runs, count)
  }

  if count > 0 { far_end_has_most(runs, count - 1) }
}

proof fn totals_add_up(picks: [Size], menus: [search.Menu], chosen: [Choice]) {
  require search.are_picks(picks, menus) and chosen.size == picks.size
  require every at, pick in picks { chosen[at].totals == menus[at][pick] }
  claim search.cost_of(picks, menus) == chosen.sum(choice => choice.totals.cost)
  claim search.drop_of(picks, menus) == chosen.sum(choice => choice.totals.drop)

  last = picks.size - 1
  if last >= 0 { totals_add_up(picks[..last], menus[..last], chosen[..last]) }
}

proof fn picks_add_up(
  picks: [Size],
  steps: [Step],
  menus: [search.Menu],
  choices: [List<Choice>],
  runs: [Run],
  known: [Conductor],
  limit: Limit,
  labor: Labor,
  count: Int,
) {
  require are_menus_for(menus, choices, runs, known, limit, labor)
  require search.are_picks(picks, menus) and 0 <= count <= runs.size
  require steps.size == runs.size
    and every at, pick in picks { steps[at] == choices[at][pick].step }
  claim search.cost_of(picks[..count], menus[..count]) == cost_of(steps[..count])
  claim search.drop_of(picks[..count], menus[..count]) == drops.drop_after(runs_after(steps), count)

  if count > 0 {
    currents_stay(steps, runs)
    picks_add_up(picks, steps, menus, choices, runs, known, limit, labor, count - 1)
    prove has_totals(choices[count - 1][picks[count - 1]], drops.current_in(runs, count - 1))
  }
}

proof fn way_is_allowed(
  picks: [Size],
  menus: [search.Menu],
  choices: [List<Choice>],
  runs: [Run],
  known: [Conductor],
  limit: Limit,
  labor: Labor,
  max_drop: i128,
) {
  require are_menus_for(menus, choices, runs, known, limit, labor) and runs.size <= max_runs
  require search.fits(picks, menus, max_drop) and not limits.exceeds(max_drop, limit)
  claim can_be_fixed(runs, known, limit, labor)

  steps = range_list(0, runs.size).map(at => choices[at][picks[at]].step)
  picks_add_up(picks, steps, menus, choices, runs, known, limit, labor, runs.size)
  far_end_has_most(runs_after(steps), runs.size)
  currents_stay(steps, runs)
  prove is_allowed(steps, runs, known, limit, labor)
}

proof fn is_on_the_menus(
  steps: [Step],
  menus: [search.Menu],
  choices: [List<Choice>],
  runs: [Run],
  known: [Conductor],
  limit: Limit,
  labor: Labor,
  max_drop: i128,
) {
  require are_menus_for(menus, choices, runs, known, limit, labor) and runs.size <= max_runs
  require is_allowed(steps, runs, known, limit, labor)
  require max_drop >= 0 and limits.exceeds(max_drop + 1, limit)
  claim has_way(menus, max_drop, cost_of(steps))

  currents_stay(steps, runs)
  far_end_has_most(runs_after(steps), runs.size)
  prove if runs.size > 0 {
    not checks.is_over_at(runs_after(steps), runs.size - 1, limit)
  }

  prove every at, step in steps { may_do(step, drops.current_in(runs, at), limit) }

  picks = range_list(0, runs.size).map(at => position_of(steps[at], choices[at]))
  picks_add_up(picks, steps, menus, choices, runs, known, limit, labor, runs.size)
}

proof fn all_are_on_the_menus(
  menus: [search.Menu],
  choices: [List<Choice>],
  runs: [Run],
  known: [Conductor],
  limit: Limit,
  labor: Labor,
  max_drop: i128,
) {
  require are_menus_for(menus, choices, runs, known, limit, labor) and runs.size <= max_runs
  require max_drop >= 0 and limits.exceeds(max_drop + 1, limit)
  claim every rival: List<Step> {
    if is_allowed(rival, runs, known, limit, labor) { has_way(menus, max_drop, cost_of(rival)) }
  } by {
    is_on_the_menus(rival, menus, choices, runs, known, limit, labor, max_drop)
  }
}

spec fn has_way(menus: [search.Menu], max_drop: Int, cost: Int) -> Bool {
  any picks: List<Size> {
    search.fits(picks, menus, max_drop) and search.cost_of(picks, menus) == cost
  }
}

spec fn position_of(step: Step, choices: [Choice]) -> Int {
  choices.find_where(choice => choice.step == step) else 0
}
