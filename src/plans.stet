// Works out which of a circuit's runs to pull again, and in what, to fix it for the least cost.
part proofs/plans

import ./checks
import ./conductors { Conductor }
import ./drops { Drop, Run }
import ./limits { Limit }
import ./marks
import ./search { Totals }
import ./units { Cents, Dollars, DollarsPerFoot, Feet, Labor, Length, Milliamps, Price }

pub const max_runs = 40

pub data Pull { wire: Conductor, wire_cost: Cents, labor: Cents }

// `run` is as it was emailed. `pull` is none if it keeps its wire.
pub data Step { run: Run, pull: Pull? }

// There's a step for each run. `drop` is what's left at the far end.
pub data Plan { steps: List<Step>, cost: Cents, drop: Drop }

pub type Outcome = planned(Plan) | too_many_runs | no_wire_is_enough | needs_closed_run

// Whether the foreman marked the run as closed in, so that it can't be pulled again.
fn is_closed(run: Run) -> Bool {
  claim if run.name.is_ascii() { result == run.name.lower_ascii().contains("(closed)") }

  marks.has_mark(run.name)
}

pub fn Step.cost(self) -> Cents {
  claim result == wire_cost_of(self) + labor_of(self)

  if @pull is some(pull) { pull.wire_cost + pull.labor } else { 0 }
}

fn Step.rewired(self) -> Run {
  claim result == run_after(self)

  if @pull is some(pull) { Run { ..@run, conductor: pull.wire } } else { @run }
}

pub spec fn wire_cost_of(step: Step) -> Int {
  if step.pull is some(pull) { pull.wire_cost } else { 0 }
}

pub spec fn labor_of(step: Step) -> Int {
  if step.pull is some(pull) { pull.labor } else { 0 }
}

pub spec fn cost_of(steps: [Step]) -> Int { steps.sum(step => wire_cost_of(step) + labor_of(step)) }

// The run as it would be emailed again.
spec fn run_after(step: Step) -> Run {
  pull = step.pull else return step.run
  Run { length: step.run.length, conductor: pull.wire, load: step.run.load, name: step.run.name }
}

spec fn runs_after(steps: [Step]) -> [Run] { steps.map(step => run_after(step)) }

spec fn is_step_for(step: Step, run: Run, known: [Conductor], labor: Labor) -> Bool {
  pull = step.pull else return step.run == run
  step.run == run and not is_closed(run) and known.has(pull.wire) and is_pull_for(pull, run, labor)
}

// Whether the wire is thicker, priced and of the run's material, and the costs are right.
spec fn is_pull_for(pull: Pull, run: Run, labor: Labor) -> Bool {
  pull.wire.material == run.conductor.material
    and conductors.is_thinner(run.conductor.gauge, pull.wire.gauge)
    and pull.labor == labor.units
    and pull.wire.price is some(price)
    and limits.is_rounded_up(
      pull.wire_cost,
      run.length.units * price.units * Dollars(1).units,
      Feet(1).units * DollarsPerFoot(1).units,
    )
}

spec fn is_allowed(
  steps: [Step],
  runs: [Run],
  known: [Conductor],
  limit: Limit,
  labor: Labor,
) -> Bool {
  steps.size == runs.size
    and (every at, step in steps { is_step_for(step, runs[at], known, labor) })
    and not checks.has_fault(runs_after(steps), limit)
}

spec fn can_be_fixed(runs: [Run], known: [Conductor], limit: Limit, labor: Labor) -> Bool {
  any steps: List<Step> { is_allowed(steps, runs, known, limit, labor) }
}

pub fn plan(runs: [Run], known: [Conductor], limit: Limit, labor: Labor) -> Outcome {
  claim (result is :too_many_runs) == (runs.size > 40)

  // Once it's rewired, the circuit passes, and its cost and drop are the ones given.
  claim if result is :planned(found) {
    is_allowed(found.steps, runs, known, limit, labor)
      and found.cost == cost_of(found.steps)
      and found.drop.value() == drops.drop_after(runs_after(found.steps), runs.size)
  }

  // There's a plan if any is allowed, and none is cheaper.
  claim every rival: List<Step> {
    if runs.size <= 40 and is_allowed(rival, runs, known, limit, labor) {
      result is :planned(found) and found.cost <= cost_of(rival)
    }
  }

  // No plan pulls a closed run.
  claim if result is :planned(found) {
    every at, run in runs {
      if is_closed(run) { found.steps[at].pull is none }
    }
  }

  // With no plan, a closed run is blamed exactly when there would be one without the marks.
  claim if result is :needs_closed_run | :no_wire_is_enough {
    (result is :needs_closed_run) == can_be_fixed(runs.map(as_if_open), known, limit, labor)
  }

  claim if result is :needs_closed_run { runs.any(is_closed) }

  if runs.size > max_runs { return :too_many_runs }

  // A new wire changes no current, and the far end has the most drop. So only its drop is limited.
  (menus, choices) = menus_for(runs, known, limit, labor)
  max_drop = limit.max_drop()
  proof all_are_on_the_menus(menus, choices, runs, known, limit, labor, max_drop)

  picks = search.cheapest(menus, max_drop) else {
    is_blocked = runs.any(is_closed) and has_plan(runs.map(as_if_open), known, limit, labor)
    return if is_blocked { :needs_closed_run } else { :no_wire_is_enough }
  }

  chosen = List.filled_by(runs.size, at => choices[at][picks[at]])
  steps = chosen.map(choice => choice.step)
  proof picks_add_up(picks, steps, menus, choices, runs, known, limit, labor, runs.size)
  proof far_end_has_most(runs_after(steps), runs.size)
  proof currents_stay(steps, runs)
  proof totals_add_up(picks, menus, chosen)

  :planned(Plan {
    steps,
    cost: chosen.sum(choice => choice.totals.cost),
    drop: Drop.from_i128(chosen.sum(choice => choice.totals.drop)),
  })
}

// A plan needs nothing else from a run's name, so a closed run's is simply blanked.
fn as_if_open(run: Run) -> Run {
  claim not is_closed(result) and result == Run { ..run, name: result.name }

  if is_closed(run) { Run { ..run, name: "" } } else { run }
}

// This skips the search for the cheapest plan, which can be slow.
fn has_plan(runs: [Run], known: [Conductor], limit: Limit, labor: Labor) -> Bool {
  proved require runs.size <= max_runs
  claim result == can_be_fixed(runs, known, limit, labor)

  (menus, choices) = menus_for(runs, known, limit, labor)
  max_drop = limit.max_drop()
  proof all_are_on_the_menus(menus, choices, runs, known, limit, labor, max_drop)
  prove every picks: List<Size> {
    if search.fits(picks, menus, max_drop) { can_be_fixed(runs, known, limit, labor) }
  } by {
    way_is_allowed(picks, menus, choices, runs, known, limit, labor, max_drop)
  }

  search.can_fit(menus, max_drop)
}

data Choice { step: Step, totals: Totals }

// Returns each run's menu for the search, and the choices that those stand for.
fn menus_for(
  runs: [Run],
  known: [Conductor],
  limit: Limit,
  labor: Labor,
) -> (List<search.Menu>, List<List<Choice>>) {
  claim are_menus_for(result.0, result.1, runs, known, limit, labor)

  points = drops.points_along(runs)
  choices = List.filled_by(runs.size, at => {
    choices_for(runs[at], points[at].current, known, limit, labor)
  })

  (choices.map(menu => menu.map(choice => choice.totals)), choices)
}

// Returns what could be done with a run, thinnest wire first.
fn choices_for(
  run: Run,
  current: Milliamps,
  known: [Conductor],
  limit: Limit,
  labor: Labor,
) -> List<Choice> {
  claim are_choices_for(result, run, current, known, limit, labor)

  steps_for(run, known, labor).filter_map(step => choice_for(step, current, limit))
}

fn steps_for(run: Run, known: [Conductor], labor: Labor) -> List<Step> {
  claim every step in result { is_step_for(step, run, known, labor) }
  claim every step: Step {
    if is_step_for(step, run, known, labor) { result.has(step) }
  }

  var steps: List<Step> = [Step { run, pull: none }]
  if is_closed(run) { return steps }

  wires = known.sorted_by(wire => wire.gauge.rank())
  for at, wire in wires {
    invariant every pull: Pull {
      if wires[..at].has(pull.wire) and is_pull_for(pull, run, labor) {
        steps.has(Step { run, pull })
      }
    }

    if pull_for(run, wire, labor) is some(pull) { steps.push(Step { run, pull }) }
  }

  steps
}

fn pull_for(run: Run, wire: Conductor, labor: Labor) -> Pull? {
  claim every pull: Pull {
    (result == pull) == (pull.wire == wire and is_pull_for(pull, run, labor))
  }

  if wire.material != run.conductor.material { return none }
  if wire.gauge.rank() <= run.conductor.gauge.rank() { return none }
  Pull { wire, wire_cost: wire_cost(run.length, try wire.price), labor: labor.units }
}

// Hundredths of a foot, at thousandths of a dollar a foot, come to thousandths of a cent.
fn wire_cost(length: Length, price: Price) -> Cents {
  (i128(length.units) * price.units + 999) / 1000
}

// Returns none if the run would be undersized, or over the limit by itself.
fn choice_for(step: Step, current: Milliamps, limit: Limit) -> Choice? {
  claim (result is not none) == may_do(step, current, limit)
  claim if result is some(choice) { choice.step == step and has_totals(choice, current) }

  run = step.rewired()
  own_drop = run.own_drop(current)
  if not run.conductor.carries(current) or limit.is_exceeded_by(own_drop) { return none }
  drop = own_drop.to_i128() else panic("a drop within the limit fits in an i128")
  pulls = if step.pull is none { 0 } else { 1 }
  Choice { step, totals: Totals { cost: step.cost(), pulls, drop } }
}
