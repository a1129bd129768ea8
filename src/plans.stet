// Works out which of a circuit's runs to pull again, and in what, to fix it for the least cost.
import ./conductors { Conductor }
import ./drops { Drop, Run }
import ./limits { Limit }
import ./search { Totals }
import ./units { Cents, Labor, Length, Milliamps, Price }

pub const max_runs = 40

pub data Pull { wire: Conductor, wire_cost: Cents, labor: Cents }

// `run` is as it was emailed. `pull` is none if it keeps its wire.
pub data Step { run: Run, pull: Pull? }

// There's a step for each run. `drop` is what's left at the far end.
pub data Plan { steps: List<Step>, cost: Cents, drop: Drop }

pub type Outcome = planned(Plan) | too_many_runs | no_wire_is_enough

pub fn Step.cost(self) -> Cents {
  if @pull is some(pull) { pull.wire_cost + pull.labor } else { 0 }
}

fn Step.rewired(self) -> Run {
  if @pull is some(pull) { Run { ..@run, conductor: pull.wire } } else { @run }
}

pub fn plan(runs: [Run], known: [Conductor], limit: Limit, labor: Labor) -> Outcome {
  if runs.size > max_runs { return :too_many_runs }

  // A new wire changes no current, and the far end has the most drop. So only its drop is limited.
  points = drops.points_along(runs)
  choices = List.filled_by(runs.size, at => {
    choices_for(runs[at], points[at].current, known, limit, labor)
  })

  menus = choices.map(menu => menu.map(choice => choice.totals))
  picks = search.cheapest(menus, limit.max_drop()) else return :no_wire_is_enough
  chosen = List.filled_by(runs.size, at => choices[at][picks[at]])
  :planned(Plan {
    steps: chosen.map(choice => choice.step),
    cost: chosen.sum(choice => choice.totals.cost),
    drop: Drop.from_i128(chosen.sum(choice => choice.totals.drop)),
  })
}

data Choice { step: Step, totals: Totals }

// Returns what could be done with a run, thinnest wire first.
fn choices_for(
  run: Run,
  current: Milliamps,
  known: [Conductor],
  limit: Limit,
  labor: Labor,
) -> List<Choice> {
  var steps: List<Step> = [Step { run, pull: none }]
  for wire in known.sorted_by(wire => wire.gauge.rank()) {
    if pull_for(run, wire, labor) is some(pull) { steps.push(Step { run, pull }) }
  }

  steps.filter_map(step => choice_for(step, current, limit))
}

fn pull_for(run: Run, wire: Conductor, labor: Labor) -> Pull? {
  if wire.material != run.conductor.material { return none }
  if wire.gauge.rank() <= run.conductor.gauge.rank() { return none }
  Pull { wire, wire_cost: wire_cost(run.length, try wire.price), labor: labor.units }
}

// Hundredths of a foot, at thousandths of a dollar a foot, come to thousandths of a cent.
fn wire_cost(length: Length, price: Price) -> Cents {
  (i128(length.units) * price.units + 999) / 1000
}

// Returns none if the run would be undersized, or over the limit by itself.
fn choice_for(step: Step, current: Milliamps, limit: Limit) -> Choice? {
  run = step.rewired()
  own_drop = run.own_drop(current)
  if not run.conductor.carries(current) or limit.is_exceeded_by(own_drop) { return none }
  drop = own_drop.to_i128() else panic("a drop within the limit fits in an i128")
  pulls = if step.pull is none { 0 } else { 1 }
  Choice { step, totals: Totals { cost: step.cost(), pulls, drop } }
}
