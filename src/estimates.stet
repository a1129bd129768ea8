// Plans each circuit that needs it, and adds up what the plans cost.
import big
import ./circuit_names { CircuitName }
import ./conductors { Conductor }
import ./limits { Limit }
import ./plans { Outcome, Plan, Pull }
import ./reviews { Checked }
import ./units { Labor, Length }

// A circuit that's over the limit or has an undersized run.
pub data Fix { name: CircuitName, may_be_out_of_date: Bool, outcome: Outcome }

pub fn fixes_for(circuits: [Checked], known: [Conductor], limit: Limit, labor: Labor) -> List<Fix> {
  claim every fix in result { adds_up(fix) }

  circuits.filter(checked => checked.check.has_fault()).map(checked => Fix {
    name: checked.name,
    may_be_out_of_date: checked.unread_correction is not none,
    outcome: plans.plan(checked.check.runs(), known, limit, labor),
  })
}

// How much of one conductor to buy, in hundredths of a foot and in cents.
pub data Purchase { wire: Conductor, length: big.Integer, cost: big.Integer }

// The amounts are in cents. The purchases are copper first, thinnest first.
pub data Bill { purchases: List<Purchase>, labor: big.Integer, total: big.Integer }

pub fn is_complete(fixes: [Fix]) -> Bool { fixes.all(fix => fix.outcome is :planned(_)) }

// Whether a plan's cost is that of its runs.
pub spec fn adds_up(fix: Fix) -> Bool {
  :planned(plan) = fix.outcome else return true
  plan.cost == plans.cost_of(plan.steps)
}

spec fn cost_of(fix: Fix) -> Int {
  if fix.outcome is :planned(plan) { plan.cost } else { 0 }
}

spec fn wire_and_labor(bill: Bill) -> Int {
  bill.purchases.sum(each => each.cost.value()) + bill.labor.value()
}

pub fn bill_for(fixes: [Fix]) -> Bill {
  proved require every fix in fixes { adds_up(fix) }
  claim result.total.value() == fixes.sum(fix => cost_of(fix))
  claim result.total.value() == wire_and_labor(result)

  zero = big.Integer.from_int(0)
  var bill = Bill { purchases: [], labor: zero, total: zero }
  for fix in fixes {
    if fix.outcome is :planned(plan) { bill.add_plan(plan) }
  }

  bill.purchases.sort_by(each => (each.wire.material is not :copper, each.wire.gauge.rank()))
  bill
}

fn Bill.add_plan(edit self, plan: Plan) {
  claim @total.value() == (old @total).value() + plan.cost
  claim wire_and_labor(self) == wire_and_labor(old self) + plans.cost_of(plan.steps)

  for at, step in plan.steps {
    invariant wire_and_labor(self) == wire_and_labor(old self) + plans.cost_of(plan.steps[..at])

    pull = step.pull else continue
    add_wire(edit @purchases, pull, step.run.length)
    @labor = @labor.add(big.Integer.from_i128(pull.labor))
  }

  @total = @total.add(big.Integer.from_i128(plan.cost))
}

fn add_wire(edit purchases: List<Purchase>, pull: Pull, length: Length) {
  claim purchases.sum(each => each.cost.value())
    == (old purchases).sum(each => each.cost.value()) + pull.wire_cost

  cost = big.Integer.from_i128(pull.wire_cost)
  if purchases.find_where(each => each.wire == pull.wire) is some(at) {
    purchases[at].length = purchases[at].length.add_int(length.units)
    purchases[at].cost = purchases[at].cost.add(cost)
  } else {
    purchases.push(Purchase { wire: pull.wire, length: big.Integer.from_int(length.units), cost })
  }
}
