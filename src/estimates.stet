// Plans each circuit that needs it.
import ./conductors { Conductor }
import ./details { CircuitName }
import ./limits { Limit }
import ./plans { Outcome }
import ./reviews { Checked }
import ./units { Labor }

// A circuit that's over the limit or has an undersized run.
pub data Fix { name: CircuitName, may_be_out_of_date: Bool, outcome: Outcome }

pub fn fixes_for(circuits: [Checked], known: [Conductor], limit: Limit, labor: Labor) -> List<Fix> {
  circuits.filter(checked => checked.check.has_fault()).map(checked => Fix {
    name: checked.name,
    may_be_out_of_date: checked.unread_correction is not none,
    outcome: plans.plan(checked.check.runs(), known, limit, labor),
  })
}
