// Picks a choice from each run's menu, for the least cost that keeps the total drop within a limit.
//
// There are far too many ways to try them all. So the search adds one run at a time, and keeps only
// the frontier: the partial plans that have less drop than every one that's ranked ahead of them.
import ./units { Cents }

// What one choice comes to, or several together. `pulls` counts the runs that are pulled again.
pub data Totals { cost: Cents, pulls: Int, drop: i128 }

// The choices for one run, from the thinnest wire to the thickest.
pub type Menu = List<Totals>

fn Totals.plus(self, other: Totals) -> Totals {
  Totals { cost: @cost + other.cost, pulls: @pulls + other.pulls, drop: @drop + other.drop }
}

// The best plan has the lowest rank.
fn Totals.rank(self) -> (Cents, Int, i128) { (@cost, @pulls, @drop) }

// Positions in the menus so far. Plans that begin in the same way share that part.
type Picks = nothing | after(Frozen<Picks>, Size)

fn Picks.list(self) -> List<Size> {
  :after(earlier, last) = self else return []
  var picks = earlier.list()
  picks.push(last)
  picks
}

data Partial { totals: Totals, picks: Frozen<Picks> }

// Returns a position in each menu, or none if every way exceeds `max_drop`. Of two ways with the
// same totals, it takes the one with the earlier choice in the last menu where they differ.
pub fn cheapest(menus: [Menu], max_drop: i128) -> List<Size>? {
  start = Partial { totals: Totals { cost: 0, pulls: 0, drop: 0 }, picks: Frozen.of(:nothing) }
  var frontier: List<Partial> = [start]
  for menu in menus { frontier = unbeaten(extended(frontier, menu, max_drop)) }
  (try frontier.first()).picks.list()
}

// Adds each choice to each plan. The sort is stable, so a tie leaves the earlier choice ahead.
fn extended(frontier: [Partial], menu: [Totals], max_drop: i128) -> List<Partial> {
  var longer = List<Partial>()
  for pick, choice in menu {
    for partial in frontier {
      totals = partial.totals.plus(choice)
      if totals.drop > max_drop { continue }
      longer.push(Partial { totals, picks: Frozen.of(:after(partial.picks, pick)) })
    }
  }

  longer.sort_by(partial => partial.totals.rank())
  longer
}

// However a plan is finished, one that's ranked ahead of it and has no more drop would do better.
fn unbeaten(ranked: [Partial]) -> List<Partial> {
  var kept = List<Partial>()
  for partial in ranked {
    if kept.last() is some(ahead) and ahead.totals.drop <= partial.totals.drop { continue }
    kept.push(partial)
  }

  kept
}
