// Checks one circuit's runs for voltage drop and conductor size.
import ./conductors { Conductor }
import ./drops { Point, Run }
import ./limits { Limit }

// `smallest` is none if no conductor of the run's material in the table would do.
pub data Finding { run: Run, point: Point, is_undersized: Bool, smallest: Conductor? }

// There's a finding for each run. `first_over` is the first whose drop exceeds the limit.
pub data Check { findings: List<Finding>, first_over: Size? }

pub fn Check.needs_fixing(self) -> Bool { @first_over is not none }

pub fn Check.has_fault(self) -> Bool {
  @needs_fixing() or @findings.any(finding => finding.is_undersized)
}

pub fn Check.runs(self) -> List<Run> { @findings.map(finding => finding.run) }

pub spec fn is_over_at(runs: [Run], at: Int, limit: Limit) -> Bool {
  0 <= at < runs.size and limits.exceeds(drops.drop_after(runs, at + 1), limit)
}

// Whether a point is over the limit or a run is undersized.
pub spec fn has_fault(runs: [Run], limit: Limit) -> Bool {
  any at, run in runs {
    is_over_at(runs, at, limit) or drops.current_in(runs, at) > run.conductor.ampacity.units
  }
}

// Whether every figure in a check is the right one for these runs. The points over the limit are
// exactly those from `first_over` on.
pub spec fn is_check_of(checked: Check, runs: [Run], known: [Conductor], limit: Limit) -> Bool {
  checked.findings.size == runs.size and every at in 0..runs.size {
    is_finding_at(checked.findings[at], runs, at, known)
      and is_over_at(runs, at, limit) == (checked.first_over is some(first) and first <= at)
  }
}

// A wire that would be overloaded is always flagged, and the one suggested never would be.
spec fn is_finding_at(finding: Finding, runs: [Run], at: Int, known: [Conductor]) -> Bool {
  require 0 <= at < runs.size

  current = drops.current_in(runs, at)
  finding.run == runs[at]
    and finding.point.current == current
    and finding.point.drop.value() == drops.drop_after(runs, at + 1)
    and finding.is_undersized == (current > runs[at].conductor.ampacity.units)
    and conductors.is_smallest(finding.smallest, known, runs[at].conductor.material, current)
}

pub fn check(runs: [Run], known: [Conductor], limit: Limit) -> Check {
  claim is_check_of(result, runs, known, limit)

  // The methods that sum a check up give the right answers too.
  claim result.needs_fixing() == any at in 0..runs.size { is_over_at(runs, at, limit) }
  claim result.has_fault() == has_fault(runs, limit)
  claim result.runs() == runs

  // is_check_of would allow either of two conductors that have the same size and material.
  claim every at, finding in result.findings {
    finding.smallest
      == conductors.smallest_for(known, runs[at].conductor.material, finding.point.current)
  }

  points = drops.points_along(runs)
  Check {
    findings: List.filled_by(runs.size, at => finding_for(runs[at], points[at], known)),
    first_over: points.find_where(point => limit.is_exceeded_by(point.drop)),
  }
}

fn finding_for(run: Run, point: Point, known: [Conductor]) -> Finding {
  Finding {
    run,
    point,
    is_undersized: not run.conductor.carries(point.current),
    smallest: conductors.smallest_for(known, run.conductor.material, point.current),
  }
}
