import ./units { Length, Load }

const thin = Conductor { gauge: :awg(14), material: :copper, resistance: 3, ampacity: 15 }
const thick = Conductor { gauge: :awg(12), material: :copper, resistance: 2, ampacity: 20 }

fn thin_run(length: Length, load: Load) -> Run { Run { length, conductor: thin, load } }

fn checked(runs: [Run]) -> Check {
  check(runs, [thick, thin], Limit { voltage: 120, percent: 3 })
}

test "runs that are each within the limit can exceed it together" {
  // At 10 A, every 20 ft loses 1.2 V, and the limit is 3.6 V.
  link = thin_run(20, 0)
  expect not checked([link, link, thin_run(20, 10)]).needs_fixing()
  expect checked([link, link, thin_run(20.01, 10)]).first_over == 2
  expect checked([link, link, link, link, thin_run(20, 10)]).first_over == 3
}

test "a run is sized for all the loads that it feeds" {
  findings = checked([thin_run(1, 0.001), thin_run(1, 5), thin_run(1, 15)]).findings
  expect findings.map(finding => finding.is_undersized) == [true, true, false]
  expect findings.map(finding => finding.smallest) == [none, thick, thin]
}

test "an undersized run alone doesn't put a circuit on the list to fix" {
  expect not checked([thin_run(1, 100)]).needs_fixing()
}
