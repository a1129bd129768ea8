import ./helpers/samples { price_header, round_rows }
import ./units { Load }

const usual_limit = Limit { voltage: 120, percent: 3 }

fn table_of(rows: Str) -> List<Conductor> { conductors.parse_table(price_header + rows, true) }

// Plans a circuit whose runs are all in the table's first conductor.
fn plan_for(rows: Str, legs: [(Length, Load)], labor: Labor = 0) -> Outcome {
  known = table_of(rows)
  runs = legs.map(((length, load)) => Run { length, conductor: known[0], load })
  plan(runs, known, usual_limit, labor)
}

// The size that each run ends up with, and then the cost in cents.
fn summary(outcome: Outcome) -> Text {
  :planned(found) = outcome else return "no plan"
  sizes = found.steps.map(step => "{step.rewired().conductor.gauge}")
  "{sizes.join(", ")}: {found.cost}"
}

test "a plan may leave a drop that's at the limit, but no more" {
  expect summary(plan_for(round_rows, [(90, 10)])) == "12 AWG: 9000"
  expect summary(plan_for(round_rows, [(90.01, 10)])) == "10 AWG: 18002"
  expect summary(plan_for(round_rows, [(360, 10)])) == "8 AWG: 144000"
  expect plan_for(round_rows, [(360.01, 10)]) is :no_wire_is_enough
}

test "labor favors pulling fewer runs" {
  expect summary(plan_for(round_rows, [(50, 0), (40, 10)])) == "12 AWG, 12 AWG: 9000"
  expect summary(plan_for(round_rows, [(50, 0), (40, 10)], 10.01)) == "10 AWG, 14 AWG: 11001"
}

test "an undersized run is pulled again, even if its drop is small" {
  expect summary(plan_for(round_rows, [(1, 5.001), (1, 15)])) == "10 AWG, 14 AWG: 200"
  expect summary(plan_for(round_rows, [(0, 20)], 45)) == "12 AWG: 4500"
  expect plan_for(round_rows, [(1, 50.001)]) is :no_wire_is_enough
}

test "each run's cost is rounded up to a cent" {
  rows = "14,cu,3,15,\n12,cu,2,20,0.001\n"
  expect summary(plan_for(rows, [(0.01, 0), (10, 0), (10.01, 16)])) == "12 AWG, 12 AWG, 12 AWG: 4"
}

test "a new wire is thicker, priced and of the same material, whatever else would do" {
  rows = "12,cu,2,20,\n{each("14,cu,1,30,1", "10,cu,1,30,", "10,al,1,30,1")}\n"
  expect plan_for(rows, [(100, 10)]) is :no_wire_is_enough
}

test "a thicker wire may be cheaper, or worse, and the table may be in any order" {
  rows = "14,cu,3,15,\n250,cu,9,90,0.1\n1/0,cu,1,15,0.1\n4/0,cu,1,30,1\n1,cu,1,30,1\n12,cu,2,20,3\n"
  expect summary(plan_for(rows, [(50, 16)])) == "1 AWG: 5000"
}

test "a circuit can have 40 runs, but no more" {
  expect plan_for(round_rows, List.filled(40, (Length(1), Load(0.5)))) is :planned(_)
  expect plan_for(round_rows, List.filled(41, (Length(1), Load(each(0.5, 99))))) is :too_many_runs
}

fn plan_with_first_closed(legs: [(Length, Load)]) -> Outcome {
  known = table_of(round_rows)
  var runs = legs.map(((length, load)) => Run { length, conductor: known[0], load })
  runs[0].name = "(closed)"
  plan(runs, known, usual_limit, 0)
}

test "the other runs make up for a closed one as far as the limit, but no further" {
  expect summary(plan_with_first_closed([(50, 0), (60, 10)])) == "14 AWG, 8 AWG: 24000"
  expect plan_with_first_closed([(50, 0), (60.01, 10)]) is :needs_closed_run
  expect plan_with_first_closed([(50, 0), (310, 10)]) is :needs_closed_run
  expect plan_with_first_closed([(50, 0), (310.01, 10)]) is :no_wire_is_enough
}

test "a closed run that's undersized leaves no plan, even if it has no length" {
  expect plan_with_first_closed([(each(0, 1), 15.001)]) is :needs_closed_run
  expect plan_with_first_closed([(1, 50.001)]) is :no_wire_is_enough
}

test "the largest lengths, loads and prices don't overflow" {
  longest: Length = 92_233_720_368_547_758.07
  rows = "14,cu,3,15,\n12,cu,0.000001,9223372036854775.807,9223372036854775.807\n"
  expect plan_for(rows, [(longest, 9_223_372_036_854_775.807)]) is :no_wire_is_enough

  known = table_of(rows)
  var runs = List.filled(40, Run { length: longest, conductor: known[0], load: 0 })
  runs[39].load = 16
  limit = Limit { voltage: 92_233_720_368_547_758.07, percent: 100 }
  labor: Labor = 92_233_720_368_547_758.07
  :planned(found) = plan(runs, known, limit, labor) else panic("the thicker wire is enough")
  expect found.cost == 40 * (85_070_591_730_234_615_847_396_907_784_232_502 + i128(labor.units))
}
