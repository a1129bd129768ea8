import server/scenarios
import ./helpers/command { expect_plans }
import ./helpers/samples { circuit_email, corrected_job, office, price_header, round_rows }
import ./units { Load }

const usual_limit = Limit { voltage: 120, percent: 3 }

fn table_of(rows: Str) -> List<Conductor> { conductors.parse_table(price_header + rows, true) }

// Plans a circuit whose runs are all in the table's first conductor.
fn plan_for(rows: Str, legs: [(Length, Load)], labor: Labor = 0) -> Outcome {
  known = table_of(rows)
  runs = legs.map(((length, load)) => Run { length, conductor: known[0], load })
  plan(runs, known, usual_limit, labor)
}

// The size that each run ends up with, and then the cost in cents.
fn summary(outcome: Outcome) -> Text {
  :planned(found) = outcome else return "no plan"
  sizes = found.steps.map(step => "{step.rewired().conductor.gauge}")
  "{sizes.join(", ")}: {found.cost}"
}

test "a plan may leave a drop that's at the limit, but no more" {
  expect summary(plan_for(round_rows, [(90, 10)])) == "12 AWG: 9000"
  expect summary(plan_for(round_rows, [(90.01, 10)])) == "10 AWG: 18002"
  expect summary(plan_for(round_rows, [(360, 10)])) == "8 AWG: 144000"
  expect plan_for(round_rows, [(360.01, 10)]) is :no_wire_is_enough
}

test "labor favors pulling fewer runs" {
  expect summary(plan_for(round_rows, [(50, 0), (40, 10)])) == "12 AWG, 12 AWG: 9000"
  expect summary(plan_for(round_rows, [(50, 0), (40, 10)], 10.01)) == "10 AWG, 14 AWG: 11001"
}

test "an undersized run is pulled again, even if its drop is small" {
  expect summary(plan_for(round_rows, [(1, 5.001), (1, 15)])) == "10 AWG, 14 AWG: 200"
  expect summary(plan_for(round_rows, [(0, 20)], 45)) == "12 AWG: 4500"
  expect plan_for(round_rows, [(1, 50.001)]) is :no_wire_is_enough
}

test "each run's cost is rounded up to a cent" {
  rows = "14,cu,3,15,\n12,cu,2,20,0.001\n"
  expect summary(plan_for(rows, [(0.01, 0), (10, 0), (10.01, 16)])) == "12 AWG, 12 AWG, 12 AWG: 4"
}

test "a new wire is thicker, priced and of the same material, whatever else would do" {
  rows = "12,cu,2,20,\n{each("14,cu,1,30,1", "10,cu,1,30,", "10,al,1,30,1")}\n"
  expect plan_for(rows, [(100, 10)]) is :no_wire_is_enough
}

test "a thicker wire may be cheaper, or worse, and the table may be in any order" {
  rows = "14,cu,3,15,\n250,cu,9,90,0.1\n1/0,cu,1,15,0.1\n4/0,cu,1,30,1\n1,cu,1,30,1\n12,cu,2,20,3\n"
  expect summary(plan_for(rows, [(50, 16)])) == "1 AWG: 5000"
}

test "a circuit can have 40 runs, but no more" {
  expect plan_for(round_rows, List.filled(40, (Length(1), Load(0.5)))) is :planned(_)
  expect plan_for(round_rows, List.filled(41, (Length(1), Load(each(0.5, 99))))) is :too_many_runs
}

fn plan_with_first_closed(legs: [(Length, Load)]) -> Outcome {
  known = table_of(round_rows)
  var runs = legs.map(((length, load)) => Run { length, conductor: known[0], load })
  runs[0].name = "(closed)"
  plan(runs, known, usual_limit, 0)
}

test "the other runs make up for a closed one as far as the limit, but no further" {
  expect summary(plan_with_first_closed([(50, 0), (60, 10)])) == "14 AWG, 8 AWG: 24000"
  expect plan_with_first_closed([(50, 0), (60.01, 10)]) is :needs_closed_run
  expect plan_with_first_closed([(50, 0), (310, 10)]) is :needs_closed_run
  expect plan_with_first_closed([(50, 0), (310.01, 10)]) is :no_wire_is_enough
}

test "a closed run that's undersized leaves no plan, even if it has no length" {
  expect plan_with_first_closed([(each(0, 1), 15.001)]) is :needs_closed_run
  expect plan_with_first_closed([(1, 50.001)]) is :no_wire_is_enough
}

test "the largest lengths, loads and prices don't overflow" {
  longest: Length = 92_233_720_368_547_758.07
  rows = "14,cu,3,15,\n12,cu,0.000001,9223372036854775.807,9223372036854775.807\n"
  expect plan_for(rows, [(longest, 9_223_372_036_854_775.807)]) is :no_wire_is_enough

  known = table_of(rows)
  var runs = List.filled(40, Run { length: longest, conductor: known[0], load: 0 })
  runs[39].load = 16
  limit = Limit { voltage: 92_233_720_368_547_758.07, percent: 100 }
  labor: Labor = 92_233_720_368_547_758.07
  :planned(found) = plan(runs, known, limit, labor) else panic("the thicker wire is enough")
  expect found.cost == 40 * (85_070_591_730_234_615_847_396_907_784_232_502 + i128(labor.units))
}

test "a circuit is planned if some priced wire is enough" with scenarios {
  mailbox = circuit_email(14, ["900 ft, 10 AWG, copper, 24 A, gate heater"]) + circuit_email(12, [
    "50 ft, 12 AWG, copper, 0 A, junction box",
    "30 ft, 14 AWG, copper, 6 A, bench",
    "45 ft, 14 AWG, copper, 10 A, saw",
  ])
  sections = """
    Plans
      Panel LP-1, circuit 12: $296.00, leaving 3.50 V (2.92%)
        run 1: 50 ft, 12 AWG to 8 AWG copper, $132.50
        run 2: 30 ft, 14 AWG to 10 AWG copper, $74.40
        run 3: 45 ft, 14 AWG to 10 AWG copper, $89.10
      Panel LP-1, circuit 14: no plan, since no priced wire is enough

    Cost of the plans
      10 AWG copper: 75 ft, $73.50
      8 AWG copper: 50 ft, $87.50
      Labor: $135.00
      Total: $296.00 (incomplete)
    """
  expect_plans(mailbox, "--plan --labor 45", 1, sections)
}

test "with labor, it's cheaper to pull fewer runs in thicker wire" with scenarios {
  sections = """
    Plans
      Panel LP-1, circuit 5: $252.25, leaving 3.49 V (2.91%)
        run 2: 40 ft, 12 AWG to 8 AWG copper, $130.50
        run 3: 35 ft, 12 AWG to 8 AWG copper, $121.75

    Cost of the plans
      8 AWG copper: 75 ft, $131.25
      Labor: $121.00
      Total: $252.25
    """
  expect_plans(corrected_job(), "--plan --labor 60.5", 1, sections)
}

test "undersized runs are pulled again in a wire that has a price" with scenarios {
  rows = "2/0,aluminum,0.159,135,3.125\n1/0,aluminum,0.201,120,\n2,aluminum,0.319,90,1.8\n"
    + "8,copper,0.778,50,1.75\n10,copper,1.21,30,0.981\n12,copper,1.93,20,\n"
    + "14,copper,3.07,15,0.42\n"
  mailbox = circuit_email(1, ["20 ft, 2 AWG, aluminum, 100 A, kiln"])
    + circuit_email(2, ["10.5 ft, 14, cu, 0 A", "10.5 ft, 14, cu, 10 A", "5 ft, 12, cu, 8 A"])
    + circuit_email(10, ["12 ft, 10 AWG, copper, 40 A, range"])
  sections = """
    Plans
      Panel LP-1, circuit 1: $107.50, leaving 0.64 V (0.53%)
        run 1: 20 ft, 2 AWG to 2/0 AWG aluminum, $107.50
      Panel LP-1, circuit 2: $110.62, leaving 1.07 V (0.90%)
        run 1: 10.5 ft, 14 AWG to 10 AWG copper, $55.31
        run 2: 10.5 ft, 14 AWG to 10 AWG copper, $55.31
      Panel LP-1, circuit 10: $66.00, leaving 0.75 V (0.63%)
        run 1: 12 ft, 10 AWG to 8 AWG copper, $66.00

    Cost of the plans
      10 AWG copper: 21 ft, $20.62
      8 AWG copper: 12 ft, $21.00
      2/0 AWG aluminum: 20 ft, $62.50
      Labor: $180.00
      Total: $284.12
    """
  expect_plans(mailbox, "--plan --labor 45", 1, sections, rows)
}

test "ties go to fewer runs, then to less drop, then to thinner wire further out" with scenarios {
  mailbox = circuit_email(1, ["30 ft, 12, cu, 0 A", "30 ft, 12, cu, 0 A", "60 ft, 12, cu, 10 A"])
    + circuit_email(2, ["50 ft, 12, cu, 4 A", "50 ft, 12, cu, 8 A"])
    + circuit_email(3, ["50 ft, 12, cu, 0 A", "50 ft, 12, cu, 10 A"])
    + circuit_email(4, ["0 ft, 14, cu, 18 A"])
  sections = """
    Plans
      Panel LP-1, circuit 1: $120.00, leaving 3.60 V (3.00%)
        run 3: 60 ft, 12 AWG to 10 AWG copper, $120.00
      Panel LP-1, circuit 2: $100.00, leaving 2.80 V (2.34%)
        run 1: 50 ft, 12 AWG to 10 AWG copper, $100.00
      Panel LP-1, circuit 3: $100.00, leaving 3.00 V (2.50%)
        run 1: 50 ft, 12 AWG to 10 AWG copper, $100.00
      Panel LP-1, circuit 4: $0.00, leaving 0.00 V (0.00%)
        run 1: 0 ft, 14 AWG to 12 AWG copper, $0.00

    Cost of the plans
      12 AWG copper: 0 ft, $0.00
      10 AWG copper: 160 ft, $320.00
      Labor: $0.00
      Total: $320.00
    """
  expect_plans(mailbox, "--plan", 1, sections, round_rows)
}

test "40 runs are planned, even if they may be out of date, and 41 aren't" with scenarios {
  lengths = "110 11 12 6 14 11 6 9 7 12 9 14 6 7 16 15 15 12 9 14 10 8 7 10 16 7 15 9 7 7 6 9 "
    + "16 12 13 13 10 8 9 15 8"
  loads = "0.3 0.2 0.45 0.2 0.2 0.45 0.45 0.2 0.3 0.2 0.2 0.3 0.45 0.2 0.45 0.2 0.45 0.2 0.2 "
    + "0.2 0.3 0.45 0.45 0.45 0.2 0.45 0.45 0.3 0.45 0.45 0.45 0.3 0.45 0.3 0.45 0.3 0.2 "
    + "0.45 0.2 0.3 0.3"
  amps = loads.words().list()
  var runs = List<Text>()
  for at, feet in lengths.words().list() { runs.push("{feet} ft, 12, cu, {amps[at]} A") }
  mailbox = circuit_email(7, runs[..40].map(run => run[..]))
    + circuit_email(9, runs.map(run => run[..]))
    + circuit_email(7, ["about 60 ft, 12 AWG, copper, 8 A"], day: 15)
  sections = """
    Plans
      Panel LP-1, circuit 7: $2089.30, leaving 3.60 V (3.00%), may be out of date
        run 1: 110 ft, 12 AWG to 4 AWG copper, $482.00
        run 2: 11 ft, 12 AWG to 4 AWG copper, $66.20
        run 3: 12 ft, 12 AWG to 4 AWG copper, $70.40
        run 4: 6 ft, 12 AWG to 4 AWG copper, $45.20
        run 5: 14 ft, 12 AWG to 4 AWG copper, $78.80
        run 6: 11 ft, 12 AWG to 4 AWG copper, $66.20
        run 7: 6 ft, 12 AWG to 4 AWG copper, $45.20
        run 8: 9 ft, 12 AWG to 4 AWG copper, $57.80
        run 9: 7 ft, 12 AWG to 4 AWG copper, $49.40
        run 10: 12 ft, 12 AWG to 4 AWG copper, $70.40
        run 11: 9 ft, 12 AWG to 4 AWG copper, $57.80
        run 12: 14 ft, 12 AWG to 4 AWG copper, $78.80
        run 13: 6 ft, 12 AWG to 4 AWG copper, $45.20
        run 14: 7 ft, 12 AWG to 4 AWG copper, $49.40
        run 15: 16 ft, 12 AWG to 4 AWG copper, $87.20
        run 16: 15 ft, 12 AWG to 4 AWG copper, $83.00
        run 17: 15 ft, 12 AWG to 6 AWG copper, $60.50
        run 18: 12 ft, 12 AWG to 6 AWG copper, $52.40
        run 19: 9 ft, 12 AWG to 6 AWG copper, $44.30
        run 20: 14 ft, 12 AWG to 4 AWG copper, $78.80
        run 21: 10 ft, 12 AWG to 6 AWG copper, $47.00
        run 22: 8 ft, 12 AWG to 6 AWG copper, $41.60
        run 23: 7 ft, 12 AWG to 6 AWG copper, $38.90
        run 24: 10 ft, 12 AWG to 6 AWG copper, $47.00
        run 25: 16 ft, 12 AWG to 6 AWG copper, $63.20
        run 26: 7 ft, 12 AWG to 6 AWG copper, $38.90
        run 27: 15 ft, 12 AWG to 6 AWG copper, $60.50
        run 28: 9 ft, 12 AWG to 6 AWG copper, $44.30
        run 29: 7 ft, 12 AWG to 6 AWG copper, $38.90
      Panel LP-1, circuit 9: no plan, since it has over 40 runs

    Cost of the plans
      6 AWG copper: 125 ft, $337.50
      4 AWG copper: 279 ft, $1171.80
      Labor: $580.00
      Total: $2089.30 (incomplete)
    """
  expect_plans(mailbox, "--plan --labor 20", 1, sections)
}

test "a closed run keeps its wire, and the others make up for it" with scenarios {
  mailbox = office(1, each("home run", "closed office", "enclosed porch")) + office(
    2,
    each(
      "home run (closed)",
      "(closed)",
      "(CLOSED) slab",
      "home run under the slab to the east wing (Closed)",
    ),
  )
  sections = """
    Plans
      Panel LP-1, circuit 1: $150.00, leaving 3.18 V (2.65%)
        run 1: 60 ft, 12 AWG to 8 AWG copper, $150.00
      Panel LP-1, circuit 2: $153.00, leaving 3.41 V (2.84%)
        run 2: 40 ft, 12 AWG to 6 AWG copper, $153.00

    Cost of the plans
      8 AWG copper: 60 ft, $105.00
      6 AWG copper: 40 ft, $108.00
      Labor: $90.00
      Total: $303.00
    """
  expect_plans(mailbox, "--plan --labor 45", 1, sections)
}

test "a closed run may lose its place in a tie, and needs no plan if it's sound" with scenarios {
  mailbox = circuit_email(1, [
    "30 ft, 12, cu, 0 A",
    "30 ft, 12, cu, 0 A",
    "60 ft, 12, cu, 10 A, (closed)",
  ]) + circuit_email(2, ["40 ft, 12, cu, 8 A, (closed)"])
  sections = """
    Plans
      Panel LP-1, circuit 1: $120.00, leaving 3.60 V (3.00%)
        run 1: 30 ft, 12 AWG to 10 AWG copper, $60.00
        run 2: 30 ft, 12 AWG to 10 AWG copper, $60.00

    Cost of the plans
      10 AWG copper: 60 ft, $120.00
      Labor: $0.00
      Total: $120.00
    """
  expect_plans(mailbox, "--plan", 1, sections, round_rows)
}

test "a closed run is blamed only if there would be a plan without the marks" with scenarios {
  mailbox = circuit_email(12, [
    "50 ft, 12 AWG, copper, 0 A, junction box (closed)",
    "30 ft, 14 AWG, copper, 6 A, bench",
    "45 ft, 14 AWG, copper, 10 A, saw",
  ])
    + circuit_email(14, ["900 ft, 10 AWG, copper, 24 A, gate heater (closed)"])
    + circuit_email(16, ["20 ft, 10, cu, 0 A, slab (closed)", "10 ft, 14, cu, 18 A, kiln"])
  sections = """
    Plans
      Panel LP-1, circuit 12: no plan, since a closed run would have to be pulled
      Panel LP-1, circuit 14: no plan, since no priced wire is enough
      Panel LP-1, circuit 16: $51.10, leaving 1.57 V (1.31%)
        run 2: 10 ft, 14 AWG to 12 AWG copper, $51.10

    Cost of the plans
      12 AWG copper: 10 ft, $6.10
      Labor: $45.00
      Total: $51.10 (incomplete)
    """
  expect_plans(mailbox, "--plan --labor 45", 1, sections)
}

test "closed runs count toward the 40" with scenarios {
  runs = List.filled_by(41, at => {
    if at == 0 { "110 ft, 12, cu, 0.3 A, (closed)" } else { "10 ft, 12, cu, 0.3 A" }
  })

  sections = """
    Plans
      Panel LP-1, circuit 9: no plan, since it has over 40 runs

    Cost of the plans
      Labor: $0.00
      Total: $0.00 (incomplete)
    """
  expect_plans(circuit_email(9, runs), "--plan --labor 20", 1, sections)
}
