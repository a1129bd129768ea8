// These tests run the real main with --plan, on a simulated machine.
import server/scenarios
import ./helpers/command { expect_plans, run_on }
import ./helpers/samples { circuit_email, price_header, round_rows }

test "a circuit is planned if some priced wire is enough" with scenarios {
  mailbox = circuit_email(14, ["900 ft, 10 AWG, copper, 24 A, gate heater"]) + circuit_email(12, [
    "50 ft, 12 AWG, copper, 0 A, junction box",
    "30 ft, 14 AWG, copper, 6 A, bench",
    "45 ft, 14 AWG, copper, 10 A, saw",
  ])
  sections = """
    Plans
      Panel LP-1, circuit 12: $296.00, leaving 3.50 V (2.92%)
        run 1: 50 ft, 12 AWG to 8 AWG copper, $132.50
        run 2: 30 ft, 14 AWG to 10 AWG copper, $74.40
        run 3: 45 ft, 14 AWG to 10 AWG copper, $89.10
      Panel LP-1, circuit 14: no plan, since no priced wire is enough

    Cost of the plans
      10 AWG copper: 75 ft, $73.50
      8 AWG copper: 50 ft, $87.50
      Labor: $135.00
      Total: $296.00 (incomplete)
    """
  expect_plans(mailbox, "--plan --labor 45", 1, sections)
}

fn corrected_job() -> Text {
  circuit_email(3, ["140 ft, 14 AWG, copper, 8 A"])
    + circuit_email(3, ["140 ft, 10 AWG, copper, 8 A"], day: 15)
    + circuit_email(5, ["45 ft, 12, cu, 0 A", "40 ft, 12, cu, 0 A", "35 ft, 12, cu, 12 A, copier"])
}

test "a superseded email isn't planned, and labor is 0 if it's left out" with scenarios {
  sections = """
    Plans
      Panel LP-1, circuit 5: $117.60, leaving 3.49 V (2.91%)
        run 1: 45 ft, 12 AWG to 10 AWG copper, $44.10
        run 2: 40 ft, 12 AWG to 10 AWG copper, $39.20
        run 3: 35 ft, 12 AWG to 10 AWG copper, $34.30

    Cost of the plans
      10 AWG copper: 120 ft, $117.60
      Labor: $0.00
      Total: $117.60
    """
  expect_plans(corrected_job(), each("--plan", "--labor 0 --plan"), 1, sections)
}

test "with labor, it's cheaper to pull fewer runs in thicker wire" with scenarios {
  sections = """
    Plans
      Panel LP-1, circuit 5: $252.25, leaving 3.49 V (2.91%)
        run 2: 40 ft, 12 AWG to 8 AWG copper, $130.50
        run 3: 35 ft, 12 AWG to 8 AWG copper, $121.75

    Cost of the plans
      8 AWG copper: 75 ft, $131.25
      Labor: $121.00
      Total: $252.25
    """
  expect_plans(corrected_job(), "--plan --labor 60.5", 1, sections)
}

test "undersized runs are pulled again in a wire that has a price" with scenarios {
  rows = "2/0,aluminum,0.159,135,3.125\n1/0,aluminum,0.201,120,\n2,aluminum,0.319,90,1.8\n"
    + "8,copper,0.778,50,1.75\n10,copper,1.21,30,0.981\n12,copper,1.93,20,\n"
    + "14,copper,3.07,15,0.42\n"
  mailbox = circuit_email(1, ["20 ft, 2 AWG, aluminum, 100 A, kiln"])
    + circuit_email(2, ["10.5 ft, 14, cu, 0 A", "10.5 ft, 14, cu, 10 A", "5 ft, 12, cu, 8 A"])
    + circuit_email(10, ["12 ft, 10 AWG, copper, 40 A, range"])
  sections = """
    Plans
      Panel LP-1, circuit 1: $107.50, leaving 0.64 V (0.53%)
        run 1: 20 ft, 2 AWG to 2/0 AWG aluminum, $107.50
      Panel LP-1, circuit 2: $110.62, leaving 1.07 V (0.90%)
        run 1: 10.5 ft, 14 AWG to 10 AWG copper, $55.31
        run 2: 10.5 ft, 14 AWG to 10 AWG copper, $55.31
      Panel LP-1, circuit 10: $66.00, leaving 0.75 V (0.63%)
        run 1: 12 ft, 10 AWG to 8 AWG copper, $66.00

    Cost of the plans
      10 AWG copper: 21 ft, $20.62
      8 AWG copper: 12 ft, $21.00
      2/0 AWG aluminum: 20 ft, $62.50
      Labor: $180.00
      Total: $284.12
    """
  expect_plans(mailbox, "--plan --labor 45", 1, sections, rows)
}

test "ties go to fewer runs, then to less drop, then to thinner wire further out" with scenarios {
  mailbox = circuit_email(1, ["30 ft, 12, cu, 0 A", "30 ft, 12, cu, 0 A", "60 ft, 12, cu, 10 A"])
    + circuit_email(2, ["50 ft, 12, cu, 4 A", "50 ft, 12, cu, 8 A"])
    + circuit_email(3, ["50 ft, 12, cu, 0 A", "50 ft, 12, cu, 10 A"])
    + circuit_email(4, ["0 ft, 14, cu, 18 A"])
  sections = """
    Plans
      Panel LP-1, circuit 1: $120.00, leaving 3.60 V (3.00%)
        run 3: 60 ft, 12 AWG to 10 AWG copper, $120.00
      Panel LP-1, circuit 2: $100.00, leaving 2.80 V (2.34%)
        run 1: 50 ft, 12 AWG to 10 AWG copper, $100.00
      Panel LP-1, circuit 3: $100.00, leaving 3.00 V (2.50%)
        run 1: 50 ft, 12 AWG to 10 AWG copper, $100.00
      Panel LP-1, circuit 4: $0.00, leaving 0.00 V (0.00%)
        run 1: 0 ft, 14 AWG to 12 AWG copper, $0.00

    Cost of the plans
      12 AWG copper: 0 ft, $0.00
      10 AWG copper: 160 ft, $320.00
      Labor: $0.00
      Total: $320.00
    """
  expect_plans(mailbox, "--plan", 1, sections, round_rows)
}

test "a job with nothing to fix has no plans" with scenarios {
  sections = """
    Plans
      none

    Cost of the plans
      Labor: $0.00
      Total: $0.00
    """
  expect_plans(circuit_email(3, ["40 ft, 12, cu, 8 A"]), "--plan --labor 45", 0, sections)
}

test "40 runs are planned, even if they may be out of date, and 41 aren't" with scenarios {
  lengths = "110 11 12 6 14 11 6 9 7 12 9 14 6 7 16 15 15 12 9 14 10 8 7 10 16 7 15 9 7 7 6 9 "
    + "16 12 13 13 10 8 9 15 8"
  loads = "0.3 0.2 0.45 0.2 0.2 0.45 0.45 0.2 0.3 0.2 0.2 0.3 0.45 0.2 0.45 0.2 0.45 0.2 0.2 "
    + "0.2 0.3 0.45 0.45 0.45 0.2 0.45 0.45 0.3 0.45 0.45 0.45 0.3 0.45 0.3 0.45 0.3 0.2 "
    + "0.45 0.2 0.3 0.3"
  amps = loads.words().list()
  var runs = List<Text>()
  for at, feet in lengths.words().list() { runs.push("{feet} ft, 12, cu, {amps[at]} A") }
  mailbox = circuit_email(7, runs[..40].map(run => run[..]))
    + circuit_email(9, runs.map(run => run[..]))
    + circuit_email(7, ["about 60 ft, 12 AWG, copper, 8 A"], day: 15)
  sections = """
    Plans
      Panel LP-1, circuit 7: $2089.30, leaving 3.60 V (3.00%), may be out of date
        run 1: 110 ft, 12 AWG to 4 AWG copper, $482.00
        run 2: 11 ft, 12 AWG to 4 AWG copper, $66.20
        run 3: 12 ft, 12 AWG to 4 AWG copper, $70.40
        run 4: 6 ft, 12 AWG to 4 AWG copper, $45.20
        run 5: 14 ft, 12 AWG to 4 AWG copper, $78.80
        run 6: 11 ft, 12 AWG to 4 AWG copper, $66.20
        run 7: 6 ft, 12 AWG to 4 AWG copper, $45.20
        run 8: 9 ft, 12 AWG to 4 AWG copper, $57.80
        run 9: 7 ft, 12 AWG to 4 AWG copper, $49.40
        run 10: 12 ft, 12 AWG to 4 AWG copper, $70.40
        run 11: 9 ft, 12 AWG to 4 AWG copper, $57.80
        run 12: 14 ft, 12 AWG to 4 AWG copper, $78.80
        run 13: 6 ft, 12 AWG to 4 AWG copper, $45.20
        run 14: 7 ft, 12 AWG to 4 AWG copper, $49.40
        run 15: 16 ft, 12 AWG to 4 AWG copper, $87.20
        run 16: 15 ft, 12 AWG to 4 AWG copper, $83.00
        run 17: 15 ft, 12 AWG to 6 AWG copper, $60.50
        run 18: 12 ft, 12 AWG to 6 AWG copper, $52.40
        run 19: 9 ft, 12 AWG to 6 AWG copper, $44.30
        run 20: 14 ft, 12 AWG to 4 AWG copper, $78.80
        run 21: 10 ft, 12 AWG to 6 AWG copper, $47.00
        run 22: 8 ft, 12 AWG to 6 AWG copper, $41.60
        run 23: 7 ft, 12 AWG to 6 AWG copper, $38.90
        run 24: 10 ft, 12 AWG to 6 AWG copper, $47.00
        run 25: 16 ft, 12 AWG to 6 AWG copper, $63.20
        run 26: 7 ft, 12 AWG to 6 AWG copper, $38.90
        run 27: 15 ft, 12 AWG to 6 AWG copper, $60.50
        run 28: 9 ft, 12 AWG to 6 AWG copper, $44.30
        run 29: 7 ft, 12 AWG to 6 AWG copper, $38.90
      Panel LP-1, circuit 9: no plan, since it has over 40 runs

    Cost of the plans
      6 AWG copper: 125 ft, $337.50
      4 AWG copper: 279 ft, $1171.80
      Labor: $580.00
      Total: $2089.30 (incomplete)
    """
  expect_plans(mailbox, "--plan --labor 20", 1, sections)
}

fn office(circuit: Int, home_run: Str, day: Int = 14) -> Text {
  first = "60 ft, 12 AWG, copper, 0 A, {home_run}"
  circuit_email(circuit, [first, "40 ft, 12, cu, 4 A, desks", "30 ft, 12, cu, 6 A, copier"], day)
}

test "a closed run keeps its wire, and the others make up for it" with scenarios {
  mailbox = office(1, each("home run", "closed office", "enclosed porch")) + office(
    2,
    each(
      "home run (closed)",
      "(closed)",
      "(CLOSED) slab",
      "home run under the slab to the east wing (Closed)",
    ),
  )
  sections = """
    Plans
      Panel LP-1, circuit 1: $150.00, leaving 3.18 V (2.65%)
        run 1: 60 ft, 12 AWG to 8 AWG copper, $150.00
      Panel LP-1, circuit 2: $153.00, leaving 3.41 V (2.84%)
        run 2: 40 ft, 12 AWG to 6 AWG copper, $153.00

    Cost of the plans
      8 AWG copper: 60 ft, $105.00
      6 AWG copper: 40 ft, $108.00
      Labor: $90.00
      Total: $303.00
    """
  expect_plans(mailbox, "--plan --labor 45", 1, sections)
}

test "the report shows a mark as part of the run's name" with scenarios {
  expect run_on(office(2, "home run (closed)")).stdout.contains(
    "\n    1  home run (closed)   60 ft   0 A     10 A  12 AWG copper  14 AWG    2.32 V    1.93%\n"
  )
}

test "a closed run may lose its place in a tie, and needs no plan if it's sound" with scenarios {
  mailbox = circuit_email(1, [
    "30 ft, 12, cu, 0 A",
    "30 ft, 12, cu, 0 A",
    "60 ft, 12, cu, 10 A, (closed)",
  ]) + circuit_email(2, ["40 ft, 12, cu, 8 A, (closed)"])
  sections = """
    Plans
      Panel LP-1, circuit 1: $120.00, leaving 3.60 V (3.00%)
        run 1: 30 ft, 12 AWG to 10 AWG copper, $60.00
        run 2: 30 ft, 12 AWG to 10 AWG copper, $60.00

    Cost of the plans
      10 AWG copper: 60 ft, $120.00
      Labor: $0.00
      Total: $120.00
    """
  expect_plans(mailbox, "--plan", 1, sections, round_rows)
}

test "a closed run is blamed only if there would be a plan without the marks" with scenarios {
  mailbox = circuit_email(12, [
    "50 ft, 12 AWG, copper, 0 A, junction box (closed)",
    "30 ft, 14 AWG, copper, 6 A, bench",
    "45 ft, 14 AWG, copper, 10 A, saw",
  ])
    + circuit_email(14, ["900 ft, 10 AWG, copper, 24 A, gate heater (closed)"])
    + circuit_email(16, ["20 ft, 10, cu, 0 A, slab (closed)", "10 ft, 14, cu, 18 A, kiln"])
  sections = """
    Plans
      Panel LP-1, circuit 12: no plan, since a closed run would have to be pulled
      Panel LP-1, circuit 14: no plan, since no priced wire is enough
      Panel LP-1, circuit 16: $51.10, leaving 1.57 V (1.31%)
        run 2: 10 ft, 14 AWG to 12 AWG copper, $51.10

    Cost of the plans
      12 AWG copper: 10 ft, $6.10
      Labor: $45.00
      Total: $51.10 (incomplete)
    """
  expect_plans(mailbox, "--plan --labor 45", 1, sections)
}

test "only the email that's in use says which runs are closed" with scenarios {
  mailbox = office(1, "home run (closed)")
    + office(1, "home run", day: 15)
    + circuit_email(3, ["140 ft, 14 AWG, copper, 8 A, hall"])
    + circuit_email(3, ["140 ft, 14 AWG, copper, 8 A, hall (closed)"], day: 15)
    + circuit_email(3, ["about 60 ft, 12 AWG, copper, 8 A"], day: 16)
  sections = """
    Plans
      Panel LP-1, circuit 1: $88.20, leaving 3.44 V (2.86%)
        run 1: 60 ft, 12 AWG to 10 AWG copper, $58.80
        run 3: 30 ft, 12 AWG to 10 AWG copper, $29.40
      Panel LP-1, circuit 3: no plan, since a closed run would have to be pulled, may be out of date

    Cost of the plans
      10 AWG copper: 90 ft, $88.20
      Labor: $0.00
      Total: $88.20 (incomplete)
    """
  expect_plans(mailbox, "--plan", 1, sections)
}

test "closed runs count toward the 40" with scenarios {
  runs = List.filled_by(41, at => {
    if at == 0 { "110 ft, 12, cu, 0.3 A, (closed)" } else { "10 ft, 12, cu, 0.3 A" }
  })

  sections = """
    Plans
      Panel LP-1, circuit 9: no plan, since it has over 40 runs

    Cost of the plans
      Labor: $0.00
      Total: $0.00 (incomplete)
    """
  expect_plans(circuit_email(9, runs), "--plan --labor 20", 1, sections)
}

test "a job's total doesn't overflow" with scenarios {
  rows = "14,cu,3,15,\n12,cu,0.000001,20,9223372036854775.807\n"
  runs = List.filled(40, "90000000000000000 ft, 14, cu, 0 A")
  mailbox = List.filled_by(60, circuit => {
    circuit_email(circuit, runs[1..] + ["90000000000000000 ft, 14, cu, 16 A"])
  })

  limit = "--volts 90000000000000000 --max-drop 3"
  dollars = "$1992248359960631574312000000000000000.00"
  expect run_on(mailbox.join(""), "--plan", price_header + rows, limit).stdout.ends_with(
    "  12 AWG copper: 216000000000000000000 ft, {dollars}\n  Labor: $0.00\n  Total: {dollars}\n"
  )
}

test "a circuit with no plan is marked if it may be out of date" with scenarios {
  mailbox = circuit_email(1, ["900 ft, 10, cu, 24 A"]) + circuit_email(1, ["?"], day: 15)
  expect run_on(mailbox, "--plan").stdout
    .contains("circuit 1: no plan, since no priced wire is enough, may be out of date\n")
}

test "a circuit of over 40 runs that's sound isn't mentioned" with scenarios {
  result = run_on(circuit_email(1, List.filled(41, "1 ft, 12, cu, 0.1 A")), "--plan")
  expect result.exit_code == 0 and result.stdout.contains("\nPlans\n  none\n")
}

test "a missing column or a bad price refuses the table, but only with --plan" with scenarios {
  table =
    each("size,material,ohms_per_kft,ampacity\n12,cu,1.93,20\n", "{price_header}12,cu,1.93,20,0\n")
  mailbox = circuit_email(3, ["40 ft, 12 AWG, copper, 8 A"])
  expect run_on(mailbox, "", table).exit_code == 0
  result = run_on(mailbox, "--plan", table)
  expect result.exit_code == 2 and result.stdout == "" and result.stderr.contains("price_per_ft")
}

test "the labor is checked, and needs --plan" with scenarios {
  options = each(
    "--labor 45",
    "--labor 0",
    "--plan --labor -1",
    "--plan --labor 1.005",
    "--plan --labor $45",
    "--plan --labor",
  )
  result = run_on("", options)
  expect result.exit_code == 2 and result.stdout == "" and result.stderr.contains("--labor")
}
