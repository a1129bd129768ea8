import server/scenarios
import ./helpers/command { expect_plans, run_on }
import ./helpers/samples { circuit_email, corrected_job, office, price_header }

test "a job with nothing to fix has no plans" with scenarios {
  sections = """
    Plans
      none

    Cost of the plans
      Labor: $0.00
      Total: $0.00
    """
  expect_plans(circuit_email(3, ["40 ft, 12, cu, 8 A"]), "--plan --labor 45", 0, sections)
}

test "a superseded email isn't planned, and labor is 0 if it's left out" with scenarios {
  sections = """
    Plans
      Panel LP-1, circuit 5: $117.60, leaving 3.49 V (2.91%)
        run 1: 45 ft, 12 AWG to 10 AWG copper, $44.10
        run 2: 40 ft, 12 AWG to 10 AWG copper, $39.20
        run 3: 35 ft, 12 AWG to 10 AWG copper, $34.30

    Cost of the plans
      10 AWG copper: 120 ft, $117.60
      Labor: $0.00
      Total: $117.60
    """
  expect_plans(corrected_job(), each("--plan", "--labor 0 --plan"), 1, sections)
}

test "only the email that's in use says which runs are closed" with scenarios {
  mailbox = office(1, "home run (closed)")
    + office(1, "home run", day: 15)
    + circuit_email(3, ["140 ft, 14 AWG, copper, 8 A, hall"])
    + circuit_email(3, ["140 ft, 14 AWG, copper, 8 A, hall (closed)"], day: 15)
    + circuit_email(3, ["about 60 ft, 12 AWG, copper, 8 A"], day: 16)
  sections = """
    Plans
      Panel LP-1, circuit 1: $88.20, leaving 3.44 V (2.86%)
        run 1: 60 ft, 12 AWG to 10 AWG copper, $58.80
        run 3: 30 ft, 12 AWG to 10 AWG copper, $29.40
      Panel LP-1, circuit 3: no plan, since a closed run would have to be pulled, may be out of date

    Cost of the plans
      10 AWG copper: 90 ft, $88.20
      Labor: $0.00
      Total: $88.20 (incomplete)
    """
  expect_plans(mailbox, "--plan", 1, sections)
}

test "a circuit of over 40 runs that's sound isn't mentioned" with scenarios {
  result = run_on(circuit_email(1, List.filled(41, "1 ft, 12, cu, 0.1 A")), "--plan")
  expect result.exit_code == 0 and result.stdout.contains("\nPlans\n  none\n")
}

test "a circuit with no plan has a warning if it may be out of date" with scenarios {
  mailbox = circuit_email(1, ["900 ft, 10, cu, 24 A"]) + circuit_email(1, ["?"], day: 15)
  expect run_on(mailbox, "--plan").stdout
    .contains("circuit 1: no plan, since no priced wire is enough, may be out of date\n")
}

test "a job's total doesn't overflow" with scenarios {
  rows = "14,cu,3,15,\n12,cu,0.000001,20,9223372036854775.807\n"
  runs = List.filled(40, "90000000000000000 ft, 14, cu, 0 A")
  mailbox = List.filled_by(60, circuit => {
    circuit_email(circuit, runs[1..] + ["90000000000000000 ft, 14, cu, 16 A"])
  })

  limit = "--volts 90000000000000000 --max-drop 3"
  dollars = "$1992248359960631574312000000000000000.00"
  expect run_on(mailbox.join(""), "--plan", price_header + rows, limit).stdout.ends_with(
    "  12 AWG copper: 216000000000000000000 ft, {dollars}\n  Labor: $0.00\n  Total: {dollars}\n"
  )
}
