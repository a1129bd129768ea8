import server/scenarios
import ./helpers/command { Report, expect_report, label, refused, run_on, short_hall }
import ./helpers/samples { circuit_email, email, example_table, hall, office, price_header }

test "the report shows a mark as part of the run's name" with scenarios {
  expect run_on(office(2, "home run (closed)")).stdout.contains(
    "\n    1  home run (closed)   60 ft   0 A     10 A  12 AWG copper  14 AWG    2.32 V    1.93%\n"
  )
}

test "an undersized run is listed by itself" with scenarios {
  result = run_on(circuit_email(1, ["1 ft, 14, cu, 150.5 A"]), table: example_table)
  expect result.exit_code == 1 and result.stdout.contains("none in table")
  expect result.stdout.contains(
    "Circuits to fix\n  none\n\nUndersized runs\n"
      + "  Panel LP-1, circuit 1: run 1 carries 150.5 A on wire rated 15 A\n"
  )
}

test "an email with no sender and no date is still listed" with scenarios {
  second = "email 2 (no sender, no date)"
  expect_report([email(hall(1, 40)), "From \nFrom:\n\n{hall(1, 140).lower_ascii()}"], Report {
    circuits: [short_hall(1, label(1), unread: second)],
    unreadable: [refused(second, "it needs a date, to tell which email is the latest")],
  })
}

test "an email can't put escapes on the terminal" with scenarios {
  readable = email("Panel: \u{1b}[2J\nCircuit: 1\nRun: 900 ft, 12, cu, 90 A, \u{1b}[2J")
  result = run_on(readable + readable + email("\u{1b}[2J", sender: "\u{1b}[2J"))
  expect result.stdout.contains("[2J") and not result.stdout.contains("\u{1b}")
}

test "a report has its circuits in order, with each figure in its column" with scenarios {
  emails = [
    email("Panel: LP-10\nCircuit: 2\nRun: 117', #12, Cu, 10 amps\n"),
    email("Panel: LP-2\nCircuit: 10\nRun: 117.01 feet, 12, copper, 10a\n"),
    email(
      "CIRCUIT: 9\npanel : lp-2\nRun: 20 ft, 250 kcmil, aluminum, 90 A, kiln\n"
        + "Run: 10 ft, 1/0, al, 120.5 A, oven\n"
    ),
  ]
  rows = "12,copper,2,20,\n1/0,aluminum,0.201,120,\n250,aluminum,0.0847,205,\n"
  undersized = """
    Panel lp-2, circuit 9: drop within the limit
      From {label(3)}
      Run  Feeds  Length     Load  Current  Conductor           Smallest         Drop  Percent
        1  kiln    20 ft     90 A  210.5 A  250 kcmil aluminum  none in table  0.72 V    0.35%  undersized
        2  oven    10 ft  120.5 A  120.5 A  1/0 AWG aluminum    250 kcmil      1.20 V    0.58%  undersized
    """
  over = """
    Panel LP-2, circuit 10: OVER THE LIMIT
      From {label(2)}
      Run  Feeds     Length  Load  Current  Conductor      Smallest    Drop  Percent
        1         117.01 ft  10 A     10 A  12 AWG copper  12 AWG    4.69 V    2.26%  over
    """
  at_limit = """
    Panel LP-10, circuit 2: drop within the limit
      From {label(1)}
      Run  Feeds  Length  Load  Current  Conductor      Smallest    Drop  Percent
        1         117 ft  10 A     10 A  12 AWG copper  12 AWG    4.68 V    2.25%
    """
  report = Report {
    limit: "2.25% of 208 V",
    circuits: [undersized, over, at_limit],
    to_fix: ["Panel LP-2, circuit 10: over the limit from run 1, reaching 4.69 V (2.26%)"],
    undersized: [
      "Panel lp-2, circuit 9: run 1 carries 210.5 A on wire rated 205 A; "
        + "run 2 carries 120.5 A on wire rated 120 A",
    ],
  }

  expect run_on(emails.join(""), "", price_header + rows, "--volts 208 --max-drop 2.25")
    == report.result()
}
