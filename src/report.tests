import server/scenarios
import ./helpers/command { Report, expect_report, label, refused, run_on, short_hall }
import ./helpers/samples { circuit_email, email, example_table, hall, office }

test "the report shows a mark as part of the run's name" with scenarios {
  expect run_on(office(2, "home run (closed)")).stdout.contains(
    "\n    1  home run (closed)   60 ft   0 A     10 A  12 AWG copper  14 AWG    2.32 V    1.93%\n"
  )
}

test "an undersized run is listed by itself" with scenarios {
  result = run_on(circuit_email(1, ["1 ft, 14, cu, 150.5 A"]), table: example_table)
  expect result.exit_code == 1 and result.stdout.contains("none in table")
  expect result.stdout.contains(
    "Circuits to fix\n  none\n\nUndersized runs\n"
      + "  Panel LP-1, circuit 1: run 1 carries 150.5 A on wire rated 15 A\n"
  )
}

test "an email with no sender and no date is still listed" with scenarios {
  second = "email 2 (no sender, no date)"
  expect_report([email(hall(1, 40)), "From \nFrom:\n\n{hall(1, 140).lower_ascii()}"], Report {
    circuits: [short_hall(1, label(1), unread: second)],
    unreadable: [refused(second, "it needs a date, to tell which email is the latest")],
  })
}

test "an email can't put escapes on the terminal" with scenarios {
  readable = email("Panel: \u{1b}[2J\nCircuit: 1\nRun: 900 ft, 12, cu, 90 A, \u{1b}[2J")
  result = run_on(readable + readable + email("\u{1b}[2J", sender: "\u{1b}[2J"))
  expect result.stdout.contains("[2J") and not result.stdout.contains("\u{1b}")
}
