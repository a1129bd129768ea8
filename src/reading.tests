// These tests run the real main on emails that could lose a run, a load or a mark, or be lost.
import server/scenarios
import ./helpers/command { Report, expect_report, label, long_hall, long_hall_to_fix, refused }
import ./helpers/samples { email, hall }

test "a second run in a name isn't skipped if its size is like #14 or 1/0" with scenarios {
  emails = [
    email(hall(1, 40, "hall then 100 ft of #14 to the far light")),
    email(hall(2, 40, "hall then #14 to a 10 A heater")),
    email(hall(3, 40, "hall then 100 ft of 1/0")),
    email(hall(4, 40, "room #12")),
    email(hall(5, 40, "room #101 8 ft strips")),
  ]
  fourth = """
    Panel LP-1, circuit 4: drop within the limit
      From {label(4)}
      Run  Feeds     Length  Load  Current  Conductor      Smallest    Drop  Percent
        1  room #12   40 ft   8 A      8 A  14 AWG copper  14 AWG    1.97 V    1.64%
    """
  fifth = """
    Panel LP-1, circuit 5: drop within the limit
      From {label(5)}
      Run  Feeds                  Length  Load  Current  Conductor      Smallest    Drop  Percent
        1  room #101 8 ft strips   40 ft   8 A      8 A  14 AWG copper  14 AWG    1.97 V    1.64%
    """
  reason = "the name may hold another run, which needs a line of its own"
  run = "Run: 40 ft, 14 AWG, copper, 8 A"
  expect_report(emails, Report {
    circuits: [fourth, fifth],
    unreadable: [
      refused(label(1), reason, "{run}, hall then 100 ft of #14 to the far light"),
      refused(label(2), reason, "{run}, hall then #14 to a 10 A heater"),
      refused(label(3), reason, "{run}, hall then 100 ft of 1/0"),
    ],
  })
}

test "a mark neither hides a second load nor spoils a tag" with scenarios {
  emails = [
    email(hall(1, 140, "10 A (closed)")),
    email(hall(2, 140, "(Closed) 10 A + 4 A")),
    email(hall(3, 140, "2AL1 (closed)")),
    email(hall(4, 140, "10 A heater (closed)")),
  ]
  third = """
    Panel LP-1, circuit 3: OVER THE LIMIT
      From {label(3)}
      Run  Feeds          Length  Load  Current  Conductor      Smallest    Drop  Percent
        1  2AL1 (closed)  140 ft   8 A      8 A  14 AWG copper  14 AWG    6.88 V    5.74%  over
    """
  fourth = """
    Panel LP-1, circuit 4: OVER THE LIMIT
      From {label(4)}
      Run  Feeds                 Length  Load  Current  Conductor      Smallest    Drop  Percent
        1  10 A heater (closed)  140 ft   8 A      8 A  14 AWG copper  14 AWG    6.88 V    5.74%  over
    """
  plans = """
    Plans
      Panel LP-1, circuit 3: no plan, since a closed run would have to be pulled
      Panel LP-1, circuit 4: no plan, since a closed run would have to be pulled

    Cost of the plans
      Labor: $0.00
      Total: $0.00 (incomplete)
    """
  reason = "a run has one load, so add these together"
  expect_report(emails, Report {
    circuits: [third, fourth],
    to_fix: [long_hall_to_fix(3), long_hall_to_fix(4)],
    unreadable: [
      refused(label(1), reason, "Run: 140 ft, 14 AWG, copper, 8 A, 10 A (closed)"),
      refused(label(2), reason, "Run: 140 ft, 14 AWG, copper, 8 A, (Closed) 10 A + 4 A"),
    ],
    plans,
  })
}

const misplaced = "(closed) must be in a run's name, on its Run: line"

fn long_hall_plan(circuit: Int, warning: Str = "") -> Text {
  """
    Plans
      Panel LP-1, circuit {circuit}: $137.20, leaving 2.72 V (2.26%){warning}
        run 1: 140 ft, 14 AWG to 10 AWG copper, $137.20

    Cost of the plans
      10 AWG copper: 140 ft, $137.20
      Labor: $0.00
      Total: $137.20
    """
}

test "a mark that's off its run's line isn't lost, unless it's quoted" with scenarios {
  emails = [
    email(hall(1, 140, "home run\n(closed)")),
    email(hall(2, 140, "home run under the slab to the\neast wing (CLOSED)")),
    email("The home run is (closed) now.\n\n{hall(3, 140)}"),
    email(
      "{hall(4, 140)}\n> Write (closed) if it is.\n\nFrom: Pat\nSent: Monday\n\nIs it (closed)?\n"
    ),
  ]
  report = Report {
    circuits: [long_hall(4, label(4))],
    to_fix: [long_hall_to_fix(4)],
    unreadable: [
      refused(label(1), misplaced, "(closed)"),
      refused(label(2), misplaced, "east wing (CLOSED)"),
      refused(label(3), misplaced, "The home run is (closed) now."),
    ],
  }

  expect_report(emails, Report { ..report, plans: long_hall_plan(4) })
  expect_report(emails, report)
}

test "a mark in a circuit's name doesn't make a second circuit" with scenarios {
  correction = email(hall(3, 140).replace("Circuit: 3", "Circuit: 3 (closed)"), day: 15)
  second = label(2, day: 15)
  expect_report([email(hall(3, 140)), correction], Report {
    circuits: [long_hall(3, label(1), unread: second)],
    to_fix: [long_hall_to_fix(3)],
    unreadable: [refused(second, misplaced, "Circuit: 3 (closed)")],
    plans: long_hall_plan(3, ", may be out of date"),
  })
}
