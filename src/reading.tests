// These tests run the real main on emails that could lose a run, a load or a mark, or be lost.
import server/scenarios
import ./helpers/command { Report, expect_report, label, refused }
import ./helpers/samples { email, hall }

test "a second run in a name isn't skipped if its size is like #14 or 1/0" with scenarios {
  emails = [
    email(hall(1, 40, "hall then 100 ft of #14 to the far light")),
    email(hall(2, 40, "hall then #14 to a 10 A heater")),
    email(hall(3, 40, "hall then 100 ft of 1/0")),
    email(hall(4, 40, "room #12")),
    email(hall(5, 40, "room #101 8 ft strips")),
  ]
  fourth = """
    Panel LP-1, circuit 4: drop within the limit
      From {label(4)}
      Run  Feeds     Length  Load  Current  Conductor      Smallest    Drop  Percent
        1  room #12   40 ft   8 A      8 A  14 AWG copper  14 AWG    1.97 V    1.64%
    """
  fifth = """
    Panel LP-1, circuit 5: drop within the limit
      From {label(5)}
      Run  Feeds                  Length  Load  Current  Conductor      Smallest    Drop  Percent
        1  room #101 8 ft strips   40 ft   8 A      8 A  14 AWG copper  14 AWG    1.97 V    1.64%
    """
  reason = "the name may hold another run, which needs a line of its own"
  run = "Run: 40 ft, 14 AWG, copper, 8 A"
  expect_report(emails, Report {
    circuits: [fourth, fifth],
    unreadable: [
      refused(label(1), reason, "{run}, hall then 100 ft of #14 to the far light"),
      refused(label(2), reason, "{run}, hall then #14 to a 10 A heater"),
      refused(label(3), reason, "{run}, hall then 100 ft of 1/0"),
    ],
  })
}
