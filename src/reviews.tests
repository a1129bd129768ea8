import server/scenarios
import ./details { Circuit }
import ./drops { Run }
import ./helpers/command { Report, expect_report, label, refused, short_hall }
import ./helpers/samples { circuit_email, email, hall }
import ./problems { Problem }
import ./units { Length }

const wire = Conductor { gauge: :awg(12), material: :copper, resistance: 2, ampacity: 20 }

fn at_hour(hour: u8) -> Moment { Moment.epoch() + 1h * hour }

// The circuit is over the limit if it's longer than 90 ft.
fn readable(panel: Str, circuit: Str, hour: u8, length: Length = 10) -> Email {
  runs: List<Run> = [Run { length, conductor: wire, load: 10 }]
  name = CircuitName { panel, circuit }
  Email { sender: "al", reading: :readable(at_hour(hour), Circuit { name, runs }) }
}

fn unreadable(circuit: Str, sent: Moment?) -> Email {
  name = CircuitName { panel: "A", circuit }
  Email { sender: "al", reading: :unreadable(sent, [name], Problem { reason: "smudged" }) }
}

fn review_of(mail: [Email]) -> Review { review(mail, [wire], Limit { voltage: 120, percent: 3 }) }

test "a later email can take a circuit off the list to fix, or put it on" {
  result = review_of([
    readable("A", "1", 1, 91),
    readable("A", "2", 1, 90),
    readable("A", "1", 2, 90),
    readable("A", "2", 2, 91),
  ])
  expect result.circuits.map(checked => checked.email) == [2, 3]
  expect result.circuits_to_fix().map(checked => checked.email) == [3]
}

test "circuits are in the order of a panel schedule" {
  result = review_of([
    readable("LP-10", "1", 1),
    readable("LP-2", "10", 1),
    readable("lp-2", "9", 1),
    readable("LP-2", "1,3", 1),
  ])
  expect result.circuits.map(checked => checked.email) == [3, 2, 1, 0]
}

test "an unreadable email that may be a correction is tied to its circuit" {
  sent: Moment? = each(at_hour(6), at_hour(5), none)
  result = review_of([unreadable("1", sent), readable("A", "1", 5), unreadable("1", at_hour(1))])
  expect result.circuits[0].unread_correction == 0
}

test "one that's earlier, or about another circuit, isn't" {
  result = review_of([readable("A", "1", 5), unreadable("1", at_hour(4)), unreadable("2", none)])
  expect result.circuits[0].unread_correction is none
}

test "an unreadable correction is listed, and noted on its circuit" with scenarios {
  run = "900 ft, 13, cu, 1 A"
  reason = "the table has no conductor of that size and material"
  expect_report([email(hall(1, 40)), circuit_email(1, [run])], Report {
    circuits: [short_hall(1, label(1), unread: label(2))],
    unreadable: [refused(label(2), reason, "Run: {run}")],
  })
}
