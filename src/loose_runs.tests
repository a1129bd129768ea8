import server/scenarios
import ./circuit_names { CircuitName }
import ./conductors { Gauge }
import ./helpers/command { Report, expect_report, label, refused }
import ./helpers/readers { circuit_with, read_run, read_text, refused_line }
import ./helpers/samples { circuit_email, email, hall, names, run_line }
import ./problems { Problem }
import ./units { Load }

test "a run is noticed even without its commas and units" {
  expect panel_or_circuit_may_hold_run(
    each("Rn: 200 14 cu 10 A", "Run 2: 60 m; 14; AL; 10", "PS run: 200 14 10", "a 200-ft leg")
  )
  expect not panel_or_circuit_may_hold_run(
    each("Here's the home run:", "Fixed run 2: see below", "On 1/4/27 10:00, Al Ruiz wrote:")
  )
}

test "a run without its label is noticed, and small talk isn't" {
  expect panel_or_circuit_may_hold_run(
    each("Rn: 50, 12, cu, 6", "plus 40FT more", "then 50’ on", "it's all 14 AWG")
  )
  expect not panel_or_circuit_may_hold_run(
    each("", "Thanks, Al", "Suite 12A, 555-0100", "At 9 a.m., Bo wrote:", "7é")
  )
}

test "a run with no spaces doesn't pass for a tag" {
  expect panel_or_circuit_may_hold_run(
    each("200-14-cu-10", "200ft14cu10", "200 14cu10", "14/cu/10")
  )
}

test "a mistyped run is refused wherever it is" {
  typo = each(
    "Rn: 9 ft, 12, cu, 1 A",
    "Run 9 ft 12 cu 1 A",
    "PS add 40 ft to the last one",
    "Run 2: 9 #12 cu 1 A",
  )
  expect refused_line("{names}{run_line}\nThanks\n{typo}") == typo
  expect refused_line("{typo}\n{names}{run_line}") == typo
}

test "a last run with a mistyped label and no material isn't skipped" {
  typo = "Run 2: 200, #14, 10 A"
  expect refused_line("{names}{run_line}{typo}") == typo
}

test "a last run is counted or refused, however many of its parts are mistyped" {
  label = each("Run: ", "Run 2: ", "Run #2 ", "Run; ", "RUN ", "- Run: ", "Rn: ", "2) ", "")
  fields = [each("200 ft", "200", "60 m"), each("12", "#12"), each("cu", "coper", ""), "10 A"]
  line = label + fields.filter(field => not field.is_empty()).join(each(", ", ",", "; "))
  circuit = read_text("{names}{run_line}{line}{each("", ".", ", saw")}\nAl") catch _ { return }
  expect circuit.runs.size == 2
}

test "small talk and names with figures in them aren't taken for runs" {
  talk = each(
    "12 Main St, 4A, Mobile, AL 36601",
    "On Jan 4, 2027, 9 a.m., Bo wrote:",
    "Run 2 is in the attic, above room 14",
    "Circuits 12 and 14 are each on a 20 A breaker",
  )
  expect read_text("{names}{run_line}{talk}") == circuit_with(1)
  expect read_text("Panel: LP-1\nCircuit: 1,3, 30 A\n{run_line}").name.circuit == "1,3, 30 A"
}

test "a run that's joined to a name isn't lost" {
  joined = "Circuit: 12 {each("Run: 9 ft, 12, cu, 1 A", "Run: 9 12 1", "9 12 cu 1 A")}"
  expect refused_line("Panel: LP-1\n{joined}\n{run_line}") == joined
}

test "a panel may be named 2AL1" {
  expect read_text("Panel: 2AL1\nCircuit: 12\n{run_line}").name.panel == "2AL1"
}

test "a tag from a drawing can name a panel, a circuit or a run" {
  parts = [each("", "2", "LP-10"), each("AL", "CU", "L", "HA", "EM"), each("1", "12B")]
  tag = parts.filter(part => not part.is_empty()).join(each("", "-"))
  circuit = read_text("Panel: {tag}\nCircuit: {tag}\nRun: 50 ft, 12, cu, 6 A, {tag}")
  expect circuit.name == CircuitName { panel: tag, circuit: tag } and circuit.runs[0].name == tag
}

test "a run that's joined to the one before isn't lost" {
  first = "Run: 50 ft, 12, cu, 5 A{each("", ",", ", lights")}"
  second = "{each("Run: ", "")}200{each(" ft", "")}, 12, cu, 10{each(" A", "")}"
  joined = first + each(" ", "; ", "\r", "\u{2028}") + second.replace(", ", each(", ", " ", "/"))
  expect read_text("{names}{joined}") fails Problem { .. }
}

test "a name may mention one part of a run" {
  name = each(
    "two 4 ft x 2 ft troffers",
    "20 A receptacle",
    "8 ft aluminum pole",
    "12 AWG pigtail",
    "dog run: gate 2",
    "Al's office 2",
  )
  expect read_run("50 ft, 12, cu, 6 A, {name}").name == name
}

test "a second run isn't taken for a name" {
  name = each(
    "lights Run: 200 ft 14 cu 10 A",
    "lights RUN : 200 14 10",
    "200 ft 14 cu 10 A",
    "lights; 200 14 CU 10",
    "lights then 200' of #14 copper",
    "lights then 200 ft to a 10 A heater",
    "lights 14 AWG 10 amps",
  )
  expect read_run("50 ft, 12, cu, 5 A, {name}") fails :second_run
}

test "more loads aren't taken for a name" {
  expect read_run("50 ft, 12, cu, 6 A, {each("10 A + 4 A", "10 A.")}") fails :second_load
}

test "no list of loads passes for a name" (first: Load, others: List<Load>) {
  unit = each(" A", "a", " amps")
  loads = ([first] + others).map(load => "{load}{unit}").join(each(" + ", " and ", "/", " plus "))
  name = each(copy loads, "{loads}.", "({loads})", "+ {loads}", "and {loads}")
  expect read_run("50 ft, 12, cu, 6 A, {name}") fails :second_load
}

test "a room's number isn't taken for loads" {
  name = each("1A1", "2A-3", "1-2A", "101A & 102", "2A and 2B")
  expect read_run("50 ft, 12, cu, 6 A, {name}").name == name
}

// Returns the ways to write a size that tell it from any other number.
fn spellings(gauge: Gauge) -> List<Text> {
  match gauge {
    :awg(number) => ["{gauge}", "#{number}", "# {number}", "#{number} AWG"]
    :aught(count) => ["{gauge}", "{count}/0", "#{count}/0"]
    :kcmil(area) => ["{gauge}", "{area}MCM"]
  }
}

test "a size in a name is one part of a run, however it's written" (gauge: Gauge) {
  other = each("100 ft", "a 10 A heater")
  for size in spellings(gauge) {
    expect parse_gauge(size) == gauge
    expect read_run("50 ft, 12, cu, 6 A, room {size}").name == "room {size}"
    for name in [
      "{other} on {size}",
      "{size} to {other}",
      "2x{size} THHN {other}",
      "{other} ({size})",
    ] {
      expect read_run("50 ft, 12, cu, 6 A, {name}") fails :second_run
    }
  }
}

test "a number that's no wire size isn't taken for one" {
  name = "room {each("12", "#0", "#41", "#101", "#250", "#", "5/0", "11/0", "1/05", "1/2", "/0")} "
    + each("8 ft strips", "20 A outlet")
  expect read_run("50 ft, 12, cu, 6 A, {name}").name == name
}

test "one number in a name isn't both a size and a load" {
  expect read_run("50 ft, 12, cu, 6 A, apt #2A bath 1").name == "apt #2A bath 1"
}

test "a size counts with letters after it" {
  expect read_run(
    "50 ft, 12, cu, 6 A, 100 ft of {each("#14THHN", "#12/2", "#10's", "1/0xhhw")}"
  ) fails :second_run
}

test "two runs on one line make an email unreadable" with scenarios {
  runs = "50 ft, 12, cu, 5 A, lights Run: 200 ft 14 cu 10 A"
  reason = "the name may hold another run, which needs a line of its own"
  expect_report([circuit_email(1, [runs])], Report {
    unreadable: [refused(label(1), reason, "Run: {runs}")],
  })
}

test "a second run in a name isn't skipped if its size is like #14 or 1/0" with scenarios {
  emails = [
    email(hall(1, 40, "hall then 100 ft of #14 to the far light")),
    email(hall(2, 40, "hall then #14 to a 10 A heater")),
    email(hall(3, 40, "hall then 100 ft of 1/0")),
    email(hall(4, 40, "room #12")),
    email(hall(5, 40, "room #101 8 ft strips")),
  ]
  fourth = """
    Panel LP-1, circuit 4: drop within the limit
      From {label(4)}
      Run  Feeds     Length  Load  Current  Conductor      Smallest    Drop  Percent
        1  room #12   40 ft   8 A      8 A  14 AWG copper  14 AWG    1.97 V    1.64%
    """
  fifth = """
    Panel LP-1, circuit 5: drop within the limit
      From {label(5)}
      Run  Feeds                  Length  Load  Current  Conductor      Smallest    Drop  Percent
        1  room #101 8 ft strips   40 ft   8 A      8 A  14 AWG copper  14 AWG    1.97 V    1.64%
    """
  reason = "the name may hold another run, which needs a line of its own"
  run = "Run: 40 ft, 14 AWG, copper, 8 A"
  expect_report(emails, Report {
    circuits: [fourth, fifth],
    unreadable: [
      refused(label(1), reason, "{run}, hall then 100 ft of #14 to the far light"),
      refused(label(2), reason, "{run}, hall then #14 to a 10 A heater"),
      refused(label(3), reason, "{run}, hall then 100 ft of 1/0"),
    ],
  })
}
