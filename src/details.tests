import server/scenarios
import ./helpers/command { Report, expect_report, label, refused }
import ./helpers/readers { circuit_with, problem_in, read_text, refused_line }
import ./helpers/samples { email, hall, names, run_line }

test "the details are found between a greeting and a signature" {
  expect read_text("Hi Pat,\n\n{names}{run_line}\n{run_line}Thanks, Al\n-- \nPhone: 555-0100\n")
    == circuit_with(2)
}

test "the runs keep the order of their lines" {
  runs = read_text(
    "{names}Run: 50 ft, 12, cu, 1 A\nRun: 9 ft, 12, cu, 3 A\nRun: 70 ft, 12, cu, 2 A"
  ).runs
  expect runs.map(run => "{run.length} {run.load}") == ["50.00 1.000", "9.00 3.000", "70.00 2.000"]
}

test "case, line endings and odd spaces don't matter" {
  expect read_text("\u{feff}CIRCUIT:12\r\n panel :\u{a0}LP-1 \r\n\trun: 50\u{a0}ft,  12, cu, 6 A")
    == circuit_with(1)
}

test "a signature's dashes don't hide the runs below them" {
  expect refused_line("{names}{run_line}-- \n{run_line}") == "--"
}

test "the first bad run is the line that's reported" {
  expect refused_line("{names}{run_line}Run: 50, 12, cu, 6 A\nRun: ?\n") == "Run: 50, 12, cu, 6 A"
}

test "nothing else may come between the details" {
  stray = each("then on to the closet", "> Run: 9 ft, 12, cu, 1 A", "From: the J-box")
  expect refused_line("{names}{run_line}{stray}\n{run_line}") == stray
}

test "an email needs one panel, one circuit and a run" {
  expect refused_line("") is none
  expect refused_line("Lunch?\nAl") == "Lunch?"
  expect refused_line(names) == "Circuit: 12"
  expect refused_line("{each("Panel: LP-1", "Circuit: 12")}\n{run_line}") == run_line.trim()
  expect refused_line("Panel:\nCircuit: 12\n{run_line}") == "Panel:"
  expect refused_line("{names}{run_line}Circuit: 14\n{run_line}") == "Circuit: 14"
  expect refused_line("{names}{run_line}Panel: LP-2\n{run_line}") == "Panel: LP-2"
}

// The blank line and the signature put the last run outside the details if its label is damaged.
test "no one mistyped character makes a run disappear" {
  var text = copy "{names}{run_line}{run_line}\nAl".bytes
  text[each(0..text.size)] = each(' ', '\n', ',', ':', 'x', '0')
  circuit = read_text(text.utf8_lossy()) catch _ { return }
  expect circuit.runs.size == 2
}

test "a Load line with a figure is refused, however it's written, above or below the details" {
  label = each("Load:", "loads: ", "LOAD : ", "Loads: heater ")
  line = label + each("15 A", "1800 W", "0", "2 x 7.5A, at 10:30", "15 A at 40 ft")
  indented = each("", "\t\u{a0}") + line
  (above, below) = each(("Hi\n{indented}\n", ""), ("", "Thanks\n> Hi\n{indented}"))
  expect problem_in("{above}{names}{run_line}{below}")
    == Problem { reason: "a load must be on its Run: line", line }
}

test "a Load line is skipped if it's quoted or has no figure, and so is any other label" {
  line = each(
    "Load: see the drawing",
    "Loads:",
    "> Load: 15 A",
    "From: Pat\nSent: Monday\nLoad: 15 A",
    "Download: page 2",
    "Load center: 2",
  )
  expect read_text("{names}{run_line}{line}") == circuit_with(1)
}

test "a Load line between the details is out of place like any other" {
  reason = "this is among the details, but isn't a Panel:, Circuit: or Run: line"
  expect problem_in("{names}{run_line}Load: 15 A\n{run_line}")
    == Problem { reason, line: "Load: 15 A" }
}

test "a load on a line of its own isn't skipped" with scenarios {
  expect_report([email("{hall(3, 50)}Load: 15 A\n")], Report {
    unreadable: [refused(label(1), "a load must be on its Run: line", "Load: 15 A")],
  })
}
