import server/scenarios
import ./helpers/command { Refusal, Report, expect_refused, expect_report, label, refused }
import ./helpers/readers { circuit_with, problem_in, read_text, refused_line }
import ./helpers/samples { body, email, hall, names, run_line }

test "the details are found between a greeting and a signature" {
  expect read_text("Hi Pat,\n\n{names}{run_line}\n{run_line}Thanks, Al\n-- \nPhone: 555-0100\n")
    == circuit_with(2)
}

test "the runs keep the order of their lines" {
  runs = read_text(
    "{names}Run: 50 ft, 12, cu, 1 A\nRun: 9 ft, 12, cu, 3 A\nRun: 70 ft, 12, cu, 2 A"
  ).runs
  expect runs.map(run => "{run.length} {run.load}") == ["50.00 1.000", "9.00 3.000", "70.00 2.000"]
}

test "a signature's dashes don't hide the runs below them" {
  expect refused_line("{names}{run_line}-- \n{run_line}") == "--"
}

test "the first bad run is the line that's reported" {
  expect refused_line("{names}{run_line}Run: 50, 12, cu, 6 A\nRun: ?\n") == "Run: 50, 12, cu, 6 A"
}

test "nothing else may come between the details" {
  stray = each("then on to the closet", "> Run: 9 ft, 12, cu, 1 A", "From: the J-box")
  expect refused_line("{names}{run_line}{stray}\n{run_line}") == stray
}

test "an email needs one panel, one circuit and a run" {
  expect refused_line("") is none
  expect refused_line("Lunch?\nAl") == "Lunch?"
  expect refused_line(names) == "Circuit: 12"
  expect refused_line("{each("Panel: LP-1", "Circuit: 12")}\n{run_line}") == run_line.trim()
  expect refused_line("Panel:\nCircuit: 12\n{run_line}") == "Panel:"
  expect refused_line("{names}{run_line}Circuit: 14\n{run_line}") == "Circuit: 14"
  expect refused_line("{names}{run_line}Panel: LP-2\n{run_line}") == "Panel: LP-2"
}

// The blank line and the signature put the last run outside the details if its label is damaged.
test "no one mistyped character makes a run disappear" {
  var text = copy "{names}{run_line}{run_line}\nAl".bytes
  text[each(0..text.size)] = each(' ', '\n', ',', ':', 'x', '0')
  circuit = read_text(text.utf8_lossy()) catch _ { return }
  expect circuit.runs.size == 2
}

test "a Load line with a figure is refused, however it's written, above or below the details" {
  label = each("Load:", "loads: ", "LOAD : ", "Loads: heater ")
  line = label + each("15 A", "1800 W", "0", "2 x 7.5A, at 10:30", "15 A at 40 ft")
  indented = each("", "\t\u{a0}") + line
  (above, below) = each(("Hi\n{indented}\n", ""), ("", "Thanks\n> Hi\n{indented}"))
  expect problem_in("{above}{names}{run_line}{below}")
    == Problem { reason: "a load must be on its Run: line", line }
}

test "a Load line is skipped if it's quoted or has no figure, and so is any other label" {
  line = each(
    "Load: see the drawing",
    "Loads:",
    "> Load: 15 A",
    "From: Pat\nSent: Monday\nLoad: 15 A",
    "Download: page 2",
    "Load center: 2",
  )
  expect read_text("{names}{run_line}{line}") == circuit_with(1)
}

test "a Load line between the details is out of place like any other" {
  reason = "this is among the details, but isn't a Panel:, Circuit: or Run: line"
  expect problem_in("{names}{run_line}Load: 15 A\n{run_line}")
    == Problem { reason, line: "Load: 15 A" }
}

test "a load on a line of its own isn't skipped" with scenarios {
  expect_report([email("{hall(3, 50)}Load: 15 A\n")], Report {
    unreadable: [refused(label(1), "a load must be on its Run: line", "Load: 15 A")],
  })
}

// The wrong line is the one between the stars, which aren't part of the email.
fn wrong_line(starred: Str, reason: Str) -> Refusal {
  [above, line, below] = starred.split('*').list() else panic("one line is starred")
  Refusal { text: "{above}{line}{below}", line, reason }
}

test "the report shows the first wrong line of an email, and says what's wrong" with scenarios {
  unlabeled = "this may be a run, but doesn't begin with Run:"
  stray_mark = "(closed) must be in a run's name, on its Run: line"
  among = "this is among the details, but isn't a Panel:, Circuit: or Run: line"
  expect_refused([
    wrong_line("{body}*Run 2: 200, #14, 10 A*", unlabeled),
    wrong_line("{body}*PS add 40 ft to it*", unlabeled),
    wrong_line("Panel: LP-1\n*Circuit: 1 at 50 ft*\n{run_line}", "a run needs a line of its own"),
    wrong_line("*Lunch?*", "there are no Panel:, Circuit: or Run: lines"),
    wrong_line("Panel: LP-1\n*Circuit: 3 (closed)*", "no Run: line follows"),
    wrong_line("*Panel: LP-1 (closed)*\nCircuit: 3", stray_mark),
    wrong_line("*The slab is (closed).*\n{names}Run: ?", stray_mark),
    wrong_line("{body}*wing (closed)*\n{run_line}", among),
    wrong_line(
      "{body}*Circuit: 5 (closed)*\n{run_line}",
      "an email gives one panel and one circuit",
    ),
    wrong_line("Panel: LP-1\n*{run_line.trim()}*", "a Circuit: line must come before the runs"),
    wrong_line("*Panel:*\nCircuit: 3\n{run_line}", "the name is missing"),
  ])
}

test "with no runs, a wrong line below the names is shown, unless the last name has a mark" {
  below = each("Load: 15 A", "Thanks (closed)")
  expect refused_line("{names}{below}") == below
  expect problem_in("Panel: LP-1\nCircuit: 3 (closed)\n{below}")
    == Problem { reason: "no Run: line follows", line: "Circuit: 3 (closed)" }
}
