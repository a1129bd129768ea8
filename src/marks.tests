import server/scenarios
import ./circuit_names { circuits_named_in }
import ./conductors
import ./drops { Run }
import ./helpers/command { Report, expect_report, label, long_hall, long_hall_to_fix, refused }
import ./helpers/readers { circuit_with, problem_in, read_run, read_text }
import ./helpers/samples { email, hall, names, price_header, round_rows, run_line }
import ./limits { Limit }
import ./plans
import ./problems { Problem }
import ./quotes { own_lines }
import ./run_lines { RunError }

// Whether a plan leaves a run of this name alone, though it's undersized.
fn closes_run(name: Str) -> Bool {
  known = conductors.parse_table(price_header + round_rows, with_prices: true)
  run = Run { length: 1, conductor: known[0], load: 16, name }
  plans.plan([run], known, Limit { voltage: 120, percent: 3 }, 0) is :needs_closed_run
}

test "the mark may be anywhere in a name, in any case" {
  name =
    each("(closed)", "slab(cLoSeD)east", "((closed))", "café (CLOSED)", "(clo\u{ad}sed\u{200b})")
  expect has_mark(name) and closes_run(name)
}

test "the mark needs its parentheses, with nothing else in them" {
  name =
    each("", "closed", "(closed", "closed)", "( closed )", "(not closed)", "[closed]", "(clösed)")
  expect not (has_mark(name) or closes_run(name))
}

test without_marks {
  "Hall (east)"                          => "Hall (east)"
  "(closed)"                             => ""
  "Hall (CLOSED) east (closed)"          => "Hall east"
  "((closed) café)(clo\u{ad}sed)(closed" => "( café)(closed"
  "( closed ) closed)"                   => "( closed ) closed)"
}

table NamePiece | text: Str {
  space         | " "
  invisible     | "\u{200b}"
  word          | "hall"
  plus          | "+"
  number        | "2"
  load          | "10 A"
  length        | "8 ft"
  size          | "#14"
  material      | "AL"
  tag           | "2AL1"
  label         | "run:"
  half_mark     | "(closed"
}

fn refusal_of(name: Str) -> RunError? {
  _ = read_run("50 ft, 12, cu, 6 A, {name}") catch e { return e }
  none
}

// Most long names would be refused with or without the mark, so these are short.
test "a mark never changes whether a run is read, wherever it is in the name" (
  pieces: [NamePiece?; 4],
) {
  name = pieces.map(piece => piece?.text else "").join("")
  mark = each("(closed)", "(CLOSED)(Closed)", "(clo\u{ad}sed)")
  expect refusal_of("{name} {mark}") == refusal_of(name)
  expect refusal_of("{mark} {name}") == refusal_of(name)
  for at in 0..=name.size {
    if not name.is_boundary(at) { continue }
    expect refusal_of("{name[..at]}{mark}{name[at..]}") == refusal_of(name)
  }
}

test "a mark neither hides a second load nor spoils a tag" with scenarios {
  emails = [
    email(hall(1, 140, "10 A (closed)")),
    email(hall(2, 140, "(Closed) 10 A + 4 A")),
    email(hall(3, 140, "2AL1 (closed)")),
    email(hall(4, 140, "10 A heater (closed)")),
  ]
  third = """
    Panel LP-1, circuit 3: OVER THE LIMIT
      From {label(3)}
      Run  Feeds          Length  Load  Current  Conductor      Smallest    Drop  Percent
        1  2AL1 (closed)  140 ft   8 A      8 A  14 AWG copper  14 AWG    6.88 V    5.74%  over
    """
  fourth = """
    Panel LP-1, circuit 4: OVER THE LIMIT
      From {label(4)}
      Run  Feeds                 Length  Load  Current  Conductor      Smallest    Drop  Percent
        1  10 A heater (closed)  140 ft   8 A      8 A  14 AWG copper  14 AWG    6.88 V    5.74%  over
    """
  plans = """
    Plans
      Panel LP-1, circuit 3: no plan, since a closed run would have to be pulled
      Panel LP-1, circuit 4: no plan, since a closed run would have to be pulled

    Cost of the plans
      Labor: $0.00
      Total: $0.00 (incomplete)
    """
  reason = "a run has one load, so add these together"
  expect_report(emails, Report {
    circuits: [third, fourth],
    to_fix: [long_hall_to_fix(3), long_hall_to_fix(4)],
    unreadable: [
      refused(label(1), reason, "Run: 140 ft, 14 AWG, copper, 8 A, 10 A (closed)"),
      refused(label(2), reason, "Run: 140 ft, 14 AWG, copper, 8 A, (Closed) 10 A + 4 A"),
    ],
    plans,
  })
}

const misplaced = "(closed) must be in a run's name, on its Run: line"

test "wherever a mark is typed, it closes a run or is quoted, or the email is unreadable" {
  own = "Hi Pat,\n\n{names}{run_line}Run: 50 ft, 12, cu, 6 A, hall\nLoad: as drawn\nThanks, Al\n"
  text = "{own}> Which room?\n"
  at = each(0..=text.size)
  mark = each("(closed)", " (CLOSED) ", ", (closed)", "\n(closed)\n", "(clo\u{ad}sed)")
  circuit = read_text("{text[..at]}{mark}{text[at..]}") catch _ { return }
  is_quoted = own.size < at < text.size and not mark.has('\n')
  expect circuit.runs.count(run => run.name.contains(mark.trim_prefix(",").trim()))
    == if is_quoted { 0 } else { 1 }
}

test "a line with a stray mark is shown, and its circuit is still named" {
  line = each("Hi", "Panel: LP-1", "Circuit: 12", "Thanks")
  marked = each("{line} (closed)", "{line}(Closed) (clo\u{ad}sed)")
  text = "Hi\n{names}{run_line}Thanks".replace(line, marked)
  expect problem_in(text) == Problem { reason: misplaced, line: marked }
  expect circuits_named_in(own_lines(text)) == [circuit_with(1).name]
}

test "a line that's wrong in another way keeps that reason when it has a mark" {
  text = each(
    "Which room? %",
    "Panel: LP-1\nCircuit: 12 %",
    "Forwarded message %\n{names}{run_line}",
    "Panel: LP-1\nCircuit: 12 at 50 ft %\n{run_line}",
    "{names}Run: 50 ft, 12, cu, 6 A, hall, %",
    "{names}{run_line}hall %\n{run_line}",
    "{names}{run_line}Circuit: 14 %",
    "{names}{run_line}Load: 15 A %",
    "{names}{run_line}then 40 ft more %",
  )
  (marked, plain) =
    (problem_in(text.replace("%", "(closed)")), problem_in(text.replace("%", "(open)")))
  expect marked.reason == plain.reason
  expect marked.line == plain.line.map(line => line.replace("(open)", "(closed)"))
}

fn long_hall_plan(circuit: Int, warning: Str = "") -> Text {
  """
    Plans
      Panel LP-1, circuit {circuit}: $137.20, leaving 2.72 V (2.26%){warning}
        run 1: 140 ft, 14 AWG to 10 AWG copper, $137.20

    Cost of the plans
      10 AWG copper: 140 ft, $137.20
      Labor: $0.00
      Total: $137.20
    """
}

test "a mark that's off its run's line isn't lost, unless it's quoted" with scenarios {
  emails = [
    email(hall(1, 140, "home run\n(closed)")),
    email(hall(2, 140, "home run under the slab to the\neast wing (CLOSED)")),
    email("The home run is (closed) now.\n\n{hall(3, 140)}"),
    email(
      "{hall(4, 140)}\n> Write (closed) if it is.\n\nFrom: Pat\nSent: Monday\n\nIs it (closed)?\n"
    ),
  ]
  report = Report {
    circuits: [long_hall(4, label(4))],
    to_fix: [long_hall_to_fix(4)],
    unreadable: [
      refused(label(1), misplaced, "(closed)"),
      refused(label(2), misplaced, "east wing (CLOSED)"),
      refused(label(3), misplaced, "The home run is (closed) now."),
    ],
  }

  expect_report(emails, Report { ..report, plans: long_hall_plan(4) })
  expect_report(emails, report)
}

test "a mark in a circuit's name doesn't make a second circuit" with scenarios {
  correction = email(hall(3, 140).replace("Circuit: 3", "Circuit: 3 (closed)"), day: 15)
  second = label(2, day: 15)
  expect_report([email(hall(3, 140)), correction], Report {
    circuits: [long_hall(3, label(1), unread: second)],
    to_fix: [long_hall_to_fix(3)],
    unreadable: [refused(second, misplaced, "Circuit: 3 (closed)")],
    plans: long_hall_plan(3, ", may be out of date"),
  })
}
