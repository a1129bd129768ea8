import ./helpers/readers { circuit_with, problem_in, read_text, refused_line }
import ./helpers/samples { names, run_line }

test "the details are found between a greeting and a signature" {
  expect read_text("Hi Pat,\n\n{names}{run_line}\n{run_line}Thanks, Al\n-- \nPhone: 555-0100\n")
    == circuit_with(2)
}

test "the runs keep the order of their lines" {
  runs = read_text(
    "{names}Run: 50 ft, 12, cu, 1 A\nRun: 9 ft, 12, cu, 3 A\nRun: 70 ft, 12, cu, 2 A"
  ).runs
  expect runs.map(run => "{run.length} {run.load}") == ["50.00 1.000", "9.00 3.000", "70.00 2.000"]
}

test "case, line endings and odd spaces don't matter" {
  expect read_text("\u{feff}CIRCUIT:12\r\n panel :\u{a0}LP-1 \r\n\trun: 50\u{a0}ft,  12, cu, 6 A")
    == circuit_with(1)
}

test "the email that a reply quotes is left out" {
  quote = each(
    "On Monday, Al wrote:\n> Panel: LP-1\n> Circuit: 12\n> {run_line}",
    "-----Original Message-----\nFrom: Al\nSent: Monday\n\n{names}{run_line}{run_line}",
  )
  expect read_text("{names}{run_line}\n{quote}") == circuit_with(1)
}

test "a signature's dashes don't hide the runs below them" {
  expect refused_line("{names}{run_line}-- \n{run_line}") == "--"
}

test "the first bad run is the line that's reported" {
  expect refused_line("{names}{run_line}Run: 50, 12, cu, 6 A\nRun: ?\n") == "Run: 50, 12, cu, 6 A"
}

test "nothing else may come between the details" {
  stray = each("then on to the closet", "> Run: 9 ft, 12, cu, 1 A", "From: the J-box")
  expect refused_line("{names}{run_line}{stray}\n{run_line}") == stray
}

test "an email needs one panel, one circuit and a run" {
  expect refused_line("") is none
  expect refused_line("Lunch?\nAl") == "Lunch?"
  expect refused_line(names) == "Circuit: 12"
  expect refused_line("{each("Panel: LP-1", "Circuit: 12")}\n{run_line}") == run_line.trim()
  expect refused_line("Panel:\nCircuit: 12\n{run_line}") == "Panel:"
  expect refused_line("{names}{run_line}Circuit: 14\n{run_line}") == "Circuit: 14"
  expect refused_line("{names}{run_line}Panel: LP-2\n{run_line}") == "Panel: LP-2"
}

// The blank line and the signature put the last run outside the details if its label is damaged.
test "no one mistyped character makes a run disappear" {
  var text = copy "{names}{run_line}{run_line}\nAl".bytes
  text[each(0..text.size)] = each(' ', '\n', ',', ':', 'x', '0')
  circuit = read_text(text.utf8_lossy()) catch _ { return }
  expect circuit.runs.size == 2
}

test "a reply from Outlook for Mac doesn't resend the details that it quotes" {
  reply = "Which room?\n\nFrom: Al\nDate: Monday\nTo: Pat\nSubject: Hall\n\n{names}{run_line}"
  expect refused_line(reply) == "Which room?"
}

type HeaderLine = sent | date | to | cc | wrapped

test "a reply reads the same whatever header it quotes" (between: [HeaderLine?; 4]) {
  bold = each("", "*")
  middle = between.filter_map(line => line).map(line => match line {
    :sent => "{bold}Sent:{bold} Monday\n"
    :date => "{bold}Date:{bold} Monday\n"
    :to => "{bold}To:{bold} Pat\n"
    :cc => "{bold}Cc:{bold} Bo\n"
    :wrapped => "<al@example.com>\n"
  })

  header = "{bold}From:{bold} Al\n{middle.join("")}{bold}Subject:{bold} Hall\n"
  own = each("Which room?\n", "{names}{run_line}")
  expect lines_of("{own}\n{header}\n{names}{run_line}{run_line}") == lines_of(own)
}

test "a From line that begins no quoted header hides nothing" {
  expect read_text("From: Al\nDate: Monday\n\n{names}{run_line}") == circuit_with(1)
  forward =
    "---------- Forwarded message ---------\nFrom: Al\nDate: Monday\nSubject: Hall\nTo: Pat\n"
  expect circuits_named_in(lines_of("{forward}\n{names}{run_line}")) == [circuit_with(1).name]
  below = each("{run_line}Subject: Hall", "Rn: 9 ft\nSubject: Hall")
  expect read_text("{names}{run_line}From: the J-box\n{below}") fails Problem { .. }
}

test "an invisible character doesn't make another circuit" {
  expect read_text("Panel: LP-1\u{200b}\nCircuit: 12\n{run_line}").name.key()
    == circuit_with(1).name.key()
}

test "no invisible character changes a name's key, wherever it is" {
  mark = each("\u{ad}", "\u{200b}", "\u{200d}", "\u{200e}", "\u{202c}", "\u{2060}", "\u{feff}")
  name = "Elm LP-1"
  at = each(0..=name.size)
  pasted = "{name[..at]}{mark}{name[at..]}"
  expect read_text("Panel: {pasted}\nCircuit: {pasted}\n{run_line}").name.key()
    == CircuitName { panel: name, circuit: name }.key()
}

test "the names found in an email grow no faster than the email" {
  (long, short) = each(("Panel", "Circuit"), ("Circuit", "Panel"))
  text = "{long}: {"A".repeat(5000)}\n" + "{short}: 1\n".repeat(500)
  found = circuits_named_in(lines_of(text))
  expect 0 < found.sum(name => name.panel.size + name.circuit.size) <= 30 * text.size
}

table Above       | text: Str                                | is_sign: Bool {
  greeting        | "Hi Pat,"                                | false
  blank           | ""                                       | false
  quote           | "> Which room?"                          | false
  quoted_signs    | "> Forwarded message from Bo <bo@example.com>" | false
  bare_address    | "Write to al@example.com"                | false
  link            | "See the map <https://example.com/@40.1,-73.9>" | false
  picture         | "<image001.png>"                         | false
  comparisons     | "Keep it <3% @ the saw, and > code"      | false
  unclosed        | "<@> <al@> <@al> <al@example.com"        | false
  gmail           | "---------- Forwarded message ---------" | true
  apple           | "Begin FORWARDED\u{a0}MESSAGE:"          | true
  german          | "Von: Al <al@example.com>"               | true
  french          | "Le 4 janv., José < josé@example.fr > a écrit :" | true
  linked_address  | "*De:* Al <al@example.com<mailto:al@example.com>>" | true
  second_brackets | "<External> <al@x>"                      | true
}

test "details are refused just when a sign stands above them, below any quote" (
  above: List<Above>,
  below: List<Above>,
) {
  var first_sign: Text? = none
  for line in above {
    if line.text.starts_with(">") { first_sign = none }
    if line.is_sign and first_sign is none { first_sign = line.text.replace("\u{a0}", " ") }
  }

  text =
    (above.map(line => line.text) + [names, run_line] + below.map(line => line.text)).join("\n")
  if first_sign is none {
    expect read_text(text) == circuit_with(1)
  } else {
    expect refused_line(text) == first_sign
  }
}

test "a Load line with a figure is refused, however it's written, above or below the details" {
  label = each("Load:", "loads: ", "LOAD : ", "Loads: heater ")
  line = label + each("15 A", "1800 W", "0", "2 x 7.5A, at 10:30", "15 A at 40 ft")
  indented = each("", "\t\u{a0}") + line
  (above, below) = each(("Hi\n{indented}\n", ""), ("", "Thanks\n> Hi\n{indented}"))
  expect problem_in("{above}{names}{run_line}{below}")
    == Problem { reason: "a load must be on its Run: line", line }
}

test "a Load line is skipped if it's quoted or has no figure, and so is any other label" {
  line = each(
    "Load: see the drawing",
    "Loads:",
    "> Load: 15 A",
    "From: Pat\nSent: Monday\nLoad: 15 A",
    "Download: page 2",
    "Load center: 2",
  )
  expect read_text("{names}{run_line}{line}") == circuit_with(1)
}

test "a Load line between the details is out of place like any other" {
  reason = "this is among the details, but isn't a Panel:, Circuit: or Run: line"
  expect problem_in("{names}{run_line}Load: 15 A\n{run_line}")
    == Problem { reason, line: "Load: 15 A" }
}
