import server/scenarios
import ./helpers/command { run_on }
import ./helpers/readers { circuit_with, problem_of, read_one, read_text }
import ./helpers/samples { email, hall, html_email, run_line, usual_header }
import ./quotes { own_lines }

test "an invisible character doesn't make another circuit" {
  expect read_text("Panel: LP-1\u{200b}\nCircuit: 12\n{run_line}").name.key()
    == circuit_with(1).name.key()
}

test "no invisible character changes a name's key, wherever it is" {
  invisible = each("\u{ad}", "\u{200b}", "\u{200d}", "\u{200e}", "\u{202c}", "\u{2060}", "\u{feff}")
  name = "Elm LP-1"
  at = each(0..=name.size)
  pasted = "{name[..at]}{invisible}{name[at..]}"
  expect read_text("Panel: {pasted}\nCircuit: {pasted}\n{run_line}").name.key()
    == CircuitName { panel: name, circuit: name }.key()
}

test "a name whose letters were lost is unreadable" {
  header = "{usual_header}Content-Type: text/plain; charset=utf-8\n\n"
  email =
    read_one(concat([header, "Panel: B", [0xe2], "t\nCircuit: 12\nRun: 50 ft, 12, cu, 6 A\n"]))
  expect problem_of(email)?.line == "Panel: B\u{fffd}t"
}

test "names that differ in a byte are never taken for one circuit" {
  charset = each("", "; charset=utf-8", "; charset=us-ascii", "; charset=shift_jis")
  (first, second) = each(("Panel", "Circuit"), ("Circuit", "Panel"))
  start = "{usual_header}Content-Type: text/plain{charset}\n\n{first}: 1\n{second}: B"
  keys = [0xe2, u8(each(0xe3..=0xef))].filter_map(byte => {
    email = read_one(concat([start, [byte], "\nRun: 50 ft, 12, cu, 6 A\n"]))
    if email.reading is :readable(_, circuit) { circuit.name.key() } else { none }
  })

  if keys is [one, other] { expect one != other }
}

test "the names found in an email grow no faster than the email" {
  (long, short) = each(("Panel", "Circuit"), ("Circuit", "Panel"))
  text = "{long}: {"A".repeat(5000)}\n" + "{short}: 1\n".repeat(500)
  found = circuits_named_in(own_lines(text))
  expect 0 < found.sum(name => name.panel.size + name.circuit.size) <= 30 * text.size
}

test "a correction is warned of even if it's an email's second circuit, or HTML" with scenarios {
  run = "Run: 900 ft, 12, cu, 1 A"
  correction = each(
    email("Panel: LP-1\nCircuit: 2\n{run}\nCircuit: 1\n{run}"),
    html_email("<p>Panel:&nbsp;LP-1<br>Circuit: <b>1</b></p><p>{run}</p>"),
  )
  expect run_on(email(hall(1, 40)) + correction).stdout.contains("May be out of date")
}

type Digit = Int where 1 <= it <= 3
data Named { panel: Digit, circuit: Digit, is_panel_first: Bool, has_run: Bool }

test "an unreadable email warns of just the circuits that it names" (
  named: List<Named>,
  is_html: Bool,
) with scenarios {
  run = "Run: 9 ft, 12, cu, 1 A"
  blocks = named.map(each => {
    var lines: List<Text> = ["Panel: {each.panel}", "Circuit: {each.circuit}"]
    if not each.is_panel_first { lines.reverse() }
    lines.push(if each.has_run { run } else { "see the drawing" })
    lines.join("\n")
  })

  text = blocks.join("\n") + "\nRun: ?"
  correction = if is_html { html_email(text.replace("\n", "<br>")) } else { email(text) }
  for panel in 1..=3 {
    for circuit in 1..=3 {
      result = run_on(email("Panel: {panel}\nCircuit: {circuit}\n{run}") + correction)
      expect result.stdout.contains("May be out of date")
        == named.any(each => each.panel == panel and each.circuit == circuit)
    }
  }
}
