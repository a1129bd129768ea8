// These tests run the real main on a simulated machine.
import extra/mbox
import server/scenarios { CommandResult, run_command, start_command, write_file }
import ./helpers/command {
  Report, expect_report, label, long_hall, long_hall_to_fix, refused, replaced, run_on, short_hall,
  usual_limit, with_files,
}
import ./helpers/samples { circuit_email, email, hall, html_email }

const example_table: [u8] = embed "../example/conductors.csv"
const example_mailbox: [u8] = embed "../example/foremen.mbox"
const example_report: [u8] = embed "../example/report.txt"
const usual = "mail --table table {usual_limit}"

fn with_example(scene: fn()) {
  with_files(example_mailbox.utf8_lossy(), example_table, scene)
}

fn refusal(message: Str) -> CommandResult {
  CommandResult { exit_code: 2, stderr: "dropcheck: {message}\n" }
}

test "the example gives its report" with scenarios {
  expect run_on(example_mailbox.utf8_lossy(), table: example_table)
    == CommandResult { exit_code: 1, stdout: example_report.utf8_lossy() }
}

test "a drop at the limit passes, and the least bit more doesn't" with scenarios {
  at_limit = run_on(circuit_email(1, ["90 ft, 10, al, 10 A"]), table: example_table)
  expect at_limit.exit_code == 0 and at_limit.stdout.contains("3.60 V    3.00%\n")
  over = run_on(circuit_email(1, ["90.01 ft, 10, al, 10 A"]), table: example_table)
  expect over.exit_code == 1 and over.stdout.contains("3.61 V    3.01%  over\n")
}

test "an undersized run is listed by itself" with scenarios {
  result = run_on(circuit_email(1, ["1 ft, 14, cu, 150.5 A"]), table: example_table)
  expect result.exit_code == 1 and result.stdout.contains("none in table")
  expect result.stdout.contains(
    "Circuits to fix\n  none\n\nUndersized runs\n"
      + "  Panel LP-1, circuit 1: run 1 carries 150.5 A on wire rated 15 A\n"
  )
}

test "an unreadable correction is listed, and noted on its circuit" with scenarios {
  run = "900 ft, 13, cu, 1 A"
  reason = "the table has no conductor of that size and material"
  expect_report([email(hall(1, 40)), circuit_email(1, [run])], Report {
    circuits: [short_hall(1, label(1), unread: label(2))],
    unreadable: [refused(label(2), reason, "Run: {run}")],
  })
}

test "a correction is noted even if it's an email's second circuit, or HTML" with scenarios {
  run = "Run: 900 ft, 12, cu, 1 A"
  correction = each(
    email("Panel: LP-1\nCircuit: 2\n{run}\nCircuit: 1\n{run}"),
    html_email("<p>Panel:&nbsp;LP-1<br>Circuit: <b>1</b></p><p>{run}</p>"),
  )
  expect run_on(email(hall(1, 40)) + correction).stdout.contains("May be out of date")
}

type Digit = Int where 1 <= it <= 3
data Named { panel: Digit, circuit: Digit, is_panel_first: Bool, has_run: Bool }

test "an unreadable email marks just the circuits that it names" (named: List<Named>, is_html: Bool)
    with scenarios {
  run = "Run: 9 ft, 12, cu, 1 A"
  blocks = named.map(each => {
    var lines: List<Text> = ["Panel: {each.panel}", "Circuit: {each.circuit}"]
    if not each.is_panel_first { lines.reverse() }
    lines.push(if each.has_run { run } else { "see the drawing" })
    lines.join("\n")
  })

  text = blocks.join("\n") + "\nRun: ?"
  correction = if is_html { html_email(text.replace("\n", "<br>")) } else { email(text) }
  for panel in 1..=3 {
    for circuit in 1..=3 {
      result = run_on(email("Panel: {panel}\nCircuit: {circuit}\n{run}") + correction)
      expect result.stdout.contains("May be out of date")
        == named.any(each => each.panel == panel and each.circuit == circuit)
    }
  }
}

test "an email with no sender and no date is still listed" with scenarios {
  second = "email 2 (no sender, no date)"
  expect_report([email(hall(1, 40)), "From \nFrom:\n\n{hall(1, 140).lower_ascii()}"], Report {
    circuits: [short_hall(1, label(1), unread: second)],
    unreadable: [refused(second, "it needs a date, to tell which email is the latest")],
  })
}

test "an empty mailbox has nothing to act on" with scenarios { expect_report([], Report {}) }

test "an email can't put escapes on the terminal" with scenarios {
  readable = email("Panel: \u{1b}[2J\nCircuit: 1\nRun: 900 ft, 12, cu, 90 A, \u{1b}[2J")
  result = run_on(readable + readable + email("\u{1b}[2J", sender: "\u{1b}[2J"))
  expect result.stdout.contains("[2J") and not result.stdout.contains("\u{1b}")
}

test "the voltage and the limit are checked" with scenarios {
  limit = each(
    "--volts 0 --max-drop 3",
    "--volts high --max-drop 3",
    "--volts 120 --max-drop 0",
    "--volts 120 --max-drop 101",
    "--volts 120",
  )
  result = run_on(email(hall(1, 40)), limit: limit)
  expect result.exit_code == 2 and result.stdout == ""
}

test "a file that can't be used is named" with scenarios {
  with_example(() => {
    expect run_command(usual.replace("mail", "x")) == refusal("x: no such file or folder")
    expect run_command(usual.replace(" table", " x")) == refusal("x: no such file or folder")
    write_file("mail", "Panel: A\n")
    expect run_command(usual) == refusal("mail: {mbox.FormatError {}}")
    write_file("table", "size,material,ohms_per_kft,ampacity\n12,tin,1,20\n")
    expect run_command(usual) == refusal("table: line 2: material must be copper or aluminum")
  })
}

test "a reader that goes away ends the tool with 141" with scenarios {
  with_example(() => {
    process = start_command(usual)
    process.close_output()
    expect process.wait_for_exit(1m) == 141
  })
}

test "a forward, or a reply from an Outlook in Spanish, doesn't undo a correction" with scenarios {
  (sender, greeting, sign, header) = each(
    (
      "pat",
      "For the file.",
      "---------- Forwarded message ---------",
      "From: Al <al@example.com>\nDate: Mon, Dec 14, 2026 at 3:00 PM\nSubject: Hall lights\n"
        + "To: <office@example.com>",
    ),
    (
      "bo",
      "Which room?",
      "De: Al <al@example.com>",
      "Enviado el: lunes, 14 de diciembre de 2026 15:00\nPara: Bo <bo@example.com>\n"
        + "Asunto: Hall lights",
    ),
  )
  emails = [
    email(hall(3, 40)),
    email(hall(3, 140), day: 15),
    email("{greeting}\n\n{sign}\n{header}\n\n{hall(3, 40)}", 16, sender),
  ]
  third = label(3, 16, sender)
  expect_report(emails, Report {
    circuits: [long_hall(3, label(2, day: 15), unread: third)],
    to_fix: [long_hall_to_fix(3)],
    superseded: [replaced(3, label(1), by: 2)],
    unreadable: [refused(third, "the details below this line may be from an earlier email", sign)],
  })
}

test "a correction that's typed below a quote is read" with scenarios {
  quote = hall(3, 40).lines().map(line => "> {line}\n").join("")
  reply = "On Monday, Al <al@example.com> wrote:\n{quote}\nI measured it again.\n\n{hall(3, 140)}"
  expect_report([email(hall(3, 40)), email(reply, day: 15)], Report {
    circuits: [long_hall(3, label(2, day: 15))],
    to_fix: [long_hall_to_fix(3)],
    superseded: [replaced(3, label(1), by: 2)],
  })
}

test "a bare address above the details is skipped, as is small talk below" with scenarios {
  text = "You don't often get email from al@example.com.\n\n"
    + hall(3, 40, "8 ft strip lights")
    + "\nIt's on a 20 A breaker.\n\nAl <al@example.com>\n"
  circuit = """
    Panel LP-1, circuit 3: drop within the limit
      From {label(1)}
      Run  Feeds              Length  Load  Current  Conductor      Smallest    Drop  Percent
        1  8 ft strip lights   40 ft   8 A      8 A  14 AWG copper  14 AWG    1.97 V    1.64%
    """
  expect_report([email(text)], Report { circuits: [circuit] })
}

test "a load on a line of its own isn't skipped" with scenarios {
  expect_report([email("{hall(3, 50)}Load: 15 A\n")], Report {
    unreadable: [refused(label(1), "a load must be on its Run: line", "Load: 15 A")],
  })
}
