// These tests run the real main on a simulated machine.
import codec
import extra/mbox
import server/scenarios { CommandResult, run_command, start_command, write_file }

const example_table: [u8] = embed "../example/conductors.csv"
const example_mailbox: [u8] = embed "../example/foremen.mbox"
const example_report: [u8] = embed "../example/report.txt"
const usual = "mail --table table --volts 120 --max-drop 3"

const empty_lists = "\nCircuits to fix\n  none\n\nUndersized runs\n  none\n\n"
  + "Superseded emails\n  none\n\nUnreadable emails\n"

fn with_tool(scene: fn()) {
  scenarios.run(main, autostart: false, () => {
    write_file("table", example_table)
    write_file("mail", example_mailbox)
    scene()
  })
}

fn email(body: Str) -> Text {
  "From al@x Mon Jan  4 15:00:00 2027\nFrom: al@x\n\n{body}\n\n"
}

fn html_email(body: Str) -> Text {
  email(body).replace("al@x\n", "al@x\nContent-Type: text/html\n")
}

fn circuit_1(run: Str) -> Text { email("Panel: A\nCircuit: 1\nRun: {run}") }

fn run_on(mailbox: Str) -> CommandResult {
  write_file("mail", mailbox)
  run_command(usual)
}

fn refusal(message: Str) -> CommandResult {
  CommandResult { exit_code: 2, stderr: "dropcheck: {message}\n" }
}

test "the example gives its report" with scenarios {
  with_tool(() => {
    expect run_command(usual) == CommandResult { exit_code: 1, stdout: example_report.utf8_lossy() }
  })
}

test "a drop at the limit passes, and the least bit more doesn't" with scenarios {
  with_tool(() => {
    at_limit = run_on(circuit_1("90 ft, 10, al, 10 A"))
    expect at_limit.exit_code == 0 and at_limit.stdout.contains("3.60 V    3.00%\n")
    over = run_on(circuit_1("90.01 ft, 10, al, 10 A"))
    expect over.exit_code == 1 and over.stdout.contains("3.61 V    3.01%  over\n")
  })
}

test "an undersized run is listed by itself" with scenarios {
  with_tool(() => {
    result = run_on(circuit_1("1 ft, 14, cu, 150.5 A"))
    expect result.exit_code == 1 and result.stdout.contains("none in table")
    expect result.stdout.contains(
      "Circuits to fix\n  none\n\nUndersized runs\n"
        + "  Panel A, circuit 1: run 1 carries 150.5 A on wire rated 15 A\n"
    )
  })
}

test "an unreadable correction is listed, and noted on its circuit" with scenarios {
  second = "email 2 (al@x, 2027-01-04 15:00 UTC)"
  with_tool(() => {
    result = run_on(circuit_1("9 ft, 12, cu, 1 A") + circuit_1("900 ft, 13, cu, 1 A"))
    expect result.exit_code == 1
    expect result.stdout.contains("  May be out of date: {second} couldn't be read\n")
    expect result.stdout.ends_with(
      "Unreadable emails\n  {second}: the table has no conductor of that size and material\n"
        + "    > Run: 900 ft, 13, cu, 1 A\n"
    )
  })
}

test "a correction is noted even if it's an email's second circuit, or HTML" with scenarios {
  run = "Run: 900 ft, 12, cu, 1 A"
  correction = each(
    email("Panel: A\nCircuit: 2\n{run}\nCircuit: 1\n{run}"),
    html_email("<p>Panel:&nbsp;A<br>Circuit: <b>1</b></p><p>{run}</p>"),
  )
  with_tool(() => {
    expect run_on(circuit_1("9 ft, 12, cu, 1 A") + correction).stdout.contains("May be out of date")
  })
}

type Digit = Int where 1 <= it <= 3
data Named { panel: Digit, circuit: Digit, is_panel_first: Bool, has_run: Bool }

test "an unreadable email marks just the circuits that it names" (named: List<Named>, is_html: Bool)
    with scenarios {
  run = "Run: 9 ft, 12, cu, 1 A"
  blocks = named.map(each => {
    var lines: List<Text> = ["Panel: {each.panel}", "Circuit: {each.circuit}"]
    if not each.is_panel_first { lines.reverse() }
    lines.push(if each.has_run { run } else { "see the drawing" })
    lines.join("\n")
  })

  text = blocks.join("\n") + "\nRun: ?"
  correction = if is_html { html_email(text.replace("\n", "<br>")) } else { email(text) }
  with_tool(() => {
    for panel in 1..=3 {
      for circuit in 1..=3 {
        result = run_on(email("Panel: {panel}\nCircuit: {circuit}\n{run}") + correction)
        expect result.stdout.contains("May be out of date")
          == named.any(each => each.panel == panel and each.circuit == circuit)
      }
    }
  })
}

test "two runs on one line make an email unreadable" with scenarios {
  runs = "50 ft, 12, cu, 5 A, lights Run: 200 ft 14 cu 10 A"
  with_tool(() => {
    result = run_on(circuit_1(runs))
    expect result.exit_code == 1 and result.stdout.contains("(0 used, 0 superseded, 1 unreadable)")
    expect result.stdout.ends_with(
      "the name may hold another run, which needs a line of its own\n    > Run: {runs}\n"
    )
  })
}

test "an email with no sender and no date is still listed" with scenarios {
  with_tool(() => {
    result = run_on(
      circuit_1("9 ft, 12, cu, 1 A")
        + "From \nFrom:\n\nPanel: a\nCircuit: 1\nRun: 9 ft, 12, cu, 2 A\n"
    )
    expect result.exit_code == 1
    expect result.stdout.contains(
      "May be out of date: email 2 (no sender, no date) couldn't be read"
    )
    expect result.stdout.ends_with(
      "  email 2 (no sender, no date): it needs a date, to tell which email is the latest\n"
    )
  })
}

test "an empty mailbox has nothing to act on" with scenarios {
  with_tool(() => {
    result = run_on("")
    expect result.exit_code == 0 and result.stdout.contains("Emails: 0 (0 used,")
  })
}

test "an email can't put escapes on the terminal" with scenarios {
  with_tool(() => {
    readable = email("Panel: \u{1b}[2J\nCircuit: 1\nRun: 900 ft, 12, cu, 90 A, \u{1b}[2J")
    result = run_on(readable + readable + email("\u{1b}[2J").replace("al@x", "\u{1b}[2J@x"))
    expect result.stdout.contains("[2J") and not result.stdout.contains("\u{1b}")
  })
}

test "the voltage and the limit are checked" with scenarios {
  options = each(
    "--volts 0 --max-drop 3",
    "--volts high --max-drop 3",
    "--volts 120 --max-drop 0",
    "--volts 120 --max-drop 101",
    "--volts 120",
  )
  with_tool(() => {
    result = run_command("mail --table table {options}")
    expect result.exit_code == 2 and result.stdout == ""
  })
}

test "a file that can't be used is named" with scenarios {
  with_tool(() => {
    expect run_command(usual.replace("mail", "x")) == refusal("x: no such file or folder")
    expect run_command(usual.replace(" table", " x")) == refusal("x: no such file or folder")
    expect run_on("Panel: A\n") == refusal("mail: {mbox.FormatError {}}")
    write_file("table", "size,material,ohms_per_kft,ampacity\n12,tin,1,20\n")
    expect run_command(usual) == refusal("table: line 2: material must be copper or aluminum")
  })
}

test "a reader that goes away ends the tool with 141" with scenarios {
  with_tool(() => {
    process = start_command(usual)
    process.close_output()
    expect process.wait_for_exit(1m) == 141
  })
}

fn december_email(sender: Str, day: Int, body: Str, header: Str = "") -> Text {
  weekday = ["Mon", "Tue", "Wed"][day - 14]
  "From {sender}@example.com {weekday} Dec {day} 15:00:00 2026\nFrom: {sender}@example.com\n"
    + "Date: {weekday}, {day} Dec 2026 15:00:00 +0000\nSubject: Hall lights\n{header}\n{body}\n"
}

fn hall_lights(feet: Int) -> Text {
  "Panel: LP-1\nCircuit: 3\nRun: {feet} ft, 12 AWG, copper, 8 A, hall lights\n"
}

// The report on a mailbox whose second email corrects the hall lights to 140 ft.
fn corrected_report(tally: Str, mark: Str, unreadable: Str) -> CommandResult {
  stdout = """
    Allowed drop: 3% of 120 V
    Emails: {tally}

    Panel LP-1, circuit 3: OVER THE LIMIT
      From email 2 (al@example.com, 2026-12-15 15:00 UTC){mark}
      Run  Feeds        Length  Load  Current  Conductor      Smallest    Drop  Percent
        1  hall lights  140 ft   8 A      8 A  12 AWG copper  14 AWG    4.33 V    3.61%  over

    Circuits to fix
      Panel LP-1, circuit 3: over the limit from run 1, reaching 4.33 V (3.61%)

    Undersized runs
      none

    Superseded emails
      Panel LP-1, circuit 3: email 1 (al@example.com, 2026-12-14 15:00 UTC), replaced by email 2

    Unreadable emails
      {unreadable}

    """
  CommandResult { exit_code: 1, stdout }
}

test "a forward, or a reply from an Outlook in Spanish, doesn't undo a correction" with scenarios {
  (sender, greeting, sign, header) = each(
    (
      "pat",
      "For the file.",
      "---------- Forwarded message ---------",
      "From: Al <al@example.com>\nDate: Mon, Dec 14, 2026 at 3:00 PM\nSubject: Hall lights\n"
        + "To: <office@example.com>",
    ),
    (
      "bo",
      "Which room?",
      "De: Al <al@example.com>",
      "Enviado el: lunes, 14 de diciembre de 2026 15:00\nPara: Bo <bo@example.com>\n"
        + "Asunto: Hall lights",
    ),
  )
  mailbox = december_email("al", 14, hall_lights(40))
    + december_email("al", 15, hall_lights(140))
    + december_email(sender, 16, "{greeting}\n\n{sign}\n{header}\n\n{hall_lights(40)}")
  third = "email 3 ({sender}@example.com, 2026-12-16 15:00 UTC)"
  with_tool(() => {
    expect run_on(mailbox) == corrected_report(
      "3 (1 used, 1 superseded, 1 unreadable)",
      "\n  May be out of date: {third} couldn't be read",
      "{third}: the details below this line may be from an earlier email\n    > {sign}",
    )
  })
}

test "a correction that's typed below a quote is read" with scenarios {
  quote = hall_lights(40).lines().map(line => "> {line}\n").join("")
  reply = "On Monday, Al <al@example.com> wrote:\n{quote}\nI measured it again.\n\n"
  mailbox =
    december_email("al", 14, hall_lights(40)) + december_email("al", 15, reply + hall_lights(140))
  with_tool(() => {
    expect run_on(mailbox) == corrected_report("2 (1 used, 1 superseded, 0 unreadable)", "", "none")
  })
}

test "a bare address above the details is skipped, as is small talk below" with scenarios {
  body = "You don't often get email from al@example.com.\n\n"
    + hall_lights(40).replace("hall lights", "8 ft strip lights")
    + "\nIt's on a 20 A breaker.\n\nAl <al@example.com>\n"
  stdout = """
    Allowed drop: 3% of 120 V
    Emails: 1 (1 used, 0 superseded, 0 unreadable)

    Panel LP-1, circuit 3: drop within the limit
      From email 1 (al@example.com, 2026-12-14 15:00 UTC)
      Run  Feeds              Length  Load  Current  Conductor      Smallest    Drop  Percent
        1  8 ft strip lights   40 ft   8 A      8 A  12 AWG copper  14 AWG    1.24 V    1.03%
    {empty_lists}  none

    """
  with_tool(() => {
    expect run_on(december_email("al", 14, body)) == CommandResult { exit_code: 0, stdout }
  })
}

test "an email doesn't vanish where two mailboxes were joined" with scenarios {
  encoded = "MIME-Version: 1.0\nContent-Type: text/plain\nContent-Transfer-Encoding: base64\n"
  correction = each(
    december_email("al", 15, hall_lights(140)),
    december_email("al", 15, "{codec.base64(hall_lights(140))}\n", encoded),
  )
  mailbox = december_email("al", 14, hall_lights(40))
    + "Thanks, Al{correction}"
    + december_email("bo", 16, hall_lights(50).replace("Circuit: 3", "Circuit: 5"))
  stdout = """
    Allowed drop: 3% of 120 V
    Emails: 2 (1 used, 0 superseded, 1 unreadable)

    Panel LP-1, circuit 5: drop within the limit
      From email 2 (bo@example.com, 2026-12-16 15:00 UTC)
      Run  Feeds        Length  Load  Current  Conductor      Smallest    Drop  Percent
        1  hall lights   50 ft   8 A      8 A  12 AWG copper  14 AWG    1.55 V    1.29%
    {empty_lists}  email 1 (al@example.com, 2026-12-14 15:00 UTC): another email may be joined to it on this line
        > Thanks, AlFrom al@example.com Tue Dec 15 15:00:00 2026

    """
  with_tool(() => {
    expect run_on(mailbox) == CommandResult { exit_code: 1, stdout }
  })
}

fn unreadable_report(day: Int, reason: Str, line: Str) -> CommandResult {
  stdout =
    "Allowed drop: 3% of 120 V\nEmails: 1 (0 used, 0 superseded, 1 unreadable)\n{empty_lists}"
      + "  email 1 (al@example.com, 2026-12-{day} 15:00 UTC): {reason}\n    > {line}\n"
  CommandResult { exit_code: 1, stdout }
}

test "a load on a line of its own isn't skipped" with scenarios {
  with_tool(() => {
    expect run_on(december_email("al", 14, "{hall_lights(50)}Load: 15 A\n"))
      == unreadable_report(14, "a load must be on its Run: line", "Load: 15 A")
  })
}

test "a run in an attached email isn't skipped" with scenarios {
  run = "Run: 100 ft, 12 AWG, copper, 8 A, heater"
  body = "--b\nContent-Type: text/plain\n\n{hall_lights(40)}\nThe rest is attached.\n\n"
    + "--b\nContent-Type: message/rfc822\nContent-Disposition: attachment\n\n"
    + "From: bo@example.com\nDate: Mon, 14 Dec 2026 15:00:00 +0000\nSubject: The rest\n\n"
    + "{run}\n\n--b--\n"
  header = "MIME-Version: 1.0\nContent-Type: multipart/mixed; boundary=b\n"
  with_tool(() => {
    expect run_on(december_email("al", 15, body, header))
      == unreadable_report(15, "this run is in an attachment, which isn't read", run)
  })
}
