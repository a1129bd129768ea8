// These tests run the real main on emails that could lose a run, a load or a mark, or be lost.
import codec
import server/scenarios { CommandResult, run_command, write_file }
import ./main

const wire = "size,material,ohms_per_kft,ampacity,price_per_ft\n14,copper,3.07,15,0.42\n"
  + "12,copper,1.93,20,0.61\n10,copper,1.21,30,0.98\n8,copper,0.778,50,1.75\n"
  + "6,copper,0.491,65,2.70\n4,copper,0.308,85,4.20\n"

const monday = "From al@example.com Mon Dec 14 15:00:00 2026\nFrom: al@example.com\n"
  + "Date: Mon, 14 Dec 2026 15:00:00 +0000\nSubject: Hall\n"

const tuesday_separator = "From al@example.com Tue Dec 15 15:00:00 2026"

fn hall(circuit: Int, feet: Int, name: Str = "hall") -> Text {
  "Panel: LP-1\nCircuit: {circuit}\nRun: {feet} ft, 14 AWG, copper, 8 A, {name}\n"
}

fn email(body: Str) -> Text { "{monday}\n{body}\n" }

fn correction(body: Str, separator: Str = tuesday_separator) -> Text {
  "{separator}\nFrom: al@example.com\nDate: Tue, 15 Dec 2026 15:00:00 +0000\nSubject: Hall\n\n"
    + "{body}\n"
}

// Each of these mailboxes has an unreadable email, so the exit code is 1.
fn expect_report(emails: [Text], report: Str, options: Str = "") {
  scenarios.run(main.main, autostart: false, () => {
    write_file("table", wire)
    write_file("mail", emails.join(""))
    expect run_command("mail --table table --volts 120 --max-drop 3 {options}")
      == CommandResult { exit_code: 1, stdout: "Allowed drop: 3% of 120 V\n{report}\n" }
  })
}

fn label(number: Int) -> Text { "email {number} (al@example.com, 2026-12-14 15:00 UTC)" }

// The report's section on `hall(circuit, 40)`.
fn sound_hall(circuit: Int, email_number: Int) -> Text {
  """
    Panel LP-1, circuit {circuit}: drop within the limit
      From {label(email_number)}
      Run  Feeds  Length  Load  Current  Conductor      Smallest    Drop  Percent
        1  hall    40 ft   8 A      8 A  14 AWG copper  14 AWG    1.97 V    1.64%
    """
}

const other_lists = "Undersized runs\n  none\n\nSuperseded emails\n  none"
const empty_lists = "Circuits to fix\n  none\n\n{other_lists}"

test "an email doesn't vanish below a separator of an unusual form" with scenarios {
  emails = [
    email(hall(3, 40)),
    correction(hall(3, 140), "From al@example.com 12/15/2026 3:00:00 PM"),
    email(hall(5, 40)),
    correction(hall(7, 140), "From MAILER-DAEMON"),
    email(hall(9, 40)),
  ]
  report = """
    Emails: 3 (1 used, 0 superseded, 2 unreadable)

    {sound_hall(9, 3)}

    {empty_lists}

    Unreadable emails
      {label(1)}: another email may be joined to it on this line
        > From al@example.com 12/15/2026 3:00:00 PM
      {label(2)}: another email may be joined to it on this line
        > From MAILER-DAEMON
    """
  expect_report(emails, report)
}

test "an email doesn't vanish after a mailbox that ends in a quote's mark" with scenarios {
  quote = "> From pat@example.com Mon Dec 14 12:00:00 2026\n> From: pat@example.com\n"
    + "> Date: Mon, 14 Dec 2026 12:00:00 +0000\n"
  outlook_quote = "From: Pat\nDate: Monday\nSubject: Hall\n\n{hall(7, 140)}"
  emails = [
    email("{hall(3, 40)}\n> Send me circuit 3.") + "> ",
    correction(hall(3, 140)),
    email("{hall(5, 40)}\n{quote}"),
    email("From the panel outward:\n{hall(7, 40)}\n{outlook_quote}"),
  ]
  report = """
    Emails: 3 (2 used, 0 superseded, 1 unreadable)

    {sound_hall(5, 2)}

    {sound_hall(7, 3)}

    {empty_lists}

    Unreadable emails
      {label(1)}: another email may be joined to it on this line
        > > {tuesday_separator}
    """
  expect_report(emails, report)
}

const far_run = "Run: 100 ft, 14 AWG, copper, 6 A, far"

fn with_file(circuit: Int, content_type: Str, name: Str, base64: Str) -> Text {
  "{monday}MIME-Version: 1.0\nContent-Type: multipart/mixed; boundary=b\n\n"
    + "--b\nContent-Type: text/plain\n\n{hall(circuit, 40)}\n"
    + "--b\nContent-Type: {content_type}\nContent-Disposition: attachment; filename={name}\n"
    + "Content-Transfer-Encoding: base64\n\n{base64}\n\n--b--\n\n"
}

test "a run in a .txt file of no particular type isn't skipped" with scenarios {
  emails = [
    with_file(1, "application/octet-stream", "rest.txt", codec.base64("{far_run}\n")),
    with_file(2, "application/octet-stream", "REST.TXT", codec.base64("{far_run}\r\n")),
    with_file(3, "application/octet-stream", "gate.txt", codec.base64("Use the north gate.\n")),
    with_file(4, "image/jpeg", "box.jpg", "/9j/4AAQ"),
  ]
  report = """
    Emails: 4 (2 used, 0 superseded, 2 unreadable)

    {sound_hall(3, 3)}

    {sound_hall(4, 4)}

    {empty_lists}

    Unreadable emails
      {label(1)}: this run is in an attachment, which isn't read
        > {far_run}
      {label(2)}: this run is in an attachment, which isn't read
        > {far_run}
    """
  expect_report(emails, report)
}

test "an attached run isn't lost after a heading, a rule or a CR, or to damage" with scenarios {
  whole = codec.base64("The rest:\n{far_run}\n")
  emails = [
    with_file(1, "text/html", "rest.html", codec.base64("<h2>The rest</h2>{far_run}")),
    with_file(2, "text/html", "rest.html", codec.base64("The rest<hr>{far_run}")),
    with_file(3, "text/plain", "rest.txt", codec.base64("The rest\r{far_run}\r")),
    with_file(4, "text/plain", "rest.txt", "{whole[..3]}{whole[4..]}"),
  ]
  report = """
    Emails: 4 (0 used, 0 superseded, 4 unreadable)

    {empty_lists}

    Unreadable emails
      {label(1)}: this run is in an attachment, which isn't read
        > {far_run}
      {label(2)}: this run is in an attachment, which isn't read
        > {far_run}
      {label(3)}: this run is in an attachment, which isn't read
        > {far_run}
      {label(4)}: a part's Base64, quoted-printable or uuencode is damaged
    """
  expect_report(emails, report)
}

test "a second run in a name isn't skipped if its size is like #14 or 1/0" with scenarios {
  emails = [
    email(hall(1, 40, "hall then 100 ft of #14 to the far light")),
    email(hall(2, 40, "hall then #14 to a 10 A heater")),
    email(hall(3, 40, "hall then 100 ft of 1/0")),
    email(hall(4, 40, "room #12")),
    email(hall(5, 40, "room #101 8 ft strips")),
  ]
  report = """
    Emails: 5 (2 used, 0 superseded, 3 unreadable)

    Panel LP-1, circuit 4: drop within the limit
      From {label(4)}
      Run  Feeds     Length  Load  Current  Conductor      Smallest    Drop  Percent
        1  room #12   40 ft   8 A      8 A  14 AWG copper  14 AWG    1.97 V    1.64%

    Panel LP-1, circuit 5: drop within the limit
      From {label(5)}
      Run  Feeds                  Length  Load  Current  Conductor      Smallest    Drop  Percent
        1  room #101 8 ft strips   40 ft   8 A      8 A  14 AWG copper  14 AWG    1.97 V    1.64%

    {empty_lists}

    Unreadable emails
      {label(1)}: the name may hold another run, which needs a line of its own
        > Run: 40 ft, 14 AWG, copper, 8 A, hall then 100 ft of #14 to the far light
      {label(2)}: the name may hold another run, which needs a line of its own
        > Run: 40 ft, 14 AWG, copper, 8 A, hall then #14 to a 10 A heater
      {label(3)}: the name may hold another run, which needs a line of its own
        > Run: 40 ft, 14 AWG, copper, 8 A, hall then 100 ft of 1/0
    """
  expect_report(emails, report)
}

test "a mark neither hides a second load nor spoils a tag" with scenarios {
  emails = [
    email(hall(1, 140, "10 A (closed)")),
    email(hall(2, 140, "(Closed) 10 A + 4 A")),
    email(hall(3, 140, "2AL1 (closed)")),
    email(hall(4, 140, "10 A heater (closed)")),
  ]
  report = """
    Emails: 4 (2 used, 0 superseded, 2 unreadable)

    Panel LP-1, circuit 3: OVER THE LIMIT
      From {label(3)}
      Run  Feeds          Length  Load  Current  Conductor      Smallest    Drop  Percent
        1  2AL1 (closed)  140 ft   8 A      8 A  14 AWG copper  14 AWG    6.88 V    5.74%  over

    Panel LP-1, circuit 4: OVER THE LIMIT
      From {label(4)}
      Run  Feeds                 Length  Load  Current  Conductor      Smallest    Drop  Percent
        1  10 A heater (closed)  140 ft   8 A      8 A  14 AWG copper  14 AWG    6.88 V    5.74%  over

    Circuits to fix
      Panel LP-1, circuit 3: over the limit from run 1, reaching 6.88 V (5.74%)
      Panel LP-1, circuit 4: over the limit from run 1, reaching 6.88 V (5.74%)

    {other_lists}

    Unreadable emails
      {label(1)}: a run has one load, so add these together
        > Run: 140 ft, 14 AWG, copper, 8 A, 10 A (closed)
      {label(2)}: a run has one load, so add these together
        > Run: 140 ft, 14 AWG, copper, 8 A, (Closed) 10 A + 4 A

    Plans
      Panel LP-1, circuit 3: no plan, since a closed run would have to be pulled
      Panel LP-1, circuit 4: no plan, since a closed run would have to be pulled

    Cost of the plans
      Labor: $0.00
      Total: $0.00 (incomplete)
    """
  expect_report(emails, report, "--plan")
}

const misplaced = "(closed) must be in a run's name, on its Run: line"

// The report's sections on `hall(circuit, 140)`, with this warning below the circuit's heading.
fn long_hall(circuit: Int, email_number: Int, warning: Str = "") -> Text {
  """
    Panel LP-1, circuit {circuit}: OVER THE LIMIT
      From {label(email_number)}{warning}
      Run  Feeds  Length  Load  Current  Conductor      Smallest    Drop  Percent
        1  hall   140 ft   8 A      8 A  14 AWG copper  14 AWG    6.88 V    5.74%  over

    Circuits to fix
      Panel LP-1, circuit {circuit}: over the limit from run 1, reaching 6.88 V (5.74%)

    {other_lists}
    """
}

fn long_hall_plan(circuit: Int, warning: Str = "") -> Text {
  """
    Plans
      Panel LP-1, circuit {circuit}: $137.20, leaving 2.72 V (2.26%){warning}
        run 1: 140 ft, 14 AWG to 10 AWG copper, $137.20

    Cost of the plans
      10 AWG copper: 140 ft, $137.20
      Labor: $0.00
      Total: $137.20
    """
}

test "a mark that's off its run's line isn't lost, unless it's quoted" with scenarios {
  emails = [
    email(hall(1, 140, "home run\n(closed)")),
    email(hall(2, 140, "home run under the slab to the\neast wing (CLOSED)")),
    email("The home run is (closed) now.\n\n{hall(3, 140)}"),
    email(
      "{hall(4, 140)}\n> Write (closed) if it is.\n\nFrom: Pat\nSent: Monday\n\nIs it (closed)?\n"
    ),
  ]
  report = """
    Emails: 4 (1 used, 0 superseded, 3 unreadable)

    {long_hall(4, 4)}

    Unreadable emails
      {label(1)}: {misplaced}
        > (closed)
      {label(2)}: {misplaced}
        > east wing (CLOSED)
      {label(3)}: {misplaced}
        > The home run is (closed) now.
    """
  expect_report(emails, "{report}\n\n{long_hall_plan(4)}", "--plan")
  expect_report(emails, report)
}

test "a mark in a circuit's name doesn't make a second circuit" with scenarios {
  emails = [
    email(hall(3, 140)),
    correction(hall(3, 140).replace("Circuit: 3", "Circuit: 3 (closed)")),
  ]
  second = "email 2 (al@example.com, 2026-12-15 15:00 UTC)"
  report = """
    Emails: 2 (1 used, 0 superseded, 1 unreadable)

    {long_hall(3, 1, "\n  May be out of date: {second} couldn't be read")}

    Unreadable emails
      {second}: {misplaced}
        > Circuit: 3 (closed)

    {long_hall_plan(3, ", may be out of date")}
    """
  expect_report(emails, report, "--plan")
}
