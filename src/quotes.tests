import server/scenarios
import ./circuit_names { circuits_named_in }
import ./helpers/command {
  Report, expect_report, label, long_hall, long_hall_to_fix, refused, replaced,
}
import ./helpers/readers { circuit_with, read_text, refused_line }
import ./helpers/samples { email, hall, names, run_line }
import ./problems { Problem }

test "the email that a reply quotes is left out" {
  quote = each(
    "On Monday, Al wrote:\n> Panel: LP-1\n> Circuit: 12\n> {run_line}",
    "-----Original Message-----\nFrom: Al\nSent: Monday\n\n{names}{run_line}{run_line}",
  )
  expect read_text("{names}{run_line}\n{quote}") == circuit_with(1)
}

test "a reply from Outlook for Mac doesn't resend the details that it quotes" {
  reply = "Which room?\n\nFrom: Al\nDate: Monday\nTo: Pat\nSubject: Hall\n\n{names}{run_line}"
  expect refused_line(reply) == "Which room?"
}

type HeaderLine = sent | date | to | cc | wrapped

test "a reply reads the same whatever header it quotes" (between: [HeaderLine?; 4]) {
  bold = each("", "*")
  middle = between.filter_map(line => line).map(line => match line {
    :sent => "{bold}Sent:{bold} Monday\n"
    :date => "{bold}Date:{bold} Monday\n"
    :to => "{bold}To:{bold} Pat\n"
    :cc => "{bold}Cc:{bold} Bo\n"
    :wrapped => "<al@example.com>\n"
  })

  header = "{bold}From:{bold} Al\n{middle.join("")}{bold}Subject:{bold} Hall\n"
  own = each("Which room?\n", "{names}{run_line}")
  expect own_lines("{own}\n{header}\n{names}{run_line}{run_line}") == own_lines(own)
}

test "a From line that begins no quoted header hides nothing" {
  expect read_text("From: Al\nDate: Monday\n\n{names}{run_line}") == circuit_with(1)
  forward =
    "---------- Forwarded message ---------\nFrom: Al\nDate: Monday\nSubject: Hall\nTo: Pat\n"
  expect circuits_named_in(own_lines("{forward}\n{names}{run_line}")) == [circuit_with(1).name]
  below = each("{run_line}Subject: Hall", "Rn: 9 ft\nSubject: Hall")
  expect read_text("{names}{run_line}From: the J-box\n{below}") fails Problem { .. }
}

table Above       | text: Str                                | is_sign: Bool {
  greeting        | "Hi Pat,"                                | false
  blank           | ""                                       | false
  quote           | "> Which room?"                          | false
  quoted_signs    | "> Forwarded message from Bo <bo@example.com>" | false
  bare_address    | "Write to al@example.com"                | false
  link            | "See the map <https://example.com/@40.1,-73.9>" | false
  picture         | "<image001.png>"                         | false
  comparisons     | "Keep it <3% @ the saw, and > code"      | false
  unclosed        | "<@> <al@> <@al> <al@example.com"        | false
  gmail           | "---------- Forwarded message ---------" | true
  apple           | "Begin FORWARDED\u{a0}MESSAGE:"          | true
  german          | "Von: Al <al@example.com>"               | true
  french          | "Le 4 janv., José < josé@example.fr > a écrit :" | true
  linked_address  | "*De:* Al <al@example.com<mailto:al@example.com>>" | true
  second_brackets | "<External> <al@x>"                      | true
}

test "details are refused just when a sign stands above them, below any quote" (
  above: List<Above>,
  below: List<Above>,
) {
  var first_sign: Text? = none
  for line in above {
    if line.text.starts_with(">") { first_sign = none }
    if line.is_sign and first_sign is none { first_sign = line.text.replace("\u{a0}", " ") }
  }

  text =
    (above.map(line => line.text) + [names, run_line] + below.map(line => line.text)).join("\n")
  if first_sign is none {
    expect read_text(text) == circuit_with(1)
  } else {
    expect refused_line(text) == first_sign
  }
}

test "a forward, or a reply from an Outlook in Spanish, doesn't undo a correction" with scenarios {
  (sender, greeting, sign, header) = each(
    (
      "pat",
      "For the file.",
      "---------- Forwarded message ---------",
      "From: Al <al@example.com>\nDate: Mon, Dec 14, 2026 at 3:00 PM\nSubject: Hall lights\n"
        + "To: <office@example.com>",
    ),
    (
      "bo",
      "Which room?",
      "De: Al <al@example.com>",
      "Enviado el: lunes, 14 de diciembre de 2026 15:00\nPara: Bo <bo@example.com>\n"
        + "Asunto: Hall lights",
    ),
  )
  emails = [
    email(hall(3, 40)),
    email(hall(3, 140), day: 15),
    email("{greeting}\n\n{sign}\n{header}\n\n{hall(3, 40)}", 16, sender),
  ]
  third = label(3, 16, sender)
  expect_report(emails, Report {
    circuits: [long_hall(3, label(2, day: 15), unread: third)],
    to_fix: [long_hall_to_fix(3)],
    superseded: [replaced(3, label(1), by: 2)],
    unreadable: [refused(third, "the details below this line may be from an earlier email", sign)],
  })
}

test "a correction that's typed below a quote is read" with scenarios {
  quote = hall(3, 40).lines().map(line => "> {line}\n").join("")
  reply = "On Monday, Al <al@example.com> wrote:\n{quote}\nI measured it again.\n\n{hall(3, 140)}"
  expect_report([email(hall(3, 40)), email(reply, day: 15)], Report {
    circuits: [long_hall(3, label(2, day: 15))],
    to_fix: [long_hall_to_fix(3)],
    superseded: [replaced(3, label(1), by: 2)],
  })
}

test "a bare address above the details is skipped, as is small talk below" with scenarios {
  text = "You don't often get email from al@example.com.\n\n"
    + hall(3, 40, "8 ft strip lights")
    + "\nIt's on a 20 A breaker.\n\nAl <al@example.com>\n"
  circuit = """
    Panel LP-1, circuit 3: drop within the limit
      From {label(1)}
      Run  Feeds              Length  Load  Current  Conductor      Smallest    Drop  Percent
        1  8 ft strip lights   40 ft   8 A      8 A  14 AWG copper  14 AWG    1.97 V    1.64%
    """
  expect_report([email(text)], Report { circuits: [circuit] })
}
