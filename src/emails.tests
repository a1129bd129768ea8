import codec
import time
import server/scenarios
import ./helpers/command { Report, expect_report, label, refused, replaced, short_hall }
import ./helpers/readers { problem_of, read_all, read_one }
import ./helpers/samples { body, hall, multipart, separator, usual_header }

fn at(timestamp: Str) -> Moment { time.parse(timestamp) else panic("that's a timestamp") }

test "each message gives one email, in order" {
  emails = read_all("{separator}{usual_header}\n{body}\n{separator}\n{separator}From: bo@x\n\nHi\n")
  expect emails.map(email => email.sender) == ["al@example.com", "envelope@example.com", "bo@x"]
  expect emails.map(email => email.reading is :readable(_, _)) == [true, false, false]
  expect read_all("").is_empty()
  expect read_all(body) fails mbox.FormatError {}
}

test "an email that's flagged as deleted still counts" {
  expect read_one("X-Status: D\n{usual_header}\n{body}") == read_one("{usual_header}\n{body}")
}

test "an unreadable email keeps its date and its circuit" {
  expect read_one("{usual_header}\n{body}Run: ?\n").reading is :unreadable(sent, about, problem)
    and sent == at("2026-12-14T15:00:00Z")
    and about == [CircuitName { panel: "LP-1", circuit: "12" }]
    and problem.line == "Run: ?"
}

test "the date is the sender's, or else the mailbox's" {
  expect read_one("{usual_header}\n{body}").sent() == at("2026-12-14T15:00:00Z")
  expect read_one("Date: 4 Jan 2027 10:00\n\n{body}").sent() == at("2027-01-04T10:00:00Z")
  expect read_one("From: al@x\n\n{body}").sent() == at("2027-01-06T08:00:00Z")
}

test "an email that can't be dated is unreadable" {
  expect problem_of(read_one("Date: soon\n\n{body}"))?.line == "Date: soon"
  expect problem_of(read_all("From al@x\nFrom: al@x\n\n{body}")[0]) is not none
}

test "a sender whose address is malformed is shown as written" {
  expect read_one("From: Al <al@x\n\n{body}").sender == "Al <al@x"
}

test "damage never loses an email or stops the reading" (position: u16, new_byte: u8?) {
  var message = copy "{usual_header}{multipart}--b\n\n{body}--b--\n".bytes
  index = Int(position) % message.size
  if new_byte is some(byte) { message[index] = byte } else { message.truncate(index) }
  emails = read_all(concat([separator, message, "\n\n{separator}{usual_header}\n{body}"]))
  expect emails.size == 2 and emails[1].reading is :readable(_, _)
}

test "an email that a From line cuts in two isn't checked from its first half" {
  emails =
    read_all("{separator}{usual_header}\n{body}\nFrom - the J-box\nRun: 200 ft, 12, cu, 9 A\n")
  expect problem_of(emails[0]) is not none
}

type LinePosition = Int where 0 <= it <= 5

test "no lines that begin with From make a circuit lose a run" (places: List<LinePosition>) {
  from_line = each("From ", "From al@x", "From - the J-box", "From 7:30 on 5 Jan 2027", "From here")
  var lines = "{body}\nRun: 9 ft, 12, cu, 1 A".lines().map(line => "{line}\n")
  for place in places { lines.insert(place, "{from_line}\n") }
  emails =
    read_all("{separator}{usual_header}\n{lines.join("")}\n{separator}{usual_header}\n{body}")
  expect emails.last() == read_one("{usual_header}\n{body}")
  for email in emails[..emails.size - 1] {
    if email.reading is :readable(_, circuit) { expect circuit.runs.size == 2 }
  }
}

test "a Content-Length field can't make one email swallow the next" {
  correction =
    "{separator}{usual_header}Content-Transfer-Encoding: base64\n\n{codec.base64(body)}\n"
  rest = "{body}\n{correction}"
  expect read_all("{separator}{usual_header}Content-Length: {rest.size}\n\n{rest}").size == 2
}

test "a mailbox reads the same whatever size an email says it has" {
  text = body + each("", ">From there it's 200 ft more\n")
  rest = "{text}\n{separator}{usual_header}\nThanks\n\n{separator}{usual_header}\n{body}"
  expect read_all("{separator}{usual_header}Content-Length: {each(0..=rest.size)}\n\n{rest}")
    == read_all("{separator}{usual_header}\n{rest}")
}

fn dated(date: Str, text: Str) -> Text {
  "{separator}From: al@example.com\nDate: {date}\n\n{text}\n"
}

test "the latest email is used, whatever its zone and wherever its date comes from" with scenarios {
  emails = [
    dated("14 Dec 2026 12:00:00 -0500", hall(1, 40)),
    dated("14 Dec 2026 16:00", hall(1, 140)),
    dated("14 Dec 2026 15:00:00 +0000", hall(2, 140)),
    dated("14 Dec 2026 10:00:00 -0500", hall(2, 40)),
    "From al@example.com Wed Dec 16 15:00:00 2026\nFrom: al@example.com\n\n{hall(3, 40)}\n",
    dated("15 Dec 2026 15:00:00 +0000", hall(3, 140)),
    dated("soon", hall(3, 140)),
  ]
  undated = "email 7 (al@example.com, no date)"
  expect_report(emails, Report {
    circuits: [
      short_hall(1, "email 1 (al@example.com, 2026-12-14 17:00 UTC)"),
      short_hall(2, label(4)),
      short_hall(3, label(5, day: 16), unread: undated),
    ],
    superseded: [
      replaced(1, "email 2 (al@example.com, 2026-12-14 16:00 UTC)", by: 1),
      replaced(2, label(3), by: 4),
      replaced(3, label(6, day: 15), by: 5),
    ],
    unreadable: [
      refused(undated, "it needs a date, to tell which email is the latest", "Date: soon"),
    ],
  })
}
