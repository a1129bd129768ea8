import codec
import time
import ./helpers/readers { problem_of, read_all, read_one }
import ./helpers/samples { body, multipart, separator, usual_header }

fn at(timestamp: Str) -> Moment { time.parse(timestamp) else panic("that's a timestamp") }

test "each message gives one email, in order" {
  emails = read_all("{separator}{usual_header}\n{body}\n{separator}\n{separator}From: bo@x\n\nHi\n")
  expect emails.map(email => email.sender) == ["al@example.com", "envelope@example.com", "bo@x"]
  expect emails.map(email => email.reading is :readable(_, _)) == [true, false, false]
  expect read_all("").is_empty()
  expect read_all(body) fails mbox.FormatError {}
}

test "the text is found however it's wrapped" {
  wrapped = each(
    "\n{body}".replace("\n", "\r\n"),
    "Content-Transfer-Encoding: base64\n\n{codec.base64(body)}\n",
    "Content-Transfer-Encoding: quoted-printable\nContent-Type: text/plain; charset=iso-8859-1\n\n"
      + body.replace("50 ft", "5=\n0=A0ft"),
    "{multipart}--b\n\n{body}--b\nContent-Type: text/html\n\n<p>Run: 9 ft</p>\n--b--\n",
  )
  expect read_one("{usual_header}{wrapped}") == read_one("{usual_header}\n{body}")
}

test "runs on both sides of a photo are all read" {
  email = read_one(
    "{usual_header}Content-Type: multipart/mixed; boundary=b\n\n--b\n\n{body.trim()}\n"
      + "--b\nContent-Type: image/png\n\nPNG\n--b\n\nRun: 9 ft, 12, cu, 1 A\n--b--\n"
  )
  expect email.reading is :readable(_, circuit) and circuit.runs.size == 2
}

test "an email's own text is read even if it has a file name" {
  expect read_one("{usual_header}Content-Type: text/plain; name=r.txt\n\n{body}")
    == read_one("{usual_header}\n{body}")
}

test "an email that's marked as deleted still counts" {
  expect read_one("X-Status: D\n{usual_header}\n{body}") == read_one("{usual_header}\n{body}")
}

test "an email that may have lost some of its text is unreadable" {
  wrapped = each(
    "{multipart}--b\n\n{body}",
    "Content-Transfer-Encoding: base64\n\n{codec.base64(body)}\n!!A\n",
    "Content-Transfer-Encoding: rot13\n\n{body}",
    "Content-Type: text/html\n\n{body}",
    "Content-Type: multipart/mixed; boundary=b\n\n--b\n\n{body}"
      + "--b\nContent-Type: text/html\n\n<p>Run: 9 ft, 12, cu, 1 A</p>\n--b--\n",
  )
  expect problem_of(read_one("{usual_header}{wrapped}")) is some(problem) and problem.line is none
}

test "an unreadable email keeps its date and its circuit" {
  expect read_one("{usual_header}\n{body}Run: ?\n").reading is :unreadable(sent, about, problem)
    and sent == at("2026-12-14T15:00:00Z")
    and about == [CircuitName { panel: "LP-1", circuit: "12" }]
    and problem.line == "Run: ?"
}

test "the date is the sender's, or else the mailbox's" {
  expect read_one("{usual_header}\n{body}").sent() == at("2026-12-14T15:00:00Z")
  expect read_one("Date: 4 Jan 2027 10:00\n\n{body}").sent() == at("2027-01-04T10:00:00Z")
  expect read_one("From: al@x\n\n{body}").sent() == at("2027-01-06T08:00:00Z")
}

test "an email that can't be dated is unreadable" {
  expect problem_of(read_one("Date: soon\n\n{body}"))?.line == "Date: soon"
  expect problem_of(read_all("From al@x\nFrom: al@x\n\n{body}")[0]) is not none
}

test "a sender whose address is malformed is shown as written" {
  expect read_one("From: Al <al@x\n\n{body}").sender == "Al <al@x"
}

test "damage never loses an email or stops the reading" (position: u16, new_byte: u8?) {
  var message = copy "{usual_header}{multipart}--b\n\n{body}--b--\n".bytes
  index = Int(position) % message.size
  if new_byte is some(byte) { message[index] = byte } else { message.truncate(index) }
  emails = read_all(concat([separator, message, "\n\n{separator}{usual_header}\n{body}"]))
  expect emails.size == 2 and emails[1].reading is :readable(_, _)
}

test "an email that a From line cuts in two isn't checked from its first half" {
  emails =
    read_all("{separator}{usual_header}\n{body}\nFrom - the J-box\nRun: 200 ft, 12, cu, 9 A\n")
  expect problem_of(emails[0]) is not none
}

type LinePosition = Int where 0 <= it <= 5

test "no lines that begin with From make a circuit lose a run" (places: List<LinePosition>) {
  from_line = each("From ", "From al@x", "From - the J-box", "From 7:30 on 5 Jan 2027", "From here")
  var lines = "{body}\nRun: 9 ft, 12, cu, 1 A".lines().map(line => "{line}\n")
  for place in places { lines.insert(place, "{from_line}\n") }
  emails =
    read_all("{separator}{usual_header}\n{lines.join("")}\n{separator}{usual_header}\n{body}")
  expect emails.last() == read_one("{usual_header}\n{body}")
  for email in emails[..emails.size - 1] {
    if email.reading is :readable(_, circuit) { expect circuit.runs.size == 2 }
  }
}

test "a Content-Length field can't make one email swallow the next" {
  correction =
    "{separator}{usual_header}Content-Transfer-Encoding: base64\n\n{codec.base64(body)}\n"
  rest = "{body}\n{correction}"
  expect read_all("{separator}{usual_header}Content-Length: {rest.size}\n\n{rest}").size == 2
}

test "a mailbox reads the same whatever size an email says it has" {
  text = body + each("", ">From there it's 200 ft more\n")
  rest = "{text}\n{separator}{usual_header}\nThanks\n\n{separator}{usual_header}\n{body}"
  expect read_all("{separator}{usual_header}Content-Length: {each(0..=rest.size)}\n\n{rest}")
    == read_all("{separator}{usual_header}\n{rest}")
}

test "a name whose letters were lost is unreadable" {
  header = "{usual_header}Content-Type: text/plain; charset=utf-8\n\n"
  email =
    read_one(concat([header, "Panel: B", [0xe2], "t\nCircuit: 12\nRun: 50 ft, 12, cu, 6 A\n"]))
  expect problem_of(email)?.line == "Panel: B\u{fffd}t"
}

test "names that differ in a byte are never taken for one circuit" {
  charset = each("", "; charset=utf-8", "; charset=us-ascii", "; charset=shift_jis")
  (first, second) = each(("Panel", "Circuit"), ("Circuit", "Panel"))
  start = "{usual_header}Content-Type: text/plain{charset}\n\n{first}: 1\n{second}: B"
  keys = [0xe2, u8(each(0xe3..=0xef))].filter_map(byte => {
    email = read_one(concat([start, [byte], "\nRun: 50 ft, 12, cu, 6 A\n"]))
    if email.reading is :readable(_, circuit) { circuit.name.key() } else { none }
  })

  if keys is [one, other] { expect one != other }
}

const joined_reason = "another email may be joined to it on this line"

// The cut may be in the separator, the header, the text, an attachment or a boundary.
test "wherever a mailbox ends, the email that's added to it is read or its line is shown" {
  whole = each("", "\n", "{separator}{usual_header}\n{body}\n")
    + "{separator}{usual_header}Content-Type: multipart/mixed; boundary=b\n\n--b\n\n{body}From Al\n"
    + "--b\nContent-Type: image/png\nContent-Transfer-Encoding: base64\n\nUE5H\n--b--\n"
  start = whole.bytes.find_last_bytes(separator) else panic("it has a separator")
  first = whole[..each(start + "From ".size..=whole.size)]
  added = "From bo@x Thu Jan  7 08:00:00 2027"
  emails = read_all("{first}{added}\nFrom: bo@x\n\n{body}")
  last = emails[emails.size - 1]
  if first.ends_with("\n") {
    expect emails.size == read_all(first).size + 1 and last.reading is :readable(_, _)
  } else {
    line = first.lines()[first.lines().size - 1]
    expect problem_of(last) == Problem { reason: joined_reason, line: line + added }
    expect emails.size == max(1, read_all(first.trim_suffix(line)).size)
  }
}

test "any dated separator is noticed, after any text" {
  ending = each(
    "From - Thu Jan 07 08:00:00 2027",
    "From 17@xxx Thu Jan 07 08:00:00 +0000 2027",
    "From MAILER-DAEMON Thu Jan  7 08:00:00 2027 -0500",
    "From bo@x Thu Jan  7 08:00:00 EST 2027",
    "From bo@x Thu Jan  7 08:00 2027",
    "From bo@x Thu, 7 Jan 2027 08:00:00 GMT",
  )
  line = each("Thanks", "> Al", "From Al", "From the roof, ", "José", "\u{feff}", " ") + ending
  text = "{separator}{usual_header}\n{body}{line}\nFrom: bo@x\nSubject: Hall\n\n{body}"
  expect read_all(text.replace("\n", each("\n", "\r\n"))).map(problem_of)
    == [Problem { reason: joined_reason, line: line.trim() }]
}

test "a join is the reason that's given, whatever else is wrong" {
  line = "Thanks, Al{separator.trim()}"
  message = each(
    "{usual_header}\n{body}{line}\nFrom - the J-box\n",
    "{usual_header}\nForwarded message\n{body}Run: ?\n{line}",
    "Date: soon\nContent-Type: text/html\n\n{line}\n",
  )
  expect problem_of(read_all("{separator}{message}")[0]) == Problem { reason: joined_reason, line }
}

test "a separator that's quoted, undated or inside a sentence is no join" {
  line = each(
    each(">", ">>", "> ", "> > ") + separator.trim(),
    "Sent From al@x",
    "Sent From al@x 7 Jan 2027",
    "Power is off. From 7:30 on 5 Jan 2027",
    "It has {separator.trim()} on top",
  )
  expect read_one("{usual_header}\n{body}{line}\n") == read_one("{usual_header}\n{body}")
}

table QuoteMark | text: Str {
  angle         | ">"
  space         | " "
  tab           | "\t"
}

table SeparatorWord | text: Str {
  address           | "bo@x"
  daemon            | "MAILER-DAEMON"
  name              | "Bo Díaz <bo@x>"
  dash              | "-"
  day               | "Thu Jan 7"
  slashed_day       | "1/7/2027"
  time              | "8:00:00"
  year              | "2027"
}

table OtherField | text: Str {
  subject        | "Subject: Hall\n"
  folded         | "Received: from x\n\tby y;\n Thu, 7 Jan 2027\n"
  empty          | "X-Keywords:\n"
  spaced         | "To : pat@x\n"
}

test "an email with From and Date headers is read or shown, whatever its From line says" (
  marks: List<QuoteMark>,
  words: List<SeparatorWord>,
  others: [OtherField?; 3],
) {
  line = "{marks.map(mark => mark.text).join("")}From {words.map(word => word.text).join(" ")}"
  (first, second) =
    each(("From: bo@x", "Date: 7 Jan 2027 08:00"), ("DATE: 7 Jan 2027 08:00", "from:\n bo@x"))
  fields = others.map(field => field?.text else "")
  added = "{line}\n{fields[0]}{first}\n{fields[1]}{second}\n{fields[2]}\n{body}"
  above = each("\n", "{usual_header}\n{body}", "{usual_header}{multipart}--b\n\n{body}--b--\n\n")
  emails = read_all("{separator}{above}{added}".replace("\n", each("\n", "\r\n")))
  if emails is [_, read] {
    expect read.sender == "bo@x" and read.reading is :readable(_, _)
  } else {
    // The mailbox reader takes one > from the start of a line like ">>From ".
    shown = if marks.all(mark => mark is :angle) { line.trim_prefix(">") } else { line[..] }
    expect emails.map(problem_of) == [Problem { reason: joined_reason, line: shown.trim() }]
  }
}

table Below   | text: Str                  | is_from_line: Bool | is_field: Bool {
  from_line   | "From the roof"            | true               | false
  quoted_line | "> From the roof"          | true               | false
  folded_line | " From the roof"           | true               | false
  folded      | " and on"                  | false              | false
  from        | "From: Pat"                | false              | true
  date        | "Date: Monday"             | false              | true
  other       | "Resent-Date: From Monday" | false              | true
  quoted      | ">Date: Monday"            | false              | false
  prose       | "See this: the roof"       | false              | false
  blank       | ""                         | false              | false
}

// Returns the first From line that has a header straight below it, with a From and a Date.
fn first_join(lines: [Below]) -> Below? {
  for at, line in lines {
    var header = List<Below>()
    for next in lines[at + 1..] {
      if not (next.is_field or (next.text.starts_with(" ") and not header.is_empty())) { break }
      header.push(next)
    }

    if line.is_from_line and header.has(:from) and header.has(:date) { return line }
  }

  none
}

// Lines that are all drawn would seldom make a join, so each is put into one.
test "a From line is a join just when a header with From and Date follows it directly" (
  strays: [Below?; 4],
) {
  join = [each(Below.from_line, :quoted_line), :from, :date]
  lines = List
    .filled_by(7, at => if at % 2 == 0 { strays[at / 2] } else { some(join[at / 2]) })
    .filter_map(line => line)
  email = read_one("{usual_header}\n{body}{lines.map(line => "{line.text}\n").join("")}")
  expect problem_of(email)
    == first_join(lines).map(line => Problem { reason: joined_reason, line: line.text.trim() })
}

test "a From line straight below a separator is no join" {
  line = each(">{separator}", "From MAILER-DAEMON\n")
  expect read_one("{line}{usual_header}\n{body}") == read_one("{usual_header}\n{body}")
}
