import codec
import server/scenarios
import ./helpers/command {
  Report, expect_report, label, long_hall, long_hall_to_fix, refused, replaced, short_hall,
}
import ./helpers/readers { problem_of, read_all, read_one }
import ./helpers/samples { body, email, hall, multipart, separator, usual_header }
import ./problems { Problem }

const joined_reason = "another email may be joined to it on this line"

// The cut may be in the separator, the header, the text, an attachment or a boundary.
test "wherever a mailbox ends, the email that's added to it is read or its line is shown" {
  whole = each("", "\n", "{separator}{usual_header}\n{body}\n")
    + "{separator}{usual_header}Content-Type: multipart/mixed; boundary=b\n\n--b\n\n{body}From Al\n"
    + "--b\nContent-Type: image/png\nContent-Transfer-Encoding: base64\n\nUE5H\n--b--\n"
  start = whole.bytes.find_last_bytes(separator) else panic("it has a separator")
  first = whole[..each(start + "From ".size..=whole.size)]
  added = "From bo@x Thu Jan  7 08:00:00 2027"
  emails = read_all("{first}{added}\nFrom: bo@x\n\n{body}")
  last = emails[emails.size - 1]
  if first.ends_with("\n") {
    expect emails.size == read_all(first).size + 1 and last.reading is :readable(_, _)
  } else {
    line = first.lines()[first.lines().size - 1]
    expect problem_of(last) == Problem { reason: joined_reason, line: line + added }
    expect emails.size == max(1, read_all(first.trim_suffix(line)).size)
  }
}

test "any dated separator is noticed, after any text" {
  ending = each(
    "From - Thu Jan 07 08:00:00 2027",
    "From 17@xxx Thu Jan 07 08:00:00 +0000 2027",
    "From MAILER-DAEMON Thu Jan  7 08:00:00 2027 -0500",
    "From bo@x Thu Jan  7 08:00:00 EST 2027",
    "From bo@x Thu Jan  7 08:00 2027",
    "From bo@x Thu, 7 Jan 2027 08:00:00 GMT",
  )
  line = each("Thanks", "> Al", "From Al", "From the roof, ", "José", "\u{feff}", " ") + ending
  text = "{separator}{usual_header}\n{body}{line}\nFrom: bo@x\nSubject: Hall\n\n{body}"
  expect read_all(text.replace("\n", each("\n", "\r\n"))).map(problem_of)
    == [Problem { reason: joined_reason, line: line.trim() }]
}

test "a join is the reason that's given, whatever else is wrong" {
  line = "Thanks, Al{separator.trim()}"
  message = each(
    "{usual_header}\n{body}{line}\nFrom - the J-box\n",
    "{usual_header}\nForwarded message\n{body}Run: ?\n{line}",
    "Date: soon\nContent-Type: text/html\n\n{line}\n",
  )
  expect problem_of(read_all("{separator}{message}")[0]) == Problem { reason: joined_reason, line }
}

test "a separator that's quoted, undated or inside a sentence is no join" {
  line = each(
    each(">", ">>", "> ", "> > ") + separator.trim(),
    "Sent From al@x",
    "Sent From al@x 7 Jan 2027",
    "Power is off. From 7:30 on 5 Jan 2027",
    "It has {separator.trim()} on top",
  )
  expect read_one("{usual_header}\n{body}{line}\n") == read_one("{usual_header}\n{body}")
}

table PrefixPart | text: Str {
  angle          | ">"
  space          | " "
  tab            | "\t"
}

table SeparatorWord | text: Str {
  address           | "bo@x"
  daemon            | "MAILER-DAEMON"
  name              | "Bo Díaz <bo@x>"
  dash              | "-"
  day               | "Thu Jan 7"
  slashed_day       | "1/7/2027"
  time              | "8:00:00"
  year              | "2027"
}

table OtherField | text: Str {
  subject        | "Subject: Hall\n"
  folded         | "Received: from x\n\tby y;\n Thu, 7 Jan 2027\n"
  empty          | "X-Keywords:\n"
  spaced         | "To : pat@x\n"
}

test "an email with From and Date headers is read or shown, whatever its From line says" (
  prefix: List<PrefixPart>,
  words: List<SeparatorWord>,
  others: [OtherField?; 3],
) {
  line = "{prefix.map(part => part.text).join("")}From {words.map(word => word.text).join(" ")}"
  (first, second) =
    each(("From: bo@x", "Date: 7 Jan 2027 08:00"), ("DATE: 7 Jan 2027 08:00", "from:\n bo@x"))
  fields = others.map(field => field?.text else "")
  added = "{line}\n{fields[0]}{first}\n{fields[1]}{second}\n{fields[2]}\n{body}"
  above = each("\n", "{usual_header}\n{body}", "{usual_header}{multipart}--b\n\n{body}--b--\n\n")
  emails = read_all("{separator}{above}{added}".replace("\n", each("\n", "\r\n")))
  if emails is [_, read] {
    expect read.sender == "bo@x" and read.reading is :readable(_, _)
  } else {
    // The mailbox reader takes one > from the start of a line like ">>From ".
    shown = if prefix.all(part => part is :angle) { line.trim_prefix(">") } else { line[..] }
    expect emails.map(problem_of) == [Problem { reason: joined_reason, line: shown.trim() }]
  }
}

table Below   | text: Str                  | is_from_line: Bool | is_field: Bool {
  from_line   | "From the roof"            | true               | false
  quoted_line | "> From the roof"          | true               | false
  folded_line | " From the roof"           | true               | false
  folded      | " and on"                  | false              | false
  from        | "From: Pat"                | false              | true
  date        | "Date: Monday"             | false              | true
  other       | "Resent-Date: From Monday" | false              | true
  quoted      | ">Date: Monday"            | false              | false
  prose       | "See this: the roof"       | false              | false
  blank       | ""                         | false              | false
}

// Returns the first From line that has a header straight below it, with a From and a Date.
fn first_join(lines: [Below]) -> Below? {
  for at, line in lines {
    var header = List<Below>()
    for next in lines[at + 1..] {
      if not (next.is_field or (next.text.starts_with(" ") and not header.is_empty())) { break }
      header.push(next)
    }

    if line.is_from_line and header.has(:from) and header.has(:date) { return line }
  }

  none
}

// Lines that are all drawn would seldom make a join, so each is put into one.
test "a From line is a join just when a header with From and Date follows it directly" (
  strays: [Below?; 4],
) {
  join = [each(Below.from_line, :quoted_line), :from, :date]
  lines = List
    .filled_by(7, at => if at % 2 == 0 { strays[at / 2] } else { some(join[at / 2]) })
    .filter_map(line => line)
  email = read_one("{usual_header}\n{body}{lines.map(line => "{line.text}\n").join("")}")
  expect problem_of(email)
    == first_join(lines).map(line => Problem { reason: joined_reason, line: line.text.trim() })
}

test "a From line straight below a separator is no join" {
  line = each(">{separator}", "From MAILER-DAEMON\n")
  expect read_one("{line}{usual_header}\n{body}") == read_one("{usual_header}\n{body}")
}

test "an email doesn't vanish where two mailboxes were joined" with scenarios {
  encoded = "MIME-Version: 1.0\nContent-Type: text/plain\nContent-Transfer-Encoding: base64\n"
  correction = each(
    email(hall(3, 140), day: 15),
    email("{codec.base64(hall(3, 140))}\n", day: 15, fields: encoded),
  )
  emails = [email(hall(3, 40)) + "Thanks, Al", correction, email(hall(5, 40), 16, "bo")]
  expect_report(emails, Report {
    circuits: [short_hall(5, label(2, 16, "bo"))],
    unreadable: [refused(label(1), joined_reason, "Thanks, Al{separator.trim()}")],
  })
}

test "an email doesn't vanish below a separator of an unusual form" with scenarios {
  (dated, undated) = ("From al@example.com 12/15/2026 3:00:00 PM", "From MAILER-DAEMON")
  emails = [
    email(hall(3, 40)),
    email(hall(3, 140), day: 15).replace(separator.trim(), dated),
    email(hall(5, 40)),
    email(hall(7, 140), day: 15).replace(separator.trim(), undated),
    email(hall(9, 40)),
  ]
  expect_report(emails, Report {
    circuits: [short_hall(9, label(3))],
    unreadable: [
      refused(label(1), joined_reason, dated),
      refused(label(2), joined_reason, undated),
    ],
  })
}

test "an email doesn't vanish after a mailbox that ends in a quote's >" with scenarios {
  quote = "> From pat@example.com Mon Dec 14 12:00:00 2026\n> From: pat@example.com\n"
    + "> Date: Mon, 14 Dec 2026 12:00:00 +0000\n"
  outlook_quote = "From: Pat\nDate: Monday\nSubject: Hall\n\n{hall(7, 140)}"
  emails = [
    email("{hall(3, 40)}\n> Send me circuit 3.") + "> ",
    email(hall(3, 140), day: 15),
    email("{hall(5, 40)}\n{quote}"),
    email("From the panel outward:\n{hall(7, 40)}\n{outlook_quote}"),
  ]
  expect_report(emails, Report {
    circuits: [short_hall(5, label(2)), short_hall(7, label(3))],
    unreadable: [refused(label(1), joined_reason, "> {separator.trim()}")],
  })
}

test "a cut, an undated separator and a join in a run's name are told apart" with scenarios {
  far_run = "Run: 100 ft, 14 AWG, copper, 6 A, far"
  emails = [
    email("{hall(1, 40)}From - the J-box\n\n{far_run}\n"),
    email(hall(2, 40)),
    email(hall(2, 140), day: 15).replace(separator, "From al@example.com\n"),
    email(hall(3, 40)).trim_end(),
    "{separator}From: al@example.com\n\n{hall(3, 140)}\n",
  ]
  joined = "Run: 40 ft, 14 AWG, copper, 8 A, hall{separator.trim()}"
  expect_report(emails, Report {
    circuits: [long_hall(2, label(4, day: 15))],
    to_fix: [long_hall_to_fix(2)],
    superseded: [replaced(2, label(3), by: 4)],
    unreadable: [
      refused(label(1), "the next email may be the rest of it, cut off at a From line"),
      refused("email 2 (-, no date)", "a Panel: line must come before the runs", far_run),
      refused(label(5), joined_reason, joined),
    ],
  })
}

fn passed_on(file: [u8], chunk_size: Int) -> List<u8> {
  var chunks = file.chunks(chunk_size), escaper = Escaper.new(), out = List<u8>()
  while escaper.next(() => copy try chunks.next()) is some(lines) { out.extend(lines) }
  out
}

type ChunkSize = Int where 1 <= it <= 100

test "a file with no join is passed on as it is" (lines: List<List<u8>>, chunk_size: ChunkSize) {
  file = concat(["From al@x Mon Jan  4 15:00:00 2027\n", lines.join("\nFrom ")])
  if joined_line(file) is none { expect passed_on(file, chunk_size) == file }
}

test "only a joined line that begins with From is escaped, in chunks of any size" {
  dated = separator.trim()
  start = "{dated}\nThanks{dated}\n"
  joined = each("From Al{dated}", "From From MonJan1 0:0:0 0000") + each("", "\n", "\r\nHi")
  expect passed_on(start + joined, each(1..=130)).utf8_lossy() == "{start}>{joined}"
}
