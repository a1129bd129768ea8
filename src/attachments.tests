import codec
import server/scenarios
import ./helpers/command { Report, expect_report, label, refused, short_hall }
import ./helpers/readers { problem_of, read_one }
import ./helpers/samples { body, email, hall, multipart, separator, usual_header }

const attached_run = "Run: 9 ft, 12, cu, 1 A"
const attached_reason = "this run is in an attachment, which isn't read"

fn attached_run_problem() -> Problem { Problem { reason: attached_reason, line: attached_run } }

// Returns a message that says `text`, and then has this part.
fn attach(part: Str, text: Str = body, kind: Str = "mixed") -> Text {
  boundary = "b{part.size}x"  // Any boundary inside the part was made from a smaller size.
  "{usual_header}Subject: Hall\nContent-Type: multipart/{kind}; boundary={boundary}\n\n"
    + "--{boundary}\n\n{text}\n--{boundary}\n{part}\n--{boundary}--\n"
}

fn file_part(content_type: Str, content: Str, encoding: Str = "7bit") -> Text {
  "Content-Type: {content_type}\nContent-Disposition: attachment\n"
    + "Content-Transfer-Encoding: {encoding}\n\n{content}"
}

type Attaching = as_is | global | base64 | quoted_printable | eml_file | in_digest
type FewAttachings = List<Attaching> where it.size <= 2

fn email_part(message: Str, how: Attaching) -> Text {
  match how {
    :as_is => "Content-Type: message/rfc822\n\n{message}"
    :global => "Content-Type: message/global\nContent-Disposition: inline\n\n{message}"
    :base64 =>
      "Content-Type: message/rfc822\nContent-Transfer-Encoding: base64\n\n{codec.base64(message)}"
    :quoted_printable =>
      "Content-Type: message/global\nContent-Transfer-Encoding: quoted-printable\n\n"
        + message.replace("=", "=3D")
    :eml_file => "Content-Type: application/octet-stream; name=Rest.EML\n\n{message}"
    :in_digest => {
      boundary = "d{message.size}x"
      "Content-Type: multipart/digest; boundary={boundary}\n\n--{boundary}\n\n{message}\n--{boundary}--"
    }
  }
}

// Returns a part that has this one inside as many attached emails as there are levels.
fn nested(part: Str, levels: [Attaching]) -> Text {
  var outer = copy part
  for how in levels { outer = email_part(attach(outer, "Hi"), how) }
  outer
}

fn problem_with(part: Str) -> Problem? { problem_of(read_one(attach(part))) }

test "an attached email or text with no Run line isn't read" {
  text = "Panel: LP-2\n250 ft of 12 AWG"
  part = each(
    "Content-Disposition: attachment; filename=order.txt\n\n{text}",
    email_part("{usual_header}\n{text}", :as_is),
  )
  expect read_one(attach(part)) == read_one("{usual_header}\n{body}")
}

test "a run in an attachment isn't passed over" {
  expect problem_with("Content-Disposition: attachment; filename=old.txt\n\n{attached_run}")
    == attached_run_problem()
}

test "a Run line in any kind of text part is counted, or the email is unreadable" {
  header = "Content-Type: text/{each("plain", "plain; name=r.txt", "csv", "enriched", "html")}"
    + each("", "\nContent-Disposition: inline", "\nContent-Disposition: attachment")
  (encoding, text) =
    each(("7bit", copy attached_run), ("base64", codec.base64("The rest:\n{attached_run}")))
  kind = each("mixed", "related", "report", "parallel", "signed")
  email = read_one(attach("{header}\nContent-Transfer-Encoding: {encoding}\n\n{text}", body, kind))
  if email.reading is :readable(_, circuit) { expect circuit.runs.size == 2 }
}

test "a file is searched just if it's a text by type or name, however its lines end" (
  levels: FewAttachings,
) {
  kind = each("text/plain", "text/html", "application/octet-stream", "image/png")
  name = each("r.txt", "R.Txt", "r.txt.doc", "rtxt")
  text = ["> Hi", "The rest", attached_run, "Al"].join(each("\n", "\r\n", "\r"))
  is_searched = kind.starts_with("text/") or name is "r.txt" | "R.Txt"
  expect problem_with(
    nested(file_part("{kind}; name={name}", codec.base64(text), "base64"), levels)
  ) == if is_searched { some(attached_run_problem()) } else { none }
}

test "a .txt file is searched even if it's uuencoded in the email's text" {
  file = "begin 644 rest.txt\n*4G5N.B Y(&9T\"@  \n`\nend\n"
  expect problem_of(read_one("{usual_header}\n{body}{file}"))?.line == "Run: 9 ft"
}

test "a Run line is found among an attachment's HTML tags" {
  page = "<p>The rest<br><b>Run:</b> 9 ft, 12, cu, 1 A</p>"
  expect problem_with(file_part("text/html", page)) == attached_run_problem()
}

// These are the elements that the HTML standard has a browser put on lines of their own.
const block_tags = "address article aside blockquote body caption center dd details dialog dir div "
  + "dl dt fieldset figcaption figure footer form h1 h2 h3 h4 h5 h6 header hgroup hr legend li "
  + "listing main menu nav ol p pre search section summary table tr ul xmp"

test "a run is found wherever a browser would begin a line with it" {
  tags = block_tags.words().list()
  tag = tags[each(0..tags.size)]
  page = each("The rest<{tag}>{attached_run}</{tag}>Al", "<{tag}>The rest</{tag}>{attached_run}")
  expect problem_with(file_part("text/html", page)) == attached_run_problem()
}

test "a run is found below a page's title, and across a row's cells" {
  page = each("<title>Rest</title>{attached_run}", "<tr><td>Run: <td>9 ft, 12, cu, 1 A")
  expect problem_with(file_part("text/html", page)) == attached_run_problem()
}

type OuterAttachings = List<Attaching> where it.size <= 3

test "an attached email's text is treated as an attached text, however it's attached" (
  how: Attaching,
  levels: OuterAttachings,
) {
  run = attached_run
  text = each("The rest:\n{run}\nRun: ?", "> {run}", "From: Bo\nSent: Monday\n{run}", "Load: 9 A")
  attached_text = read_one(attach("Content-Disposition: attachment\n\n{text}"))
  content = each(
    "\n{text}",
    "Content-Transfer-Encoding: base64\n\n{codec.base64(text)}",
    "Content-Type: text/html\n\n<p>{text.replace("\n", "<br>")}</p>",
    "{multipart}--b\n\n{text}\n--b\nContent-Type: text/html\n\n<p>Hi</p>\n--b--",
    "Content-Type: multipart/mixed; boundary=b\n\n--b\n\nHi\n"
      + "--b\nContent-Disposition: attachment\n\n{text}\n--b--",
  )
  part = email_part("{usual_header}Subject: The rest\n{content}", how)
  expect read_one(attach(nested(part, levels))) == attached_text
}

test "a run isn't lost however deep its email is attached" {
  how = each(Attaching.as_is, :eml_file)
  innermost = email_part("{usual_header}\n{body}", how)
  expect problem_with(nested(innermost, List.filled(each(30, 150) - 1, how))) is not none
}

test "a run isn't lost in an attached email that's damaged, or saved with its separator" {
  inner = each(
    "{separator}{usual_header}Subject: Hall\n\n{body}",
    "{usual_header}Subject: Hall\n{multipart}{body}",
    "{usual_header}Subject: Hall\n{multipart}--b\n\n{body}",
    attach(nested(email_part("{usual_header}\n{body}", :as_is), List.filled(59, Attaching.as_is))),
  )
  part = email_part(inner, each(Attaching.all)).replace("\nFrom ", "\n>From ")
  expect problem_with(part) is not none
}

test "a run is found in a saved email, however its lines end" {
  saved = "{usual_header}Subject: Hall\n\nThe rest\n{attached_run}\n".replace(
    "\n",
    each("\n", "\r\n", "\r"),
  )
  kind = each("message/rfc822", "application/octet-stream; name=r.eml")
  expect problem_with(file_part(kind, codec.base64(saved), "base64")) == attached_run_problem()
}

test "mending CRs finds a run in a text with mixed endings, and keeps a saved email's header whole" {
  expect problem_with(file_part("text/plain", "Hi\r\nThe rest\r{attached_run}\n"))
    == attached_run_problem()
  saved = "Content-Transfer-Encoding: base64\n\n{codec.base64(attached_run)}\n"
  encoded = codec.base64(saved.replace("\n", each("\r\n", "\r")))
  expect problem_with(file_part("message/rfc822", encoded, "base64")) == attached_run_problem()
}

test "damage counts in an attached text or email as it does inline, but not in a photo" (
  levels: FewAttachings,
  position: u8,
) {
  whole = codec.base64("The rest:\n{attached_run}\n")
  cut = Int(position) % whole.size
  (encoding, damaged) = each(
    ("base64", "{whole[..cut]}{whole[cut + 1..]}"),
    ("base64", "{whole[..cut]}!{whole[cut + 1..]}"),
    ("rot13", "Eha: 9 sg"),
  )
  content = "Content-Transfer-Encoding: {encoding}\n\n{damaged}"
  inline = problem_of(read_one("{usual_header}{content}"))
  expect inline is some(problem) and problem.line is none

  for kind in ["text/plain", "application/pdf; name=r.txt", "message/rfc822", "image/png"] {
    expect problem_with(nested(file_part(kind, damaged, encoding), levels))
      == if kind == "image/png" { none } else { inline }
  }

  expect problem_with(nested(file_part("message/rfc822", "{usual_header}{content}"), levels))
    == inline
}

// Returns an email for the mailbox that gives `hall(circuit, 40)`, and has this file in Base64.
fn hall_with_file(circuit: Int, content_type: Str, name: Str, base64: Str) -> Text {
  part = "Content-Type: {content_type}\nContent-Disposition: attachment; filename={name}\n"
    + "Content-Transfer-Encoding: base64\n\n{base64}\n"
  "{separator}{attach(part, hall(circuit, 40))}\n"
}

fn refused_for_run(number: Int) -> Text { refused(label(number), attached_reason, attached_run) }

test "a run in an attached email isn't skipped" with scenarios {
  part = file_part("message/rfc822", "{usual_header}Subject: The rest\n\n{attached_run}\n")
  expect_report([separator + attach(part, "{hall(3, 40)}\nThe rest is attached.\n")], Report {
    unreadable: [refused_for_run(1)],
  })
}

test "a run in a .txt file of no particular type isn't skipped" with scenarios {
  kind = "application/octet-stream"
  emails = [
    hall_with_file(1, kind, "rest.txt", codec.base64("{attached_run}\n")),
    hall_with_file(2, kind, "REST.TXT", codec.base64("{attached_run}\r\n")),
    hall_with_file(3, kind, "gate.txt", codec.base64("Use the north gate.\n")),
    hall_with_file(4, "image/jpeg", "box.jpg", "/9j/4AAQ"),
  ]
  expect_report(emails, Report {
    circuits: [short_hall(3, label(3)), short_hall(4, label(4))],
    unreadable: [refused_for_run(1), refused_for_run(2)],
  })
}

test "an attached run isn't lost after a heading, a rule or a CR, or to damage" with scenarios {
  whole = codec.base64("The rest:\n{attached_run}\n")
  emails = [
    hall_with_file(1, "text/html", "rest.html", codec.base64("<h2>The rest</h2>{attached_run}")),
    hall_with_file(2, "text/html", "rest.html", codec.base64("The rest<hr>{attached_run}")),
    hall_with_file(3, "text/plain", "rest.txt", codec.base64("The rest\r{attached_run}\r")),
    hall_with_file(4, "text/plain", "rest.txt", "{whole[..3]}{whole[4..]}"),
  ]
  damaged = refused(label(4), "a part's Base64, quoted-printable or uuencode is damaged")
  expect_report(emails, Report {
    unreadable: [refused_for_run(1), refused_for_run(2), refused_for_run(3), damaged],
  })
}

test "a saved email and a uuencoded text are searched, but not a quote or a Word file"
    with scenarios {
  kind = "application/octet-stream"
  text = file_part("{kind}; name=rest.txt", codec.base64("The rest\r{attached_run}\r"), "base64")
  old_mac = "From: bo@example.com\rSubject: The rest\r\r{attached_run}\r"
  uuencoded = "64G5N.B`Y(&9T+\"`Q,BP@8W4L(#$@00``\n`\nend\n"
  emails = [
    hall_with_file(1, kind, "rest.eml", codec.base64(attach(text, "See the file."))),
    hall_with_file(2, kind, "rest.eml", codec.base64(old_mac)),
    hall_with_file(3, kind, "old.eml", codec.base64("From: bo@example.com\n\n> {attached_run}\n")),
    email("{hall(4, 40)}begin 644 rest.txt\n{uuencoded}"),
    email("{hall(5, 40)}begin 644 rest.doc\n{uuencoded}"),
  ]
  expect_report(emails, Report {
    circuits: [short_hall(3, label(3)), short_hall(5, label(5))],
    unreadable: [refused_for_run(1), refused_for_run(2), refused_for_run(4)],
  })
}
