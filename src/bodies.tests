import codec
import server/scenarios
import ./helpers/command { Report, expect_report, label, refused, short_hall }
import ./helpers/readers { problem_of, read_one }
import ./helpers/samples { body, email, hall, html_email, multipart, usual_header }

test "the text is found however it's wrapped" {
  wrapped = each(
    "\n{body}".replace("\n", "\r\n"),
    "Content-Transfer-Encoding: base64\n\n{codec.base64(body)}\n",
    "Content-Transfer-Encoding: quoted-printable\nContent-Type: text/plain; charset=iso-8859-1\n\n"
      + body.replace("50 ft", "5=\n0=A0ft"),
    "{multipart}--b\n\n{body}--b\nContent-Type: text/html\n\n<p>Run: 9 ft</p>\n--b--\n",
  )
  expect read_one("{usual_header}{wrapped}") == read_one("{usual_header}\n{body}")
}

test "runs on both sides of a photo are all read" {
  email = read_one(
    "{usual_header}Content-Type: multipart/mixed; boundary=b\n\n--b\n\n{body.trim()}\n"
      + "--b\nContent-Type: image/png\n\nPNG\n--b\n\nRun: 9 ft, 12, cu, 1 A\n--b--\n"
  )
  expect email.reading is :readable(_, circuit) and circuit.runs.size == 2
}

test "an email's own text is read even if it has a file name" {
  expect read_one("{usual_header}Content-Type: text/plain; name=r.txt\n\n{body}")
    == read_one("{usual_header}\n{body}")
}

test "an email that may have lost some of its text is unreadable" {
  wrapped = each(
    "{multipart}--b\n\n{body}",
    "Content-Transfer-Encoding: base64\n\n{codec.base64(body)}\n!!A\n",
    "Content-Transfer-Encoding: rot13\n\n{body}",
    "Content-Type: text/html\n\n{body}",
    "Content-Type: multipart/mixed; boundary=b\n\n--b\n\n{body}"
      + "--b\nContent-Type: text/html\n\n<p>Run: 9 ft, 12, cu, 1 A</p>\n--b--\n",
  )
  expect problem_of(read_one("{usual_header}{wrapped}")) is some(problem) and problem.line is none
}

test "encoded text is checked, and HTML by itself only tells its circuit" with scenarios {
  base64 = "Content-Type: text/plain; charset=utf-8\nContent-Transfer-Encoding: base64\n"
  printable = base64.replace("base64", "quoted-printable")
  both = "--b\n\n{hall(3, 40)}\n--b\nContent-Type: text/html\n\n"
    + "<p>{hall(3, 40).replace("\n", "<br>")}</p>\n--b--\n"
  page = "<h3>Panel: LP-1</h3><h3>Circuit: 3</h3><p>Run: 140 ft, 14 AWG, copper, 8 A, hall</p>\n"
  emails = [
    email("{codec.base64(hall(1, 40))}\n", fields: base64),
    email(hall(2, 40).replace("40 ft", "4=\n0=C2=A0ft"), fields: printable),
    email(both, fields: "Content-Type: multipart/alternative; boundary=b\n"),
    html_email(page, day: 15),
    email(hall(2, 140).replace("LP-1", "LP-=E2=80=8B1") + "Load: 15 A\n", 15, fields: printable),
  ]
  expect_report(emails, Report {
    circuits: [
      short_hall(1, label(1)),
      short_hall(2, label(2), unread: label(5, day: 15)),
      short_hall(3, label(3), unread: label(4, day: 15)),
    ],
    unreadable: [
      refused(label(4, day: 15), "it has HTML with no plain text version"),
      refused(label(5, day: 15), "a load must be on its Run: line", "Load: 15 A"),
    ],
  })
}
