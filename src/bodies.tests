import codec
import ./helpers/readers { problem_of, read_one }
import ./helpers/samples { body, multipart, usual_header }

test "the text is found however it's wrapped" {
  wrapped = each(
    "\n{body}".replace("\n", "\r\n"),
    "Content-Transfer-Encoding: base64\n\n{codec.base64(body)}\n",
    "Content-Transfer-Encoding: quoted-printable\nContent-Type: text/plain; charset=iso-8859-1\n\n"
      + body.replace("50 ft", "5=\n0=A0ft"),
    "{multipart}--b\n\n{body}--b\nContent-Type: text/html\n\n<p>Run: 9 ft</p>\n--b--\n",
  )
  expect read_one("{usual_header}{wrapped}") == read_one("{usual_header}\n{body}")
}

test "runs on both sides of a photo are all read" {
  email = read_one(
    "{usual_header}Content-Type: multipart/mixed; boundary=b\n\n--b\n\n{body.trim()}\n"
      + "--b\nContent-Type: image/png\n\nPNG\n--b\n\nRun: 9 ft, 12, cu, 1 A\n--b--\n"
  )
  expect email.reading is :readable(_, circuit) and circuit.runs.size == 2
}

test "an email's own text is read even if it has a file name" {
  expect read_one("{usual_header}Content-Type: text/plain; name=r.txt\n\n{body}")
    == read_one("{usual_header}\n{body}")
}

test "an email that may have lost some of its text is unreadable" {
  wrapped = each(
    "{multipart}--b\n\n{body}",
    "Content-Transfer-Encoding: base64\n\n{codec.base64(body)}\n!!A\n",
    "Content-Transfer-Encoding: rot13\n\n{body}",
    "Content-Type: text/html\n\n{body}",
    "Content-Type: multipart/mixed; boundary=b\n\n--b\n\n{body}"
      + "--b\nContent-Type: text/html\n\n<p>Run: 9 ft, 12, cu, 1 A</p>\n--b--\n",
  )
  expect problem_of(read_one("{usual_header}{wrapped}")) is some(problem) and problem.line is none
}
