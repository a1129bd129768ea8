// Tells an email's own lines from those of an earlier email that it quotes or forwards.
import ./labels { Line, line_for }
import ./loose_runs { line_may_be_run }

// Returns the lines of an email's text, leaving out any earlier email that Outlook put below it.
pub fn own_lines(text: Str) -> List<Line> {
  // No line is dropped or moved, and they only end early where such an email begins.
  spec written = text.trim_prefix("\u{feff}").lines().filter_map(line_for)
  claim result.is_prefix_of(written)
  claim result.size == written.size or begins_quote(written, result.size)
  claim every at in 0..result.size { not begins_quote(written, at) }

  var lines = text.trim_prefix("\u{feff}").lines().filter_map(line_for)
  var end = 0
  while end < lines.size and not begins_quote(lines, end) { end += 1 }
  lines.truncate(end)
  lines
}

// Outlook puts no > before what it quotes, but begins it with that email's header. Gmail does
// the same for one that it forwards, and says so on the line before. That one is kept, so that the
// forward is refused and its circuit gets a warning.
fn begins_quote(lines: [Line], at: Int) -> Bool {
  require 0 <= at < lines.size

  if not is_header(lines[at], "From:") { return false }
  if lines.get(at + 1) is some(next) and is_header(next, "Sent:") { return true }
  if at > 0 and says_forwarded(lines[at - 1]) { return false }
  for line in lines[at + 1..] {
    if is_header(line, "Subject:") { return true }
    if is_header(line, "From:") or line.is_detail() or line_may_be_run(line.text) { break }
  }

  false
}

// A label that was bold may have become "*From:*".
fn is_header(line: Line, label: Str) -> Bool { line.text.trim_prefix("*").starts_with(label) }

// Returns the first sign that the details are an earlier email's. One that's above a > quote
// belongs to that quote.
pub fn sign_of_earlier_email(lines: [Line]) -> Size? {
  claim match result {
    some(sign) => sign < lines.size
      and casts_doubt(lines, sign)
      and every at in 0..sign { not casts_doubt(lines, at) }
    none => every at in 0..lines.size { not casts_doubt(lines, at) }
  }

  first = try lines.find_where(line => line.is_detail())
  start = if lines[..first].find_last_where(line => line.kind is :quoted) is some(quote) {
    quote + 1
  } else {
    0
  }

  for at in start..first {
    if may_begin_earlier_email(lines[at]) { return at }
  }

  none
}

// Whether the line is such a sign, and above the details, with no quoted line from it to them.
pub spec fn casts_doubt(lines: [Line], at: Int) -> Bool {
  require 0 <= at < lines.size

  may_begin_earlier_email(lines[at])
    and lines.find_where(line => line.is_detail()) is some(first)
    and at < first
    and every between in at..first { lines[between].kind is not :quoted }
}

// A quote's header is in its sender's language, but it usually has an address like <al@x>.
fn may_begin_earlier_email(line: Line) -> Bool {
  says_forwarded(line) or has_bracketed_address(line.text)
}

fn says_forwarded(line: Line) -> Bool { line.text.lower_ascii().contains("forwarded message") }

fn has_bracketed_address(text: Str) -> Bool {
  (_, some(rest)) = text.cut('<') else return false
  rest.split('<').any(piece => piece.cut('>') is (inside, some(_)) and is_address(inside.trim()))
}

// Plain text puts a web link in angle brackets too, and that may have an @.
fn is_address(text: Str) -> Bool {
  (user, some(host)) = text.cut('@') else return false
  not (user.is_empty() or host.is_empty() or text.has(' ') or user.contains("://"))
}
