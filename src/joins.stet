// Finds where two mailboxes were joined. If the first lacks its last newline, the separator that
// begins the second is left at the end of a line, where the mailbox reader doesn't look for it.
import zone
import extra/mbox

// Returns the first line of a message that another email may be joined to.
pub fn joined_line(message: [u8]) -> Text? {
  var rest = message
  while rest.find_bytes("From ") is some(at) {
    start = if rest[..at].find_last('\n') is some(newline) { newline + 1 } else { 0 }
    end = at + rest[at..].find_or_end('\n')
    if is_joined(rest[start..end]) { return rest[start..end].trim().utf8_lossy() }
    rest = rest[end..]
  }

  none
}

const quote_marks = ascii_set("> \t")

fn is_joined(line: [u8]) -> Bool {
  at = line.find_last_bytes("From ") else return false
  before = line[..at]
  is_quoted = before.has('>') and before.trim_chars(quote_marks).is_empty()
  at > 0 and not is_quoted and is_dated_separator(line[at..])
}

fn is_dated_separator(line: [u8]) -> Bool {
  messages = mbox.parse(concat([line, "\n"])) catch _ { return false }
  if messages.any(message => message.received_at is not none) { return true }

  // The reader also divides at dates that it can't read, as in "From al@x 7 Jan 2027 08:00 EST".
  [_, sender, date] = line.trim().words_n(3) else return false
  last_word = date[date.find_last(' ') else 0..]
  (sender.has('@') or sender == "-")
    and date.has(':')
    and last_word == last_word.upper_ascii()  // Any words after a date would pass for its zone.
    and zone.parse_email_date(date.utf8_lossy()) is not none
}

// The reader would take a joined line that begins with From, such as "From AlFrom al@x …", for a
// separator. So this escapes it with a >, which the reader removes, and it stays in its email.
pub type Escaper { unfinished_line: List<u8> = [], has_begun: Bool = false }

pub fn Escaper.new() -> Escaper { Escaper {} }

// Returns the file's next whole lines, or none at its end.
pub fn Escaper.next<E>(edit self, source: fn() -> List<u8>? fails E) -> List<u8>? {
  var lines = replace(edit @unfinished_line, [])
  while source() is some(chunk) {
    (whole, rest) = chunk.cut_last('\n')
    lines.extend(whole)
    if rest is some(unfinished) {
      lines.push('\n')
      @unfinished_line.extend(unfinished)
      break
    }
  }

  if lines.is_empty() { return none }
  if lines.contains("From ") { @escaped(lines) } else { lines }
}

fn Escaper.escaped(edit self, lines: [u8]) -> List<u8> {
  var out = List<u8>()
  for line in lines.split_inclusive('\n') {
    if line.starts_with("From ") {
      if is_joined(line) {
        // The file's first email still needs a separator.
        if not @has_begun { out.extend(concat([line.trim(), "\n"])) }
        out.push('>')
      }

      @has_begun = true
    }

    out.extend(line)
  }

  out
}
