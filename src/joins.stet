// Finds where the mailbox reader misses a separator, and so joins two emails. One may be in a form
// that it doesn't know. Or two mailboxes were joined, and the first lacked its last newline, which
// leaves the separator that begins the second at the end of a line.
import zone
import extra/mbox
import extra/mime

// Returns the first line of a message that another email may be joined to.
pub fn joined_line(message: [u8]) -> Text? {
  // No header is looked for below a line that starts by `searched_to`. That's the first line, which
  // is straight below a separator, or a line in a header that has been found wanting already.
  var end = 0, searched_to = 0
  while message[end..].find_bytes("From ") is some(offset) {
    at = end + offset
    start = if message[..at].find_last('\n') is some(newline) { newline + 1 } else { 0 }
    end = at + message[at..].find_or_end('\n')
    line = message[start..end]
    if ends_in_separator(line) { return line.trim().utf8_lossy() }
    if start > searched_to and message[start..at].trim_chars(quote_marks).is_empty() {
      header = header_at_start(try message[end..].strip_prefix("\n"))
      if has_from_and_date(header) { return line.trim().utf8_lossy() }
      searched_to = end + header.size
    }
  }

  none
}

const quote_marks = ascii_set("> \t")

// Returns the unquoted fields that the text begins with, and the indented lines that continue them.
// mime.Headers would also take in the lines of prose between them.
fn header_at_start(text: [u8]) -> [u8] {
  var size = 0
  for line in text.split('\n') {
    is_folded = size > 0 and line.first() is some(' ' | '\t')
    if not (is_folded or is_field(line)) { break }
    size += line.size + 1
  }

  text.first_items(size)  // The last line may have no LF.
}

fn is_field(line: [u8]) -> Bool {
  (label, some(_)) = line.cut(':') else return false
  name = label.trim_end()
  not (name.is_empty() or name.starts_with(">")) and name.all(byte => byte is '!'..='~')
}

fn has_from_and_date(header: [u8]) -> Bool {
  fields = mime.Headers.parse(header)
  fields.get("from") is not none and fields.get("date") is not none
}

fn ends_in_separator(line: [u8]) -> Bool {
  at = line.find_last_bytes("From ") else return false
  before = line[..at]
  is_quoted = before.has('>') and before.trim_chars(quote_marks).is_empty()
  at > 0 and not is_quoted and is_dated_separator(line[at..])
}

fn is_dated_separator(line: [u8]) -> Bool {
  messages = mbox.parse(concat([line, "\n"])) catch _ { return false }
  if messages.any(message => message.received_at is not none) { return true }

  // The reader also divides at dates that it can't read, as in "From al@x 7 Jan 2027 08:00 EST".
  [_, sender, date] = line.trim().words_n(3) else return false
  last_word = date[date.find_last(' ') else 0..]
  (sender.has('@') or sender == "-")
    and date.has(':')
    and last_word == last_word.upper_ascii()  // Any words after a date would pass for its zone.
    and zone.parse_email_date(date.utf8_lossy()) is not none
}

// The reader would take a joined line that begins with From, such as "From AlFrom al@x …", for a
// separator. So this escapes it with a >, which the reader removes, and it stays in its email.
pub type Escaper { unfinished_line: List<u8> = [], has_begun: Bool = false }

pub fn Escaper.new() -> Escaper { Escaper {} }

// Returns the file's next whole lines, or none at its end.
pub fn Escaper.next<E>(edit self, source: fn() -> List<u8>? fails E) -> List<u8>? {
  var lines = replace(edit @unfinished_line, [])
  while source() is some(chunk) {
    (whole, rest) = chunk.cut_last('\n')
    lines.extend(whole)
    if rest is some(unfinished) {
      lines.push('\n')
      @unfinished_line.extend(unfinished)
      break
    }
  }

  if lines.is_empty() { return none }
  if lines.contains("From ") { @escaped(lines) } else { lines }
}

fn Escaper.escaped(edit self, lines: [u8]) -> List<u8> {
  var out = List<u8>()
  for line in lines.split_inclusive('\n') {
    if line.starts_with("From ") {
      if ends_in_separator(line) {
        // The file's first email still needs a separator.
        if not @has_begun { out.extend(concat([line.trim(), "\n"])) }
        out.push('>')
      }

      @has_begun = true
    }

    out.extend(line)
  }

  out
}
