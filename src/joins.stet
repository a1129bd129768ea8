// Finds where the mailbox reader misses a separator, and so joins two emails. One may be in a form
// that it doesn't know. Or two mailboxes were joined, and the first lacked its last newline, which
// leaves the separator that begins the second at the end of a line.
import zone
import extra/mbox
import extra/mime

// Returns the first line of a message that another email may be joined to.
pub fn joined_line(message: [u8]) -> Text? {
  var headers = HeaderSearch {}, position = 0
  while next_line_with_from(message, position) is some(line) {
    if ends_in_separator(line.text) or headers.begins_email(line, message) {
      return line.text.trim().utf8_lossy()
    }

    position = line.end
  }

  none
}

// A line of a message, without its LF, and where it lies in the message.
data Line { text: [u8], start: Size, end: Size }

fn next_line_with_from(message: [u8], position: Size) -> Line? {
  at = position + try message[position..].find_bytes("From ")
  start = if message[..at].find_last('\n') is some(newline) { newline + 1 } else { 0 }
  end = at + message[at..].find_or_end('\n')
  Line { text: message[start..end], start, end }
}

// `searched_to` is the end of the last header that was found to lack a From or a Date.
type HeaderSearch { searched_to: Int = 0 }

// Whether the line begins with From, even in a quote, and has an email's header straight below it.
fn HeaderSearch.begins_email(edit self, line: Line, message: [u8]) -> Bool {
  // The first line is straight below a separator, so the header below it is the message's own.
  if line.start == 0 { return false }

  // Part of such a header has no more fields than the whole, and searching it would be quadratic.
  if line.start < @searched_to { return false }
  if not line.text[line.text.skip(0, quote_prefix)..].starts_with("From ") { return false }
  below = message[line.end..].strip_prefix("\n") else return false
  header = header_at_start(below)
  @searched_to = line.end + 1 + header.size
  has_from_and_date(header)
}

const quote_prefix = ascii_set("> \t")

// Returns the unquoted fields that the text begins with, and the indented lines that continue them.
// mime.Headers would also take in the lines of prose between them.
fn header_at_start(text: [u8]) -> [u8] {
  var size = 0
  for line in text.split('\n') {
    is_folded = size > 0 and line.first() is some(' ' | '\t')
    if not (is_folded or is_field(line)) { break }
    size += line.size + 1
  }

  text.first_items(size)  // The last line may have no LF.
}

fn is_field(line: [u8]) -> Bool {
  (label, some(_)) = line.cut(':') else return false
  name = label.trim_end()
  not (name.is_empty() or name.starts_with(">")) and name.all(byte => byte is '!'..='~')
}

fn has_from_and_date(header: [u8]) -> Bool {
  fields = mime.Headers.parse(header)
  fields.get("from") is not none and fields.get("date") is not none
}

fn ends_in_separator(line: [u8]) -> Bool {
  at = line.find_last_bytes("From ") else return false
  before = line[..at]
  is_quoted = before.has('>') and before.trim_chars(quote_prefix).is_empty()
  at > 0 and not is_quoted and is_dated_separator(line[at..])
}

fn is_dated_separator(line: [u8]) -> Bool {
  messages = mbox.parse(concat([line, "\n"])) catch _ { return false }
  if messages.any(message => message.received_at is not none) { return true }

  // The reader also divides at dates that it can't read, as in "From al@x 7 Jan 2027 08:00 EST".
  [_, sender, date] = line.trim().words_n(3) else return false
  last_word = date[date.find_last(' ') else 0..]
  (sender.has('@') or sender == "-")
    and date.has(':')
    and last_word == last_word.upper_ascii()  // Any words after a date would pass for its zone.
    and zone.parse_email_date(date.utf8_lossy()) is not none
}

// The reader would take a joined line that begins with From, such as "From AlFrom al@x …", for a
// separator. So this escapes it with a >, which the reader removes, and it stays in its email.
pub type Escaper { unfinished_line: List<u8> = [], has_begun: Bool = false }

pub fn Escaper.new() -> Escaper { Escaper {} }

// Returns the file's next whole lines, or none at its end.
pub fn Escaper.next<E>(edit self, source: fn() -> List<u8>? fails E) -> List<u8>? {
  var lines = replace(edit @unfinished_line, [])
  while source() is some(chunk) {
    (whole, rest) = chunk.cut_last('\n')
    lines.extend(whole)
    if rest is some(unfinished) {
      lines.push('\n')
      @unfinished_line.extend(unfinished)
      break
    }
  }

  if lines.is_empty() { return none }
  if lines.contains("From ") { @escaped(lines) } else { lines }
}

fn Escaper.escaped(edit self, lines: [u8]) -> List<u8> {
  var out = List<u8>()
  for line in lines.split_inclusive('\n') {
    if line.starts_with("From ") {
      if ends_in_separator(line) {
        // The file's first email still needs a separator.
        if not @has_begun { out.extend(concat([line.trim(), "\n"])) }
        out.push('>')
      }

      @has_begun = true
    }

    out.extend(line)
  }

  out
}
