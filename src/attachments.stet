// Searches an email's attachments for runs, which would otherwise be left out of its circuit.
import extra/mime
import ./bodies { text_of, undamaged_body }
import ./problems { Problem }
import ./quotes { own_lines }

// Fails with the first Run line in an attached text or email that isn't also one of the email's own
// `texts`. It also fails if some of one is unseen, being damaged or beyond the parser's limits.
pub fn require_no_attached_run(email: mime.Part, texts: [mime.Part], depth: Int = 0) fails Problem {
  if depth > mime.Limits {}.max_depth {
    fail Problem { reason: "{mime.RecoverableError.too_deep}" }
  }

  own = Set.of(texts.map(part => part.start))
  for part in email.attachments() {
    if own.has(part.start) { continue }
    if is_text(part) { search_texts([part]) }
    if is_email(part) {
      // It's been parsed already, unless it's encoded or isn't declared to be an email.
      if part.parts is [parsed] {
        search_email(parsed, depth + 1)
      } else {
        parse_and_search(part, depth + 1)
      }
    }
  }
}

fn search_texts(texts: [mime.Part]) fails Problem {
  for part in texts { _ = undamaged_body(part) }
  lines = own_lines(text_with_lfs(text_of(texts)))
  if lines.first_where(line => line.kind is :run(_)) is some(line) {
    fail Problem { reason: "this run is in an attachment, which isn't read", line: line.text }
  }
}

// In an attached email, a run is as lost in its own text as in its attachments.
fn search_email(email: mime.Part, depth: Int) fails Problem {
  texts = email.body_parts("text/plain")
  search_texts(texts)
  require_no_attached_run(email, texts, depth)
}

fn parse_and_search(file: mime.Part, depth: Int) fails Problem {
  (email, damage) = mime.parse(email_with_lfs(undamaged_body(file)), mime.Limits {})
  search_email(email, depth)
  if damage.first_where(kind => kind is :too_deep | :too_many_parts) is some(kind) {
    fail Problem { reason: "{kind}" }
  }
}

// A file's lines may end in CR alone, but its readers need LFs. In a text, every CR can become one,
// since the blank line that this makes of a CR LF is skipped.
fn text_with_lfs(text: Str) -> Text { text.replace("\r", "\n") }

// In an email, that blank line would end the header. So it's only mended if it has no LF at all.
fn email_with_lfs(take bytes: List<u8>) -> List<u8> {
  if bytes.has('\n') { bytes } else { bytes.replace("\r", "\n") }
}

// A multipart is only an attachment if its boundary is missing, which leaves its text undivided.
fn is_text(part: mime.Part) -> Bool {
  (kind, _) = part.headers.content_type().cut('/')
  kind is "text" | "multipart" or name_ends_with(part, ".txt")
}

fn is_email(part: mime.Part) -> Bool {
  part.headers.content_type() is "message/rfc822" | "message/global" or name_ends_with(part, ".eml")
}

// Some mail programs attach a text or a saved email as a file of no particular type.
fn name_ends_with(part: mime.Part, extension: Str) -> Bool {
  part.headers.file_name() is some(name) and name.lower_ascii().ends_with(extension)
}
