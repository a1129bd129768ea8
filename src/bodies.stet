// Gets the text out of an email's MIME parts, and tells whether all of it is there.
import extra/mime
import ./html_text
import ./problems { Problem }

// HTML is read too, though no circuit is checked from it. Finding the circuits that an unreadable
// email names relies on that, and so does finding a run in an attachment.
pub fn text_of(parts: [mime.Part]) -> Text { parts.map(text_of_part).join("\n") }

fn text_of_part(part: mime.Part) -> Text {
  source = part.text_lossy()
  if part.headers.content_type() == "text/html" { html_text.from_page(source) } else { source }
}

fn is_plain(part: mime.Part) -> Bool { part.headers.content_type() == "text/plain" }

pub spec fn is_whole_text(parts: [mime.Part], damage: [mime.RecoverableError]) -> Bool {
  damage.is_empty()
    and every part in parts { is_plain(part) and part.decoded_body_strict() succeeds }
}

// Fails if some of the email's text may be missing, since a run could be missing with it.
pub fn require_whole_text(parts: [mime.Part], damage: [mime.RecoverableError]) fails Problem {
  claim succeeds == is_whole_text(parts, damage)

  if damage.first() is some(first) { fail Problem { reason: "{first}" } }
  for part in parts {
    if not is_plain(part) {
      fail Problem { reason: "it has HTML with no plain text version" }
    }

    _ = undamaged_body(part)
  }
}

pub fn undamaged_body(part: mime.Part) -> List<u8> fails Problem {
  part.decoded_body_strict() catch e { fail Problem { reason: e.message } }
}
