// Reads the emails of a mailbox file: who sent each one, when, and what circuit it gives.
import system
import zone
import extra/mbox
import extra/mime
import ./attachments { require_no_attached_run }
import ./bodies { is_whole_text, require_whole_text }
import ./circuit_names { CircuitName }
import ./conductors { Conductor }
import ./details { Circuit }
import ./joins
import ./labels { Line }
import ./problems { Problem }
import ./quotes

pub data Email { sender: Text, reading: Reading }

// What's known of an unreadable email tells whether it was meant to correct another.
pub type Reading =
  | readable(sent: Moment, circuit: Circuit)
  | unreadable(sent: Moment?, about: List<CircuitName>, problem: Problem)

pub fn Email.sent(self) -> Moment? {
  match @reading {
    :readable(sent, _) => sent
    :unreadable(sent, _, _) => sent
  }
}

// Returns one Email for each message, in the file's order. `source` gives the file in chunks.
pub fn read_mailbox<E>(
  known: [Conductor],
  source: fn() -> List<u8>? fails E | mbox.FormatError | mbox.TooLargeError,
) -> List<Email> {
  // It reads to the end of the file, and no message is skipped, repeated or moved.
  claim if succeeds {
    result.size == mbox.Reader.next.calls.size - 1 and last mbox.Reader.next returned none
  }

  claim if succeeds {
    every at, email in result {
      mbox.Reader.next.calls[at].result is some(some(message))
        and mbox.Reader.next.calls[at + 1].result is some(following)
        and email == read_email(message, may_be_the_rest(following), known)
    }
  }

  var reader = mbox.Reader.new(), escaper = joins.Escaper.new(), emails = List<Email>()
  reader.max_message_bytes = system.no_limit  // One email full of photos mustn't stop the rest.
  reader.trusts_content_length = false        // A sender can write that field.
  var upcoming = reader.next(() => escaper.next(source))
  while upcoming.take() is some(message) {
    invariant mbox.Reader.next.calls.size == emails.size + 1
    invariant mbox.Reader.next.calls[emails.size].result == some(upcoming)

    // Each email so far comes from its own message.
    invariant every at, email in emails {
      mbox.Reader.next.calls[at].result is some(some(done))
        and mbox.Reader.next.calls[at + 1].result is some(following)
        and email == read_email(done, may_be_the_rest(following), known)
    }

    upcoming = reader.next(() => escaper.next(source))
    emails.push(read_email(message, may_be_the_rest(upcoming), known))
  }

  emails
}

// Some mail programs don't escape a line of text such as "From - the J-box", which then divides the
// mailbox. What follows it has none of the signs of an email.
fn may_be_the_rest(following: mbox.Message?) -> Bool {
  message = following else return false
  if message.received_at is not none { return false }
  headers = mime.Headers.parse(message.bytes)
  headers.get("from") is none and headers.get("date") is none
}

fn read_email(message: mbox.Message, may_be_cut: Bool, known: [Conductor]) -> Email {
  // An email is readable exactly when it's dated, all there, by itself and gives a circuit.
  claim (result.reading is :readable(_, _)) == {
    (whole, problems) = mime.parse(message.bytes, mime.Limits {})
    texts = whole.body_parts("text/plain")
    joins.joined_line(message.bytes) is none
      and not may_be_cut
      and is_whole_text(texts, problems)
      and require_no_attached_run(whole, texts) succeeds
      and details.parse_circuit(lines_in(texts), known) succeeds
      and sent_at(whole.headers, message) is not none
  }

  claim if result.reading is :readable(date, given) {
    (whole, _) = mime.parse(message.bytes, mime.Limits {})
    sent_at(whole.headers, message) == date
      and given == details.parse_circuit(lines_in(whole.body_parts("text/plain")), known)
  }

  // An unreadable email keeps its date and its circuits, which the out-of-date warning relies on.
  claim if result.reading is :unreadable(date, about, _) {
    (whole, _) = mime.parse(message.bytes, mime.Limits {})
    date == sent_at(whole.headers, message)
      and about == circuit_names.circuits_named_in(lines_in(whole.body_parts("text/plain")))
  }

  (root, damage) = mime.parse(message.bytes, mime.Limits {})
  parts = root.body_parts("text/plain")
  lines = lines_in(parts)
  sent = sent_at(root.headers, message)
  reading: Reading = {
    if joins.joined_line(message.bytes) is some(line) {
      fail Problem { reason: "another email may be joined to it on this line", line }
    }

    if may_be_cut {
      fail Problem { reason: "the next email may be the rest of it, cut off at a From line" }
    }

    require_whole_text(parts, damage)
    require_no_attached_run(root, parts)
    circuit = details.parse_circuit(lines, known)
    :readable(sent else fail date_problem(root.headers), circuit)
  } catch problem {
    :unreadable(sent, circuit_names.circuits_named_in(lines), problem)
  }

  Email { sender: sender_of(root.headers, message), reading }
}

fn lines_in(parts: [mime.Part]) -> List<Line> { quotes.own_lines(bodies.text_of(parts)) }

fn sender_of(headers: mime.Headers, message: mbox.Message) -> Text {
  senders = mime.parse_mailboxes_lossy(headers.get("from") else [])
  if senders.first() is some(first) and not first.address.is_empty() { return first.address }
  headers.get_text("from") else message.sender
}

// The mailbox's own date may be when the email was saved, so it's only for one that has no Date.
fn sent_at(headers: mime.Headers, message: mbox.Message) -> Moment? {
  date = headers.get_text("date") else return message.received_at
  parsed = try zone.parse_email_date(date)
  if parsed.moment() is some(moment) { return moment }
  :unique(in_utc) = parsed.moment_in(zone.Zone.new_utc()) else panic("UTC's clocks never change")
  in_utc
}

fn date_problem(headers: mime.Headers) -> Problem {
  Problem {
    reason: "it needs a date, to tell which email is the latest",
    line: headers.get_text("date").map(date => "Date: {date}"),
  }
}
