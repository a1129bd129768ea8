// Finds a circuit's details in the text of an email, among the greetings and the quoted replies.
import unicode
import ./conductors { Conductor }
import ./drops { Run }
import ./marks { has_mark, without_marks }
import ./run_lines { line_may_be_run, may_be_run, parse_run }

pub data CircuitName { panel: Text, circuit: Text }
pub data Circuit { name: CircuitName, runs: List<Run> }

// Two names are for the same circuit if their keys are equal, which ignores case.
pub data CircuitKey { panel: Text, circuit: Text }

pub fn CircuitName.key(self) -> CircuitKey {
  CircuitKey { panel: key_for(@panel), circuit: key_for(@circuit) }
}

// Text that's pasted can bring characters that nobody sees.
fn key_for(name: Str) -> Text {
  if name.is_ascii() { return unicode.name_key(name) }
  unicode.name_key(unicode.split_where(name, unicode.is_default_ignorable).join(""))
}

// Why an email can't be read. `line` is none if the trouble isn't on any one line.
pub data Problem { reason: Text, line: Text? = none }

// A line that isn't blank, with its spaces tidied.
pub data Line { text: Text, kind: Kind }
pub type Kind = panel(Text) | circuit(Text) | run(Text) | load | quoted | prose

fn Line.is_detail(self) -> Bool { @kind is :panel(_) | :circuit(_) | :run(_) }
fn Line.has_stray_mark(self) -> Bool { @kind is not :run(_) | :quoted and has_mark(@text) }
fn Line.problem(self, reason: Str) -> Problem { Problem { reason, line: @text } }

// Returns the lines of an email's text, leaving out any earlier email that Outlook put below it.
pub fn lines_of(text: Str) -> List<Line> {
  // No line is dropped or moved, and they only end early where such an email begins.
  spec written = text.trim_prefix("\u{feff}").lines().filter_map(line_for)
  claim result.is_prefix_of(written)
  claim result.size == written.size or begins_quote(written, result.size)
  claim every at in 0..result.size { not begins_quote(written, at) }

  var lines = text.trim_prefix("\u{feff}").lines().filter_map(line_for)
  var end = 0
  while end < lines.size and not begins_quote(lines, end) { end += 1 }
  lines.truncate(end)
  lines
}

// Outlook doesn't mark what it quotes with >, but begins it with that email's header. Gmail does
// the same for one that it forwards, and says so on the line before. That one is kept, so that the
// forward is refused and its circuit is marked.
fn begins_quote(lines: [Line], at: Int) -> Bool {
  require 0 <= at < lines.size

  if not lines[at].is_header("From:") { return false }
  if lines.get(at + 1) is some(next) and next.is_header("Sent:") { return true }
  if at > 0 and lines[at - 1].says_forwarded() { return false }
  for line in lines[at + 1..] {
    if line.is_header("Subject:") { return true }
    if line.is_header("From:") or line.is_detail() or line_may_be_run(line.text) { break }
  }

  false
}

// A label that was bold may have become "*From:*".
fn Line.is_header(self, label: Str) -> Bool { @text.trim_prefix("*").starts_with(label) }

fn Line.says_forwarded(self) -> Bool { @text.lower_ascii().contains("forwarded message") }

// A quote's header is in its sender's language, but it usually has an address like <al@x>.
fn Line.may_begin_earlier_email(self) -> Bool { @says_forwarded() or has_bracketed_address(@text) }

fn has_bracketed_address(text: Str) -> Bool {
  (_, some(rest)) = text.cut('<') else return false
  rest.split('<').any(piece => piece.cut('>') is (inside, some(_)) and is_address(inside.trim()))
}

// Plain text puts a web link in angle brackets too, and that may have an @.
fn is_address(text: Str) -> Bool {
  (user, some(host)) = text.cut('@') else return false
  not (user.is_empty() or host.is_empty() or text.has(' ') or user.contains("://"))
}

// Returns none for a blank line.
fn line_for(raw: Str) -> Line? {
  tidy = unicode.words(raw).join(" ")
  if tidy.is_empty() { none } else { Line { text: tidy, kind: kind_of(tidy) } }
}

fn kind_of(line: Str) -> Kind {
  if line.starts_with(">") { return :quoted }
  (label, some(value)) = line.cut(':') else return :prose
  match label.trim().lower_ascii() {
    "panel" => :panel(value.trim())
    "circuit" => :circuit(value.trim())
    "run" => :run(value.trim())
    "load" | "loads" if value.bytes.any(byte => byte.is_digit()) => :load
    else => :prose
  }
}

// Reads one Panel line, one Circuit line and the Run lines after them. Other text may come before
// and after, unless it's a load, might be a run or has a mark. It fails with any sign that the
// details are an earlier email's, or else with the first line that's wrong.
pub fn parse_circuit(lines: [Line], known: [Conductor]) -> Circuit fails Problem {
  // No Run line is skipped.
  claim if succeeds {
    result.runs.size == lines.count(line => line.kind is :run(_))
  }

  claim if succeeds { result.runs.size > 0 }

  // Each run is the one on its line, in the order of the lines.
  claim if succeeds {
    every at, line in lines {
      if line.kind is :run(fields) {
        result.runs.get(lines[..at].count(earlier => earlier.kind is :run(_)))
          == parse_run(fields, known)
      }
    }
  }

  // Every Panel and Circuit line agrees with the name, so no run is filed under another circuit.
  claim if succeeds {
    every line in lines {
      (if line.kind is :panel(name) { name == result.name.panel })
        and (if line.kind is :circuit(name) { name == result.name.circuit })
    }
  }

  // No mark is left where a plan wouldn't see it.
  claim if succeeds {
    every line in lines {
      if has_mark(line.text) { line.kind is :run(_) | :quoted }
    }
  }

  // An email is accepted exactly when nothing in it is out of place, each run can be read, and
  // there's no sign that the details are an earlier email's.
  claim succeeds
    == (lines.any(line => line.kind is :run(_)) and every at in 0..lines.size {
      is_acceptable(lines, at, known) and not (casts_doubt(lines, at) or lines[at].has_stray_mark())
    })

  no_details = "there are no Panel:, Circuit: or Run: lines"
  no_runs = "no Run: line follows"
  first = lines.find_where(line => line.is_detail())
    else fail Problem { reason: no_details, line: lines.first()?.text }
  last = lines.find_last_where(line => line.is_detail()) else panic("there's a first")
  if sign_of_earlier_email(lines) is some(sign) {
    fail lines[sign].problem("the details below this line may be from an earlier email")
  }

  var panel: Text? = none, circuit: Text? = none, runs = List<Run>()
  for at, line in lines {
    invariant (panel is not none) == any done in 0..at { lines[done].kind is :panel(_) }
    invariant (circuit is not none) == any done in 0..at { lines[done].kind is :circuit(_) }

    invariant runs.size == lines[..at].count(earlier => earlier.kind is :run(_))
    invariant every done in 0..at {
      if lines[done].kind is :run(fields) {
        runs.get(lines[..done].count(earlier => earlier.kind is :run(_)))
          == parse_run(fields, known)
      }
    }

    // A line that's out of place would have ended the loop.
    invariant every done in 0..at { is_acceptable(lines, done, known) }
    invariant every done in 0..at { not lines[done].has_stray_mark() }

    // Naming this line's verdict shows why a failure here is right.
    prove is_acceptable(lines, at, known) == match line.kind {
      :panel(name) => panel is none and is_good_name(name)
      :circuit(name) => circuit is none and is_good_name(name)
      :run(fields) =>
        panel is not none and circuit is not none and parse_run(fields, known) succeeds
      :load => false
      :quoted => not (first < at < last)
      :prose => not (first < at < last or line_may_be_run(line.text))
    }

    match line.kind {
      :panel(name) => panel = read_name(line, name, earlier: panel)
      :circuit(name) => circuit = read_name(line, name, earlier: circuit)
      :run(fields) => {
        if panel is none { fail line.problem("a Panel: line must come before the runs") }
        if circuit is none {
          fail line.problem("a Circuit: line must come before the runs")
        }

        runs.push(parse_run(fields, known) catch e { fail line.problem(e.message) })
      }
      :load | :quoted | :prose if first < at < last => {
        fail line.problem("this is among the details, but isn't a Panel:, Circuit: or Run: line")
      }
      :load => fail line.problem("a load must be on its Run: line")
      :prose if line_may_be_run(line.text) => {
        fail line.problem("this may be a run, but doesn't begin with Run:")
      }
      :quoted | :prose => {}
    }

    // Any other fault in the line is the reason that's given, even one that's only found below.
    if line.has_stray_mark() {
      if at == last and runs.is_empty() { fail line.problem(no_runs) }
      fail line.problem("(closed) must be in a run's name, on its Run: line")
    }
  }

  if runs.is_empty() { fail lines[last].problem(no_runs) }
  (some(panel_name), some(circuit_name)) = (panel, circuit) else panic("both come before a run")
  Circuit { name: CircuitName { panel: panel_name, circuit: circuit_name }, runs }
}

// Returns the first sign that the details are an earlier email's. One that's above a > quote
// belongs to that quote.
fn sign_of_earlier_email(lines: [Line]) -> Size? {
  claim match result {
    some(sign) => sign < lines.size
      and casts_doubt(lines, sign)
      and every at in 0..sign { not casts_doubt(lines, at) }
    none => every at in 0..lines.size { not casts_doubt(lines, at) }
  }

  first = try lines.find_where(line => line.is_detail())
  start = if lines[..first].find_last_where(line => line.kind is :quoted) is some(quote) {
    quote + 1
  } else {
    0
  }

  for at in start..first {
    if lines[at].may_begin_earlier_email() { return at }
  }

  none
}

// Whether the line is such a sign, and above the details, with no quoted line from it to them.
spec fn casts_doubt(lines: [Line], at: Int) -> Bool {
  require 0 <= at < lines.size

  lines[at].may_begin_earlier_email()
    and lines.find_where(line => line.is_detail()) is some(first)
    and at < first
    and every between in at..first { lines[between].kind is not :quoted }
}

spec fn is_acceptable(lines: [Line], at: Int, known: [Conductor]) -> Bool {
  require 0 <= at < lines.size

  follows_panel = any earlier in 0..at { lines[earlier].kind is :panel(_) }
  follows_circuit = any earlier in 0..at { lines[earlier].kind is :circuit(_) }
  is_among_details = (any earlier in 0..at { lines[earlier].is_detail() })
    and any later in at + 1..lines.size { lines[later].is_detail() }
  match lines[at].kind {
    :panel(name) => not follows_panel and is_good_name(name)
    :circuit(name) => not follows_circuit and is_good_name(name)
    :run(fields) => follows_panel and follows_circuit and parse_run(fields, known) succeeds
    :load => false
    :quoted => not is_among_details
    :prose => not (is_among_details or line_may_be_run(lines[at].text))
  }
}

spec fn is_good_name(name: Str) -> Bool {
  not (name.is_empty() or name.contains(undecoded) or may_be_run(name))
}

// Decoding puts this in place of any bad bytes, so it could make two names the same.
const undecoded = "\u{fffd}"

fn read_name(line: Line, name: Str, earlier: Text?) -> Text {
  if earlier is not none {
    fail line.problem("an email gives one panel and one circuit")
  }

  if name.is_empty() { fail line.problem("the name is missing") }
  if name.contains(undecoded) { fail line.problem("some of the name couldn't be decoded") }
  if may_be_run(name) { fail line.problem("a run needs a line of its own") }
  name
}

// Returns the circuits that an email is about, even if the rest of it can't be read. A heading that
// gives only a panel, or only a circuit, takes the other from the headings above it.
pub fn circuits_named_in(lines: [Line]) -> List<CircuitName> {
  var names = List<CircuitName>(), panel: Text? = none, circuit: Text? = none
  for heading in headings_in(lines) {
    if heading.panel is some(name) { panel = without_marks(name) }
    if heading.circuit is some(name) { circuit = without_marks(name) }
    (some(panel_name), some(circuit_name)) = (panel, circuit) else continue
    if names.is_empty() or panel_name.size + circuit_name.size <= max_further_name_bytes {
      names.push(CircuitName { panel: panel_name, circuit: circuit_name })
    }
  }

  names
}

// Without a limit, one huge name would be copied for each of the short ones below it.
const max_further_name_bytes = 250

// A Panel line and a Circuit line that are next to each other, in either order, or one by itself.
data Heading { panel: Text? = none, circuit: Text? = none }

fn headings_in(lines: [Line]) -> List<Heading> {
  var headings = List<Heading>(), at = 0
  while at < lines.size {
    match (lines[at].kind, lines.get(at + 1)?.kind) {
      (:panel(panel), some(:circuit(circuit))) | (:circuit(circuit), some(:panel(panel))) => {
        headings.push(Heading { panel, circuit })
        at += 1
      }
      (:panel(panel), _) => headings.push(Heading { panel })
      (:circuit(circuit), _) => headings.push(Heading { circuit })
      else => {}
    }

    at += 1
  }

  headings
}
