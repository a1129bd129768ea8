// Guesses whether text holds a run or a load that isn't written as one. Skipping it would
// understate the drop, so the guesses err toward yes.
import unicode
import ./conductors { material_named, parse_gauge }
import ./units { length_units, load_units }

// Judges the name on a Panel or Circuit line.
pub fn panel_or_circuit_may_hold_run(name: Str) -> Bool { LowerCase(name).has_sign_of_run() }

// Judges a line with no label. It's held to more than a name is, since a two-pole circuit may be
// named "1,3, 30 A".
pub fn line_may_be_run(line: Str) -> Bool {
  lower = LowerCase(line)
  lower.has_sign_of_run() or (has_two_numbers(line) and lower.has_figures_of_run())
}

// A run's name may mention one part of a run, as "8 ft strip lights" does, but not two.
pub fn run_name_may_hold_run(name: Str) -> Bool {
  lower = LowerCase(name)
  if not has_two_numbers(name) { return lower.has_run_label() }  // Each part has its own number.
  parts = [
    lower.has_number_in(length_units),
    lower.has_number_in(size_units)
      or lower.has_terms([:number, :material])
      or lower.has_hash_size()
      or has_aught_size(name),
    lower.has_number_in(load_units),
  ]
  parts.count(is_there => is_there) >= 2 or lower.has_run_without_units()
}

pub fn run_name_is_only_loads(name: Str) -> Bool { LowerCase(name).is_only_loads() }

const size_units: List<Text> = ["awg", "kcmil", "mcm"]
const field_separators = ascii_set(",;")

// Each search for a unit, a material or a label is a method of this, so it can't miss a capital.
type LowerCase { text: Text }

fn LowerCase.new(text: Str) -> LowerCase { LowerCase { text: text.lower_ascii() } }

// A load alone doesn't count, since "9 a.m." looks like one.
fn LowerCase.has_sign_of_run(self) -> Bool {
  @has_number_in(length_units)
    or @has_number_in(size_units)
    or @has_material_field()
    or @has_run_without_units()
}

// As in "run 2: 200 14" or "200, 14, 10 a".
fn LowerCase.has_figures_of_run(self) -> Bool {
  if words_in(@text).first() == "run" and count_numbers(@text) >= 3 { return true }
  var numbers = 0
  for field in @text.split_in(field_separators) {
    if numbers >= 2 and (LowerCase { text: field }).is_only_loads() { return true }
    numbers += count_numbers(field)
  }

  false
}

// As in "10 a" or "10 a + 4.5 a", but not room "2a-3", where a number has no unit.
fn LowerCase.is_only_loads(self) -> Bool {
  if not @has_number_in(load_units) { return false }
  units = words_in(@text).filter(word => word is not "and" | "plus")
  units.all(word => load_units.has(word)) and count_numbers(@text.replace(".", "")) <= units.size
}

// As in "lights run: 200" or "200 14 cu 10".
fn LowerCase.has_run_without_units(self) -> Bool {
  @has_run_label()
    or (has_two_numbers(@text) and @has_terms([:number, :material, :number]) and not is_tag(@text))
}

// A number has to follow, so that an email can begin with "Here's the home run:".
fn LowerCase.has_run_label(self) -> Bool {
  for at, byte in @text.bytes {
    if byte != ':' or not @text[..at].trim_end().ends_with("run") { continue }
    if @text[at + 1..].trim_start().get(0) is some('0'..='9') { return true }
  }

  false
}

fn LowerCase.has_number_in(self, units: [Text]) -> Bool {
  for at in 1..@text.size {
    if @text[at - 1].is_digit() and not @text[at].is_digit() {
      rest = @text[at..].trim_prefix("-").trim_start()
      (word, _) = unicode.split_prefix_where(rest, c => c is 'a'..='z')
      unit = if word.is_empty() { unicode.first_graphemes(@text[at..], 1) } else { word }
      if units.has(unit) { return true }
    }
  }

  false
}

// The first and last fields don't count, so that an email can end with "Thanks, Al".
fn LowerCase.has_material_field(self) -> Bool {
  (_, some(rest)) = @text.cut(',') else return false
  (middle, some(_)) = rest.cut_last(',') else return false
  middle.split(',').any(field => material_named(field.trim()) is not none)
}

// As in "#14", but not "#101", nor "#2a", whose number already counts as a load.
fn LowerCase.has_hash_size(self) -> Bool {
  (_, some(rest)) = @text.cut('#') else return false
  rest.split('#').any(piece => {
    (number, after) = unicode.split_prefix_where(piece.trim_start(), c => c.is_digit())
    (unit, _) = unicode.split_prefix_where(after, c => c is 'a'..='z')
    parse_gauge("#{number}") is not none and not load_units.has(unit)
  })
}

type Term = number | material | word

// Whether the text has these terms in a row, whatever spaces or punctuation come between them.
fn LowerCase.has_terms(self, wanted: [Term]) -> Bool {
  terms = @text.bytes.chunks_by(byte => (byte.is_digit(), byte.is_letter())).filter_map(term_for)
  for at in wanted.size..=terms.size {
    if terms[at - wanted.size..at] == wanted { return true }
  }

  false
}

fn term_for(lower_case_chunk: [u8]) -> Term? {
  if lower_case_chunk[0].is_digit() { return :number }
  if not lower_case_chunk[0].is_letter() { return none }
  word = lower_case_chunk.utf8() else panic("the letters are ASCII")
  if material_named(word) is none { :word } else { :material }
}

// As in "1/0", but not "11/0" or "1/05".
fn has_aught_size(text: Str) -> Bool {
  text.contains("/0")
    and unicode
      .split_where(text, c => c is not '0'..='9' | '/')
      .any(figure => parse_gauge(figure.trim_chars("/")) is some(:aught(_)))
}

// As in "2al1" or "lp-2-cu-1". A run would need a third number.
fn is_tag(text: Str) -> Bool {
  text.bytes.all(byte => byte.is_letter() or byte.is_digit() or byte == '-')
    and count_numbers(text) <= 2
}

fn words_in(text: Str) -> List<Str> {
  unicode.split_where(text, c => not unicode.is_letter(c)).filter(word => not word.is_empty())
}

fn count_numbers(text: Str) -> Int {
  text.bytes.chunks_by(byte => byte.is_digit()).count(chunk => chunk[0].is_digit())
}

const digits = ascii_set("0123456789")

// A quick test, which spares most text the slower ones.
fn has_two_numbers(text: Str) -> Bool {
  first = text.bytes.find_in(digits) else return false
  text.bytes[text.bytes.skip(first, digits)..].find_in(digits) is not none
}
