// Reads one run as a foreman writes it, such as "50 ft, 12 AWG, copper, 6 A, hall lights".
import unicode
import ./conductors { Conductor, material_named, parse_gauge }
import ./drops { Run }
import ./marks { without_marks }
import ./units { Amps, Feet, Length, Load }

pub table RunError | message: Str {
  wrong_fields     | "a run is: length, size, material, load and an optional name"
  bad_length       | "the length must be like 50 ft, with up to 2 decimals"
  bad_size         | "the size must be like 12 AWG, 1/0 or 250 kcmil"
  bad_material     | "the material must be copper or aluminum"
  bad_load         | "the load must be like 6 A, with up to 3 decimals"
  second_load      | "a run has one load, so add these together"
  second_run       | "the name may hold another run, which needs a line of its own"
  not_in_table     | "the table has no conductor of that size and material"
}

const length_units: List<Text> = ["ft", "ft.", "feet", "foot", "'", "’"]
const load_units: List<Text> = ["a", "amp", "amps"]
const size_units: List<Text> = ["awg", "kcmil", "mcm"]

pub fn parse_run(text: Str, known: [Conductor]) -> Run {
  claim if succeeds { known.has(result.conductor) }

  // Each part of the run comes from its own field, and no field is left over.
  claim if succeeds { is_written_as(result, fields_of(text)) }

  // Any conductor in the table can be used.
  claim if fails :not_in_table {
    every each in known {
      not (parse_gauge(fields_of(text)[1]) == each.gauge
        and material_named(fields_of(text)[2].lower_ascii()) == each.material)
    }
  }

  fields = fields_of(text)
  if not (4 <= fields.size <= 5) { fail RunError.wrong_fields }
  length = parse_length(fields[0]) else fail RunError.bad_length
  gauge = parse_gauge(fields[1]) else fail RunError.bad_size
  material = material_named(fields[2].lower_ascii()) else fail RunError.bad_material
  load = parse_load(fields[3]) else fail RunError.bad_load
  name = if fields.size == 5 { fields[4] } else { "" }
  unmarked = without_marks(name)
  if is_only_loads(unmarked) { fail RunError.second_load }
  if name_may_hold_run(unmarked) { fail RunError.second_run }
  conductor = conductors.find(known, gauge, material) else fail RunError.not_in_table
  Run { length, conductor, load, name }
}

fn fields_of(text: Str) -> List<Str> {
  claim result.size == text.parts(',').size
  claim every at, field in result { field == text.parts(',')[at].trim() }

  text.split(',').map(field => field.trim())
}

spec fn is_written_as(run: Run, fields: [Str]) -> Bool {
  4 <= fields.size <= 5
    and parse_length(fields[0]) == run.length
    and parse_gauge(fields[1]) == run.conductor.gauge
    and material_named(fields[2].lower_ascii()) == run.conductor.material
    and parse_load(fields[3]) == run.load
    and run.name == (fields.get(4) else "")
    and not is_only_loads(without_marks(run.name))
    and not name_may_hold_run(without_marks(run.name))
}

fn parse_length(text: Str) -> Length? {
  Length.of(try Feet.read(try number_before(text, length_units)))
}

fn parse_load(text: Str) -> Load? { Load.of(try Amps.read(try number_before(text, load_units))) }

// The unit is required, so that "1,200 ft" or a load in watts can't be taken for something else.
fn number_before(text: Str, units: [Text]) -> Str? {
  (number, unit) = unicode.split_prefix_where(text, c => c is '0'..='9' | '.')
  if units.has(unit.trim().lower_ascii()) { number } else { none }
}

// Whether text that isn't labeled as a run may be one all the same. Skipping a run would understate
// the drop, so this errs toward yes. A load alone doesn't count, since "9 a.m." looks like one.
pub fn may_be_run(text: Str) -> Bool {
  lower = text.lower_ascii()
  has_number_in(lower, length_units)
    or has_number_in(lower, size_units)
    or has_material_field(lower)
    or has_run_without_units(lower)
}

// A whole line is held to more than a name is, since a two-pole circuit may be "1,3, 30 A".
pub fn line_may_be_run(line: Str) -> Bool {
  may_be_run(line) or (has_two_numbers(line) and has_figures_of_run(line.lower_ascii()))
}

// As in "run 2: 200 14" or "200, 14, 10 a".
fn has_figures_of_run(text: Str) -> Bool {
  if words_in(text).first() == "run" and count_numbers(text) >= 3 { return true }
  var numbers = 0
  for field in text.split_in(field_separators) {
    if numbers >= 2 and is_only_loads(field) { return true }
    numbers += count_numbers(field)
  }

  false
}

// As in "10 A" or "10 A + 4.5 A", but not room "2A-3", where a number has no unit.
fn is_only_loads(text: Str) -> Bool {
  lower = text.lower_ascii()
  if not has_number_in(lower, load_units) { return false }
  units = words_in(lower).filter(word => word is not "and" | "plus")
  units.all(word => load_units.has(word)) and count_numbers(lower.replace(".", "")) <= units.size
}

// A load's name may mention one part of a run, as "8 ft strip lights" does, but not two.
fn name_may_hold_run(name: Str) -> Bool {
  lower = name.lower_ascii()
  if not has_two_numbers(lower) { return has_run_label(lower) }  // Each part has its own number.
  parts = [
    has_number_in(lower, length_units),
    has_number_in(lower, size_units)
      or has_terms(lower, [:number, :material])
      or has_hash_size(lower)
      or has_aught_size(lower),
    has_number_in(lower, load_units),
  ]
  parts.count(is_there => is_there) >= 2 or has_run_without_units(lower)
}

// As in "#14", but not "#101", nor "#2a", whose number already counts as a load.
fn has_hash_size(text: Str) -> Bool {
  (_, some(rest)) = text.cut('#') else return false
  rest.split('#').any(piece => {
    (number, after) = unicode.split_prefix_where(piece.trim_start(), c => c.is_digit())
    (unit, _) = unicode.split_prefix_where(after, c => c is 'a'..='z')
    parse_gauge("#{number}") is not none and not load_units.has(unit)
  })
}

// As in "1/0", but not "11/0" or "1/05".
fn has_aught_size(text: Str) -> Bool {
  text.contains("/0")
    and unicode
      .split_where(text, c => c is not '0'..='9' | '/')
      .any(figure => parse_gauge(figure.trim_chars("/")) is some(:aught(_)))
}

// As in "lights run: 200" or "200 14 cu 10".
fn has_run_without_units(text: Str) -> Bool {
  has_run_label(text)
    or (has_two_numbers(text)
      and has_terms(text, [:number, :material, :number])
      and not is_tag(text))
}

// As in "2al1" or "lp-2-cu-1". A run would need a third number.
fn is_tag(text: Str) -> Bool {
  text.bytes.all(byte => byte.is_letter() or byte.is_digit() or byte == '-')
    and count_numbers(text) <= 2
}

const digits = ascii_set("0123456789")
const field_separators = ascii_set(",;")

fn words_in(text: Str) -> List<Str> {
  unicode.split_where(text, c => not unicode.is_letter(c)).filter(word => not word.is_empty())
}

fn count_numbers(text: Str) -> Int {
  text.bytes.chunks_by(byte => byte.is_digit()).count(chunk => chunk[0].is_digit())
}

// A quick test, which spares most text the slower ones.
fn has_two_numbers(text: Str) -> Bool {
  first = text.bytes.find_in(digits) else return false
  text.bytes[text.bytes.skip(first, digits)..].find_in(digits) is not none
}

// A number has to follow, so that an email can begin with "Here's the home run:".
fn has_run_label(text: Str) -> Bool {
  for at, byte in text.bytes {
    if byte != ':' or not text[..at].trim_end().ends_with("run") { continue }
    if text[at + 1..].trim_start().get(0) is some('0'..='9') { return true }
  }

  false
}

type Term = number | material | word

// Whether the text has these terms in a row, whatever spaces or punctuation come between them.
fn has_terms(text: Str, wanted: [Term]) -> Bool {
  terms = text.bytes.chunks_by(byte => (byte.is_digit(), byte.is_letter())).filter_map(term_for)
  for at in wanted.size..=terms.size {
    if terms[at - wanted.size..at] == wanted { return true }
  }

  false
}

fn term_for(chunk: [u8]) -> Term? {
  if chunk[0].is_digit() { return :number }
  if not chunk[0].is_letter() { return none }
  word = chunk.utf8() else panic("the letters are ASCII")
  if material_named(word) is none { :word } else { :material }
}

fn has_number_in(text: Str, units: [Text]) -> Bool {
  for at in 1..text.size {
    if text[at - 1].is_digit() and not text[at].is_digit() {
      rest = text[at..].trim_prefix("-").trim_start()
      (word, _) = unicode.split_prefix_where(rest, c => c is 'a'..='z')
      unit = if word.is_empty() { unicode.first_graphemes(text[at..], 1) } else { word }
      if units.has(unit) { return true }
    }
  }

  false
}

// The first and last fields don't count, so that an email can end with "Thanks, Al".
fn has_material_field(text: Str) -> Bool {
  (_, some(rest)) = text.cut(',') else return false
  (middle, some(_)) = rest.cut_last(',') else return false
  middle.split(',').any(field => material_named(field.trim()) is not none)
}
