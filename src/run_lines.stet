// Reads one run as a foreman writes it, such as "50 ft, 12 AWG, copper, 6 A, hall lights".
import unicode
import ./conductors { Conductor, material_named, parse_gauge }
import ./drops { Run }
import ./units { Amps, Feet, Length, Load }

pub table RunError | message: Str {
  wrong_fields     | "a run is: length, size, material, load and an optional name"
  bad_length       | "the length must be like 50 ft, with up to 2 decimals"
  bad_size         | "the size must be like 12 AWG, 1/0 or 250 kcmil"
  bad_material     | "the material must be copper or aluminum"
  bad_load         | "the load must be like 6 A, with up to 3 decimals"
  second_load      | "a run has one load, so add these together"
  not_in_table     | "the table has no conductor of that size and material"
}

const length_units: List<Text> = ["ft", "ft.", "feet", "foot", "'", "’"]
const load_units: List<Text> = ["a", "amp", "amps"]
const size_units: List<Text> = ["awg", "kcmil", "mcm"]

pub fn parse_run(text: Str, known: [Conductor]) -> Run {
  claim if succeeds { known.has(result.conductor) }

  fields = text.split(',').map(field => field.trim())
  if not (4 <= fields.size <= 5) { fail RunError.wrong_fields }
  length = parse_length(fields[0]) else fail RunError.bad_length
  gauge = parse_gauge(fields[1]) else fail RunError.bad_size
  material = material_named(fields[2].lower_ascii()) else fail RunError.bad_material
  load = parse_load(fields[3]) else fail RunError.bad_load
  name = if fields.size == 5 { fields[4] } else { "" }
  if parse_load(name) is not none { fail RunError.second_load }
  conductor = conductors.find(known, gauge, material) else fail RunError.not_in_table
  Run { length, conductor, load, name }
}

fn parse_length(text: Str) -> Length? {
  Length.of(try Feet.read(try number_before(text, length_units)))
}

fn parse_load(text: Str) -> Load? { Load.of(try Amps.read(try number_before(text, load_units))) }

// The unit is required, so that "1,200 ft" or a load in watts can't be taken for something else.
fn number_before(text: Str, units: [Text]) -> Str? {
  (number, unit) = unicode.split_prefix_where(text, c => c is '0'..='9' | '.')
  if units.has(unit.trim().lower_ascii()) { number } else { none }
}

// Whether text that isn't labeled as a run may be one all the same. Skipping a run would understate
// the drop, so this errs toward yes. A load alone doesn't count, since "9 a.m." looks like one.
pub fn may_be_run(text: Str) -> Bool {
  lower = text.lower_ascii()
  has_length_or_size(lower) or has_material_field(lower)
}

fn has_length_or_size(text: Str) -> Bool {
  for at in 1..text.size {
    if text[at - 1].is_digit() and not text[at].is_digit() {
      rest = text[at..].trim_start()
      (word, _) = unicode.split_prefix_where(rest, c => c is 'a'..='z')
      unit = if word.is_empty() { unicode.first_graphemes(text[at..], 1) } else { word }
      if length_units.has(unit) or size_units.has(unit) { return true }
    }
  }

  false
}

// The first and last fields don't count, so that an email can end with "Thanks, Al".
fn has_material_field(text: Str) -> Bool {
  fields = text.split(',').list()
  fields.size > 2
    and fields[1..fields.size - 1].any(field => material_named(field.trim()) is not none)
}
