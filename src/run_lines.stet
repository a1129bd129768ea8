// Reads one run as a foreman writes it, such as "50 ft, 12 AWG, copper, 6 A, hall lights".
import unicode
import ./conductors { Conductor, material_named, parse_gauge }
import ./drops { Run }
import ./loose_runs { run_name_is_only_loads, run_name_may_hold_run }
import ./marks { without_marks }
import ./units { Amps, Feet, Length, Load, length_units, load_units }

pub table RunError | message: Str {
  wrong_fields     | "a run is: length, size, material, load and an optional name"
  bad_length       | "the length must be like 50 ft, with up to 2 decimals"
  bad_size         | "the size must be like 12 AWG, 1/0 or 250 kcmil"
  bad_material     | "the material must be copper or aluminum"
  bad_load         | "the load must be like 6 A, with up to 3 decimals"
  second_load      | "a run has one load, so add these together"
  second_run       | "the name may hold another run, which needs a line of its own"
  not_in_table     | "the table has no conductor of that size and material"
}

pub fn parse_run(text: Str, known: [Conductor]) -> Run {
  claim if succeeds { known.has(result.conductor) }

  // Each part of the run comes from its own field, and no field is left over.
  claim if succeeds { is_written_as(result, fields_of(text)) }

  // Any conductor in the table can be used.
  claim if fails :not_in_table {
    every each in known {
      not (parse_gauge(fields_of(text)[1]) == each.gauge
        and material_named(fields_of(text)[2].lower_ascii()) == each.material)
    }
  }

  fields = fields_of(text)
  if not (4 <= fields.size <= 5) { fail RunError.wrong_fields }
  length = parse_length(fields[0]) else fail RunError.bad_length
  gauge = parse_gauge(fields[1]) else fail RunError.bad_size
  material = material_named(fields[2].lower_ascii()) else fail RunError.bad_material
  load = parse_load(fields[3]) else fail RunError.bad_load
  name = if fields.size == 5 { fields[4] } else { "" }
  bare_name = without_marks(name)
  if run_name_is_only_loads(bare_name) { fail RunError.second_load }
  if run_name_may_hold_run(bare_name) { fail RunError.second_run }
  conductor = conductors.find(known, gauge, material) else fail RunError.not_in_table
  Run { length, conductor, load, name }
}

fn fields_of(text: Str) -> List<Str> {
  claim result.size == text.parts(',').size
  claim every at, field in result { field == text.parts(',')[at].trim() }

  text.split(',').map(field => field.trim())
}

spec fn is_written_as(run: Run, fields: [Str]) -> Bool {
  4 <= fields.size <= 5
    and parse_length(fields[0]) == run.length
    and parse_gauge(fields[1]) == run.conductor.gauge
    and material_named(fields[2].lower_ascii()) == run.conductor.material
    and parse_load(fields[3]) == run.load
    and run.name == (fields.get(4) else "")
    and not run_name_is_only_loads(without_marks(run.name))
    and not run_name_may_hold_run(without_marks(run.name))
}

fn parse_length(text: Str) -> Length? {
  Length.of(try Feet.read(try number_before(text, length_units)))
}

fn parse_load(text: Str) -> Load? { Load.of(try Amps.read(try number_before(text, load_units))) }

// The unit is required, so that "1,200 ft" or a load in watts can't be taken for something else.
fn number_before(text: Str, units: [Text]) -> Str? {
  (number, unit) = unicode.split_prefix_where(text, c => c is '0'..='9' | '.')
  if units.has(unit.trim().lower_ascii()) { number } else { none }
}
