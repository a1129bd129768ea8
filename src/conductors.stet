// Conductor sizes and materials, and the estimator's table of them.
import csv
import ./units { Ampacity, Amps, DollarsPerFoot, Milliamps, OhmsPerKft, Price, Resistance }

pub type Material = copper | aluminum

pub table material_named(lower_case_name: Str) -> Material? {
  "copper" or "cu"                  => :copper
  "aluminum" or "aluminium" or "al" => :aluminum
  else                              => none
}

// A size in American Wire Gauge, where 1/0 is `aught(1)`, or in thousands of circular mils.
pub type Gauge = awg(AwgNumber) | aught(AughtCount) | kcmil(Kcmil)
pub type AwgNumber = Int where 1 <= it <= 40
pub type AughtCount = Int where 1 <= it <= 4
pub type Kcmil = Int where it >= 250  // The sizes that come after 4/0 AWG.

// Thicker conductors have higher ranks.
pub fn Gauge.rank(self) -> Int {
  match self {
    :awg(number) => -number
    :aught(count) => count
    :kcmil(area) => area
  }
}

pub Gauge is Shown {
  fn text(self) -> Text {
    match self {
      :awg(number) => "{number} AWG"
      :aught(count) => "{count}/0 AWG"
      :kcmil(area) => "{area} kcmil"
    }
  }
}

// Reads a size such as "12", "#12", "12 AWG", "1/0" or "250 kcmil".
pub fn parse_gauge(text: Str) -> Gauge? {
  size = text.trim().lower_ascii()
  if (size.strip_suffix("kcmil") else size.strip_suffix("mcm")) is some(area) {
    return parse_kcmil(area.trim())
  }

  parse_awg(size.trim_prefix("#").trim_suffix("awg").trim()) else parse_kcmil(size)
}

fn parse_awg(text: Str) -> Gauge? {
  if text.strip_suffix("/0") is some(count) {
    return :aught(try AughtCount.of(try count.parse_digits(10)))
  }

  :awg(try AwgNumber.of(try text.parse_digits(10)))
}

fn parse_kcmil(text: Str) -> Gauge? { :kcmil(try Kcmil.of(try text.parse_digits(10))) }

// `price` is none if the conductor can't be bought, or if the table's prices weren't read.
pub data Conductor {
  gauge: Gauge,
  material: Material,
  resistance: Resistance,
  ampacity: Ampacity,
  price: Price? = none,
}

pub fn find(conductors: [Conductor], gauge: Gauge, material: Material) -> Conductor? {
  claim if result is some(found) {
    conductors.has(found) and found.gauge == gauge and found.material == material
  }

  claim (result is none)
    == every each in conductors { each.gauge != gauge or each.material != material }

  conductors.first_where(each => each.gauge == gauge and each.material == material)
}

pub fn Conductor.carries(self, current: Milliamps) -> Bool { current <= @ampacity.units }

// Returns the thinnest conductor of this material that carries the current, or none if none does.
pub fn smallest_for(conductors: [Conductor], material: Material, current: Milliamps) -> Conductor? {
  claim is_smallest(result, conductors, material, current)

  conductors
    .filter(each => each.material == material and each.carries(current))
    .min_by(each => each.gauge.rank())
}

// Whether the choice is the thinnest that carries the current, or is none because none does.
pub spec fn is_smallest(
  choice: Conductor?,
  conductors: [Conductor],
  material: Material,
  current: Int,
) -> Bool {
  match choice {
    none => every each in conductors { each.material != material or each.ampacity.units < current }
    some(chosen) => conductors.has(chosen)
      and chosen.material == material
      and chosen.ampacity.units >= current
      and every each in conductors {
        if each.material == material and is_thinner(each.gauge, chosen.gauge) {
          each.ampacity.units < current
        }
      }
  }
}

// The trade's order of sizes: 14, 12 … 1, then 1/0 … 4/0, then 250 kcmil and up.
pub spec fn is_thinner(a: Gauge, b: Gauge) -> Bool {
  match (a, b) {
    (:awg(x), :awg(y)) => x > y
    (:aught(x), :aught(y)) => x < y
    (:kcmil(x), :kcmil(y)) => x < y
    (:awg(_), _) | (_, :kcmil(_)) => true
    else => false
  }
}

pub data TableError { line: Int, reason: Text }

pub TableError is Shown {
  fn text(self) -> Text { "line {@line}: {@reason}" }
}

const columns: List<Text> = ["size", "material", "ohms_per_kft", "ampacity"]
const price_column = "price_per_ft"

// Reads a CSV file that has those columns, in any order. Any other column is ignored, and so are
// the prices unless they're asked for.
pub fn parse_table(text: Str, with_prices: Bool = false) -> List<Conductor> {
  // A size and a material never stand for two resistances.
  claim if succeeds { result.all_distinct(each => (each.gauge, each.material)) }

  read_rows(text, with_prices) catch csv.ParseError(e) {
    fail TableError { line: e.line, reason: "{e.kind.message()}" }
  }
}

fn read_rows(text: Str, with_prices: Bool) -> List<Conductor> {
  var reader = csv.named_reader(text, ','), conductors = List<Conductor>()
  reader.rename_columns(name => name.trim().lower_ascii())
  needed = if with_prices { columns + [price_column] } else { columns }
  if needed.first_where(name => not reader.names.has(name)) is some(missing) {
    fail TableError { line: 1, reason: "there's no column named {missing}" }
  }

  while reader.next() {
    // A spreadsheet saves an empty row as a line of commas.
    if reader.row.all(cell => cell.is_blank()) { continue }
    conductor = read_row(reader, with_prices)
    if find(conductors, conductor.gauge, conductor.material) is not none {
      fail row_error(reader, "{conductor.gauge} {conductor.material.name} is listed twice")
    }

    conductors.push(conductor)
  }

  if conductors.is_empty() {
    fail TableError { line: 1, reason: "no conductors follow the header" }
  }

  conductors
}

fn read_row(reader: csv.Reader, with_prices: Bool) -> Conductor {
  gauge = parse_gauge(cell(reader, "size"))
    else fail row_error(reader, "size must be like 12, 1/0 or 250 kcmil")
  material = material_named(cell(reader, "material").lower_ascii())
    else fail row_error(reader, "material must be copper or aluminum")
  resistance = parse_resistance(cell(reader, "ohms_per_kft"))
    else fail row_error(reader, "ohms_per_kft must be a number above 0, with up to 6 decimals")
  ampacity = parse_ampacity(cell(reader, "ampacity"))
    else fail row_error(reader, "ampacity must be a number above 0, with up to 3 decimals")
  price = if with_prices { read_price(reader) } else { none }
  Conductor { gauge, material, resistance, ampacity, price }
}

fn read_price(reader: csv.Reader) -> Price? {
  text = cell(reader, price_column)
  if text.is_empty() { return none }
  price = parse_price(text) else fail row_error(
    reader,
    "{price_column} must be blank, or a number above 0 with up to 3 decimals",
  )

  price
}

fn parse_resistance(text: Str) -> Resistance? { Resistance.of(try OhmsPerKft.read(text)) }
fn parse_ampacity(text: Str) -> Ampacity? { Ampacity.of(try Amps.read(text)) }
fn parse_price(text: Str) -> Price? { Price.of(try DollarsPerFoot.read(text)) }

fn cell(reader: csv.Reader, column: Str) -> Str {
  (reader.get(column) else panic("the header was checked for every column")).trim()
}

fn row_error(reader: csv.Reader, reason: Str) -> TableError {
  TableError { line: reader.line, reason }
}
