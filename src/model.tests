// Compares the whole report with a slow model of the spec, which calls none of the program's code.
import server/scenarios { run_command, write_file }
import ./main

// Resistances are in hundredths of an ohm per 1,000 feet. Each material goes from thin to thick.
table Wire    | size: Str   | material: Str | resistance: Int | ampacity: Int {
  copper_14   | "14 AWG"    | "copper"      | 307             | 15
  copper_12   | "12 AWG"    | "copper"      | 200             | 20
  copper_250  | "250 kcmil" | "copper"      | 5               | 255
  aluminum_12 | "12 AWG"    | "aluminum"    | 318             | 15
  aluminum_8  | "8 AWG"     | "aluminum"    | 128             | 40
}

type OneToThree = Int where 1 <= it <= 3
type WholeAmps = Int where 0 <= it <= 25
data Leg { feet: u8, wire: Wire, amps: WholeAmps }

// One with no legs is unreadable.
data Note { circuit: OneToThree, hour: OneToThree, legs: List<Leg> }

fn table_file() -> Text {
  rows = Wire.all.reversed().map(wire => {
    "{wire.size},{wire.material},{hundredths(wire.resistance)},{wire.ampacity}\n"
  })

  "size,material,ohms_per_kft,ampacity\n" + rows.join("")
}

fn message(note: Note) -> Text {
  runs = note.legs.map(leg => {
    "Run: {leg.feet} ft, {leg.wire.size}, {leg.wire.material}, {leg.amps} A\n"
  })

  "From al@x\nDate: 4 Jan 2027 0{note.hour}:00 +0000\n\nPanel: A\nCircuit: {note.circuit}\n"
    + "{runs.join("")}\n"
}

fn hundredths(count: Int) -> Text { "{count / 100}.{(count % 100).zero_pad(2)}" }
fn current(legs: [Leg], at: Int) -> Int { legs[at..].sum(leg => leg.amps) }

// In units of 0.00001 V, so 3% of 120 V is 360,000.
fn drop_at(legs: [Leg], at: Int) -> Int {
  var total = 0
  for run in 0..=at {
    total += 2 * Int(legs[run].feet) * legs[run].wire.resistance * current(legs, run)
  }

  total
}

fn volts(drop: Int) -> Text { "{hundredths(drop.ceil_div(1000))} V" }
fn percent(drop: Int) -> Text { "{hundredths(drop.ceil_div(1200))}%" }
fn title(notes: [Note], at: Int) -> Text { "Panel A, circuit {notes[at].circuit}:" }

fn label(notes: [Note], at: Int) -> Text {
  "email {at + 1} (al@x, 2027-01-04 0{notes[at].hour}:00 UTC)"
}

fn latest(notes: [Note], circuit: Int, is_readable: Bool) -> Int? {
  var found: Int? = none
  for hour in 1..=3 {
    for at, note in notes {
      if note.circuit == circuit and note.hour == hour and note.legs.is_empty() != is_readable {
        found = at
      }
    }
  }

  found
}

fn row(legs: [Leg], at: Int) -> Text {
  leg = legs[at]
  amps = current(legs, at)
  drop = drop_at(legs, at)
  smallest =
    Wire.all.first_where(wire => { wire.material == leg.wire.material and wire.ampacity >= amps })
  flags = match (drop > 360_000, amps > leg.wire.ampacity) {
    (true, true) => "over, undersized"
    (true, false) => "over"
    (false, true) => "undersized"
    (false, false) => ""
  }

  "{at + 1} {leg.feet} ft {leg.amps} A {amps} A {leg.wire.size} {leg.wire.material} "
    + "{smallest?.size else "none in table"} {volts(drop)} {percent(drop)} {flags}"
}

data Expected {
  circuits: List<Text> = [],
  to_fix: List<Text> = [],
  undersized: List<Text> = [],
  superseded: List<Text> = [],
  unreadable: List<Text> = [],
}

fn Expected.add_circuit(edit self, notes: [Note], used: Int) {
  legs = notes[used].legs
  var rows = List<Text>(), over = List<Int>(), hot = List<Text>()
  for at, leg in legs {
    rows.push(row(legs, at))
    if drop_at(legs, at) > 360_000 { over.push(at) }
    if current(legs, at) > leg.wire.ampacity {
      hot.push("run {at + 1} carries {current(legs, at)} A on wire rated {leg.wire.ampacity} A")
    }
  }

  verdict = if over.is_empty() { "drop within the limit" } else { "OVER THE LIMIT" }
  var text = "{title(notes, used)} {verdict}\nFrom {label(notes, used)}\n"
  if latest(notes, notes[used].circuit, false) is some(at) and notes[at].hour >= notes[used].hour {
    text += "May be out of date: {label(notes, at)} couldn't be read\n"
  }

  text += "Run Feeds Length Load Current Conductor Smallest Drop Percent\n"
  @circuits.push(text + rows.join("\n"))
  if not hot.is_empty() { @undersized.push("{title(notes, used)} {hot.join("; ")}") }
  if over.first() is some(first) {
    worst = drop_at(legs, legs.size - 1)
    reach = "reaching {volts(worst)} ({percent(worst)})"
    @to_fix.push("{title(notes, used)} over the limit from run {first + 1}, {reach}")
  }
}

fn expected_for(notes: [Note]) -> Expected {
  var expected = Expected {}
  for circuit in 1..=3 {
    if latest(notes, circuit, true) is some(used) { expected.add_circuit(notes, used) }
  }

  for at, note in notes {
    if note.legs.is_empty() {
      expected.unreadable.push(
        "{label(notes, at)}: no Run: line follows\n> Circuit: {note.circuit}"
      )
    } else if latest(notes, note.circuit, true) is some(used) and used != at {
      expected.superseded.push(
        "{title(notes, at)} {label(notes, at)}, replaced by email {used + 1}"
      )
    }
  }

  expected
}

fn Expected.report(self, email_count: Int) -> Text {
  """
    Allowed drop: 3% of 120 V
    Emails: {email_count} ({@circuits.size} used, {@superseded.size} superseded, {@unreadable.size} unreadable)
    {@circuits.join("\n")}
    Circuits to fix
    {or_none(@to_fix)}
    Undersized runs
    {or_none(@undersized)}
    Superseded emails
    {or_none(@superseded)}
    Unreadable emails
    {or_none(@unreadable)}
    """
}

fn or_none(lines: [Text]) -> Text {
  if lines.is_empty() { "none" } else { lines.join("\n") }
}

fn without_spacing(text: Str) -> List<Text> {
  text.lines().filter(line => not line.is_blank()).map(line => line.words().list().join(" "))
}

test "the report matches the model" (notes: List<Note>) with scenarios {
  expected = expected_for(notes)
  is_clean = (expected.to_fix + expected.undersized + expected.unreadable).is_empty()
  scenarios.run(main.main, autostart: false, () => {
    write_file("table", table_file())
    write_file("mail", notes.map(message).join(""))
    result = run_command("mail --table table --volts 120 --max-drop 3")
    expect without_spacing(result.stdout) == without_spacing(expected.report(notes.size))
    expect result.exit_code == if is_clean { 0 } else { 1 }
  })
}
