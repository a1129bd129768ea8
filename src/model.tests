// Compares the whole report with a slow model of the spec, which calls none of the program's code.
import server/scenarios { run_command, write_file }
import ./main

// Resistances are in millionths of an ohm per 1,000 feet, and ampacities in thousandths of an amp.
// Prices are in thousandths of a dollar a foot. Each material goes from thin to thick.
table Wire    | size: Str   | material: Str | resistance: Int | ampacity: Int | price: Int? {
  copper_14   | "14 AWG"    | "copper"      | 3_070_000       | 15_000        | 420
  copper_12   | "12 AWG"    | "copper"      | 2_000_000       | 20_000        | 613
  copper_10   | "10 AWG"    | "copper"      | 1_210_000       | 30_000        | none
  copper_1_0  | "1/0 AWG"   | "copper"      | 122_047         | 52_125        | 4_000
  copper_250  | "250 kcmil" | "copper"      | 50_000          | 255_000       | 9_999
  aluminum_12 | "12 AWG"    | "aluminum"    | 3_180_000       | 15_000        | none
  aluminum_8  | "8 AWG"     | "aluminum"    | 1_280_000       | 40_000        | 507
}

// `rank` is the panel's place in the report, so the first two are the same panel.
table Panel | written: Str | rank: Int {
  lp_2      | "LP-2"       | 1
  lp_2_too  | "lp-2"       | 1
  lp_10     | "LP-10"      | 2
  annex     | "Annex"      | 0
}

// Each foreman's clock is some hours ahead of UTC.
table Foreman | address: Str | hours_ahead: Int {
  al          | "al@x"       | 0
  bo          | "bo@y"       | 5
}

type OneToThree = Int where 1 <= it <= 3
type WholeAmps = Int where 0 <= it <= 25
type Hundredths = Int where 0 <= it <= 99
type Thousandths = Int where 0 <= it <= 999

// What ends a leg's name. Only the last is the mark of a closed run.
table Remark | text: Str {
  nothing    | ""
  no_mark    | "closed office"
  closed     | "(Closed)"
}

data Leg {
  feet: u8,
  part_foot: Hundredths,
  wire: Wire,
  amps: WholeAmps,
  part_amp: Thousandths,
  is_named: Bool,
  remark: Remark,
}

fn Leg.length(self) -> Int { Int(@feet) * 100 + @part_foot }
fn Leg.load(self) -> Int { @amps * 1000 + @part_amp }

fn Leg.name(self) -> Text {
  if @is_named { "8 ft lights {@remark.text}" } else { @remark.text }
}

fn as_if_open(legs: [Leg]) -> List<Leg> { legs.map(leg => Leg { ..leg, remark: :nothing }) }

// What comes before the details. The last two may begin an earlier email, so it's unreadable.
table Opening   | text: Str {
  nothing       | ""
  bare_address  | "Write to al@x"
  below_a_quote | "Pat <pat@x> wrote:\n> Is it 900 ft?\nNo."
  forward       | "--- Forwarded message ---\nFrom: Al <al@x>\nSubject: Hall"
  foreign_reply | "De: Al <al@x>\nAsunto: Hall"
}

// What follows the legs. Those from bad_run on make the email unreadable, as does having no legs.
type Ending =
  | nothing
  | signature
  | quoted_reply
  | outlook_reply
  | bad_run
  | joined_runs
  | joined_email
  | odd_separator
  | lone_load
  | wrapped_mark
  | attached_email

data Note {
  foreman: Foreman,
  panel: Panel,
  circuit: OneToThree,
  hour: OneToThree,
  opening: Opening,
  legs: List<Leg>,
  ending: Ending,
}

// Both are in hundredths.
type Voltage = Int where 1 <= it <= 60_000
type Percentage = Int where 1 <= it <= 10_000
data Allowed { voltage: Voltage, percentage: Percentage }

const bad_run = "Run: 9, 12, cu, 1 A"
const joined_runs = "Run: 9 ft, 12, cu, 1 A, hall Run: 9 ft 12 cu 1 A"
const attached_run = "Run: 900 ft, 12, cu, 9 A"
const joined_line = "Thanks, AlFrom bo@y Mon Jan 4 09:00:00 2027"
const odd_separator = "From bo@y 1/4/2027 9:00:00 AM"

fn table_file() -> Text {
  rows = Wire.all.reversed().map(wire => {
    price = if wire.price is some(count) { figure(count, 3) } else { "" }
    "{wire.size},{wire.material},{figure(wire.resistance, 6)},{figure(wire.ampacity, 3)},{price}\n"
  })

  "size,material,ohms_per_kft,ampacity,price_per_ft\n" + rows.join("")
}

fn message(note: Note) -> Text {
  runs = note.legs.map(leg => {
    fields = "{feet(leg.length())}, {leg.wire.size}, {leg.wire.material}, {amps(leg.load())}"
    if leg.name().is_empty() { "Run: {fields}\n" } else { "Run: {fields}, {leg.name()}\n" }
  })

  ending = match note.ending {
    :nothing => ""
    :signature => "Thanks, Al"
    :quoted_reply => "> Run: 900 ft, 12, cu, 9 A\n> (closed)"
    :outlook_reply => "From: Pat\nSent: Monday\nRun: 900 ft, 12, cu, 9 A"
    :bad_run => bad_run
    :joined_runs => joined_runs
    :joined_email => "{joined_line}\nFrom: bo@y\nSubject: Hall\n\nRun: 900 ft, 12, cu, 9 A"
    :odd_separator => "\n{odd_separator}\nFrom: bo@y\nDate: 4 Jan 2027 09:00\nSubject: Hall\n\nHi"
    :lone_load => "Load: 15 A"
    :wrapped_mark => "wing (Closed)"
    :attached_email => "--b\nContent-Type: message/rfc822\n\nFrom: bo@y\n\n{attached_run}\n--b--"
  }

  parts = if note.ending is :attached_email {
    "Content-Type: multipart/mixed; boundary=b\n\n--b\n"
  } else {
    ""
  }

  ahead = note.foreman.hours_ahead
  "From {note.foreman.address}\nDate: 4 Jan 2027 0{note.hour + ahead}:00 +0{ahead}00\n{parts}\n"
    + "{note.opening.text}\n"
    + "Panel: {note.panel.written}\nCircuit: {note.circuit}\n{runs.join("")}{ending}\n\n"
}

// Returns why the email is unreadable, and the line to blame.
fn Note.problem(self) -> Text? {
  if @ending is :joined_email | :odd_separator {
    line = if @ending is :joined_email { joined_line } else { odd_separator }
    return "another email may be joined to it on this line\n> {line}"
  }

  if @ending is :attached_email {
    return "this run is in an attachment, which isn't read\n> {attached_run}"
  }

  if @opening is :forward | :foreign_reply {
    return "the details below this line may be from an earlier email\n> {@opening.text.lines()[0]}"
  }

  match @ending {
    :bad_run => "the length must be like 50 ft, with up to 2 decimals\n> {bad_run}"
    :joined_runs => "the name may hold another run, which needs a line of its own\n> {joined_runs}"
    :lone_load => "a load must be on its Run: line\n> Load: 15 A"
    :wrapped_mark => "(closed) must be in a run's name, on its Run: line\n> wing (Closed)"
    else => if @legs.is_empty() { "no Run: line follows\n> Circuit: {@circuit}" } else { none }
  }
}

fn fixed(count: Int, places: Int) -> Text {
  "{count / 10.pow(places)}.{(count % 10.pow(places)).zero_pad(places)}"
}

// The same, with no more decimals than it needs.
fn figure(count: Int, places: Int) -> Text {
  if places == 0 { return "{count}" }
  if count % 10 == 0 { figure(count / 10, places - 1) } else { fixed(count, places) }
}

fn feet(length: Int) -> Text { "{figure(length, 2)} ft" }
fn amps(load: Int) -> Text { "{figure(load, 3)} A" }
fn current(legs: [Leg], at: Int) -> Int { legs[at..].sum(leg => leg.load()) }

// Hundredths of a foot, by millionths of an ohm per 1,000 feet, by thousandths of an amp.
const one_volt: i128 = 100 * 1_000_000 * 1000 * 1000

fn drop_at(legs: [Leg], at: Int) -> i128 {
  var total: i128 = 0
  for run in 0..=at {
    total += i128(2 * legs[run].length() * legs[run].wire.resistance) * current(legs, run)
  }

  total
}

// Writes a fraction with two decimals, rounded up.
fn rounded_up(top: i128, bottom: i128) -> Text { fixed(Int((100 * top + bottom - 1) / bottom), 2) }
fn volts(drop: i128) -> Text { "{rounded_up(drop, one_volt)} V" }
fn Allowed.full_voltage(self) -> i128 { one_volt * @voltage / 100 }
fn Allowed.percent(self, drop: i128) -> Text { "{rounded_up(100 * drop, @full_voltage())}%" }
fn Allowed.is_over(self, drop: i128) -> Bool { drop > @full_voltage() * @percentage / 10_000 }

fn title(note: Note) -> Text { "Panel {note.panel.written}, circuit {note.circuit}:" }

fn label(notes: [Note], at: Int) -> Text {
  "email {at + 1} ({notes[at].foreman.address}, 2027-01-04 0{notes[at].hour}:00 UTC)"
}

fn latest(notes: [Note], panel_rank: Int, circuit: Int, is_readable: Bool) -> Int? {
  var found: Int? = none
  for hour in 1..=3 {
    for at, note in notes {
      is_about = note.panel.rank == panel_rank and note.circuit == circuit
      if is_about and note.hour == hour and (note.problem() is none) == is_readable { found = at }
    }
  }

  found
}

fn row(legs: [Leg], at: Int, allowed: Allowed) -> Text {
  leg = legs[at]
  total = current(legs, at)
  drop = drop_at(legs, at)
  smallest = Wire.all.first_where(wire => {
    wire.material == leg.wire.material and wire.ampacity >= total
  })

  flags = match (allowed.is_over(drop), total > leg.wire.ampacity) {
    (true, true) => "over, undersized"
    (true, false) => "over"
    (false, true) => "undersized"
    (false, false) => ""
  }

  "{at + 1} {leg.name()} {feet(leg.length())} {amps(leg.load())} {amps(total)} "
    + "{leg.wire.size} {leg.wire.material} {smallest?.size else "none in table"} "
    + "{volts(drop)} {allowed.percent(drop)} {flags}"
}

data Expected {
  allowed: Allowed,
  circuits: List<Text> = [],
  to_fix: List<Text> = [],
  undersized: List<Text> = [],
  superseded: List<Text> = [],
  unreadable: List<Text> = [],
}

fn unread_correction(notes: [Note], note: Note) -> Int? {
  at = try latest(notes, note.panel.rank, note.circuit, false)
  if notes[at].hour >= note.hour { at } else { none }
}

fn Expected.add_circuit(edit self, notes: [Note], used: Int) {
  note = notes[used]
  legs = note.legs
  var rows = List<Text>(), over = List<Int>(), hot = List<Text>()
  for at, leg in legs {
    rows.push(row(legs, at, @allowed))
    if @allowed.is_over(drop_at(legs, at)) { over.push(at) }
    if current(legs, at) > leg.wire.ampacity {
      rating = amps(leg.wire.ampacity)
      hot.push("run {at + 1} carries {amps(current(legs, at))} on wire rated {rating}")
    }
  }

  verdict = if over.is_empty() { "drop within the limit" } else { "OVER THE LIMIT" }
  var text = "{title(note)} {verdict}\nFrom {label(notes, used)}\n"
  if unread_correction(notes, note) is some(at) {
    text += "May be out of date: {label(notes, at)} couldn't be read\n"
  }

  text += "Run Feeds Length Load Current Conductor Smallest Drop Percent\n"
  @circuits.push(text + rows.join("\n"))
  if not hot.is_empty() { @undersized.push("{title(note)} {hot.join("; ")}") }
  if over.first() is some(first) {
    worst = drop_at(legs, legs.size - 1)
    reach = "reaching {volts(worst)} ({@allowed.percent(worst)})"
    @to_fix.push("{title(note)} over the limit from run {first + 1}, {reach}")
  }
}

fn used_in_order(notes: [Note]) -> List<Int> {
  var used = List<Int>()
  for rank in 0..=2 {
    for circuit in 1..=3 {
      if latest(notes, rank, circuit, true) is some(at) { used.push(at) }
    }
  }

  used
}

fn expected_for(notes: [Note], allowed: Allowed) -> Expected {
  var expected = Expected { allowed }
  for used in used_in_order(notes) { expected.add_circuit(notes, used) }
  for at, note in notes {
    if note.problem() is some(problem) {
      expected.unreadable.push("{label(notes, at)}: {problem}")
    } else if latest(notes, note.panel.rank, note.circuit, true) is some(used) and used != at {
      expected.superseded.push("{title(note)} {label(notes, at)}, replaced by email {used + 1}")
    }
  }

  expected
}

fn Expected.report(self, email_count: Int) -> Text {
  """
    Allowed drop: {figure(@allowed.percentage, 2)}% of {figure(@allowed.voltage, 2)} V
    Emails: {email_count} ({@circuits.size} used, {@superseded.size} superseded, {@unreadable.size} unreadable)
    {@circuits.join("\n")}
    Circuits to fix
    {or_none(@to_fix)}
    Undersized runs
    {or_none(@undersized)}
    Superseded emails
    {or_none(@superseded)}
    Unreadable emails
    {or_none(@unreadable)}
    """
}

fn is_sound(legs: [Leg], allowed: Allowed) -> Bool {
  every at in 0..legs.size {
    not allowed.is_over(drop_at(legs, at)) and current(legs, at) <= legs[at].wire.ampacity
  }
}

// Every way to keep each leg's wire or pull a thicker one, whether or not that's enough.
fn rewirings(legs: [Leg]) -> List<List<Leg>> {
  last = legs.last() else return [[]]
  wires = Wire.all.filter(wire => {
    is_thicker = wire.material == last.wire.material and Int(wire) > Int(last.wire)
    wire == last.wire or (is_thicker and wire.price is not none and last.remark is not :closed)
  })

  rewirings(legs[..legs.size - 1]).flat_map(way => wires.map(wire => way + [Leg { ..last, wire }]))
}

fn pulled(legs: [Leg], way: [Leg]) -> List<Leg> {
  List.filled_by(legs.size, at => at).filter(at => way[at] != legs[at]).map(at => way[at])
}

fn Leg.wire_cents(self) -> Int {
  (@length() * (@wire.price else panic("only a priced wire is pulled"))).ceil_div(1000)
}

fn cents_for(pulls: [Leg], labor: Int) -> Int { pulls.sum(leg => leg.wire_cents() + labor) }
fn dollars(cents: Int) -> Text { "${fixed(cents, 2)}" }

fn best_rewiring(legs: [Leg], allowed: Allowed, labor: Int) -> List<Leg>? {
  rewirings(legs)
    .filter(way => is_sound(way, allowed))
    .min_by(
      way => (
        cents_for(pulled(legs, way), labor),
        pulled(legs, way).size,
        drop_at(way, way.size - 1),
        way.reversed().map(leg => Int(leg.wire)),
      )
    )
}

fn expected_plans(notes: [Note], allowed: Allowed, labor: Int) -> Text {
  var lines = List<Text>(), pulls = List<Leg>(), incomplete = ""
  for note in used_in_order(notes).map(used => notes[used]) {
    if is_sound(note.legs, allowed) { continue }
    warning = if unread_correction(notes, note) is none { "" } else { ", may be out of date" }
    way = best_rewiring(note.legs, allowed, labor) else {
      reason = if best_rewiring(as_if_open(note.legs), allowed, labor) is none {
        "no priced wire is enough"
      } else {
        "a closed run would have to be pulled"
      }

      lines.push("{title(note)} no plan, since {reason}{warning}")
      incomplete = " (incomplete)"
      continue
    }

    left = drop_at(way, way.size - 1)
    cost = dollars(cents_for(pulled(note.legs, way), labor))
    lines.push("{title(note)} {cost}, leaving {volts(left)} ({allowed.percent(left)}){warning}")
    for at, leg in way {
      if leg == note.legs[at] { continue }
      change = "{note.legs[at].wire.size} to {leg.wire.size} {leg.wire.material}"
      lines.push("run {at + 1}: {feet(leg.length())}, {change}, {dollars(cents_for([leg], labor))}")
      pulls.push(leg)
    }
  }

  var text = "\nPlans\n{or_none(lines)}\nCost of the plans\n"
  for wire in Wire.all {
    legs = pulls.filter(leg => leg.wire == wire)
    if legs.is_empty() { continue }
    length = feet(legs.sum(leg => leg.length()))
    text += "{wire.size} {wire.material}: {length}, {dollars(cents_for(legs, 0))}\n"
  }

  text += "Labor: {dollars(labor * pulls.size)}\n"
  text + "Total: {dollars(cents_for(pulls, labor))}{incomplete}"
}

fn or_none(lines: [Text]) -> Text {
  if lines.is_empty() { "none" } else { lines.join("\n") }
}

fn without_spacing(text: Str) -> List<Text> {
  text.lines().filter(line => not line.is_blank()).map(line => line.words().list().join(" "))
}

// Plans are asked for if there's a cost of labor, which is in cents.
fn compare_with_model(notes: [Note], allowed: Allowed, labor: Int? = none) {
  expected = expected_for(notes, allowed)
  is_clean = (expected.to_fix + expected.undersized + expected.unreadable).is_empty()
  var options = "--volts {figure(allowed.voltage, 2)} --max-drop {figure(allowed.percentage, 2)}"
  var report = expected.report(notes.size)
  if labor is some(cents) {
    options += " --plan --labor {figure(cents, 2)}"
    report += expected_plans(notes, allowed, cents)
  }

  scenarios.run(main.main, autostart: false, () => {
    write_file("table", table_file())
    write_file("mail", notes.map(message).join(""))
    result = run_command("mail --table table {options}")
    expect without_spacing(result.stdout) == without_spacing(report)
    expect result.exit_code == if is_clean { 0 } else { 1 }
  })
}

test "the report matches the model" (notes: List<Note>, allowed: Allowed) with scenarios {
  compare_with_model(notes, allowed)
}

// With one panel more emails replace each other, and at this limit circuits fall on both sides.
test "one panel at 3% of 120 V matches the model" (notes: List<Note>) with scenarios {
  in_one_panel = notes.map(note => Note { ..note, panel: :lp_2 })
  compare_with_model(in_one_panel, Allowed { voltage: 12_000, percentage: 300 })
}

// So many openings and endings make an email unreadable that few circuits would be checked.
test "emails with only their details match the model" (notes: List<Note>, allowed: Allowed)
    with scenarios {
  compare_with_model(
    notes.map(note => Note { ..note, opening: :nothing, ending: :nothing }),
    allowed,
  )
}

// The model tries every rewiring, so circuits are cut to five legs. Most emails are made readable.
// Marks leave fewer circuits with a plan, so each job is tried without them too.
fn for_planning(notes: [Note]) -> List<Note> {
  has_marks = each(false, true)
  notes.map(note => Note {
    ..note,
    opening: :nothing,
    legs: if has_marks { note.legs.first_items(5) } else { as_if_open(note.legs.first_items(5)) },
    ending: if note.ending is :bad_run { :bad_run } else { :nothing },
  })
}

test "the plans match the model" (notes: List<Note>, allowed: Allowed, labor: u16) with scenarios {
  compare_with_model(for_planning(notes), allowed, labor)
}

// At this limit most circuits need a plan, and in one panel more of them may be out of date.
test "the plans at 3% of 120 V match the model" (notes: List<Note>, labor: u16) with scenarios {
  in_one_panel = for_planning(notes).map(note => Note { ..note, panel: :lp_2 })
  compare_with_model(in_one_panel, Allowed { voltage: 12_000, percentage: 300 }, labor)
}

// This follows the printed plan as a foreman would, and uses none of the model's answers.
test "a circuit that's rewired as its plan says is sound" (note: Note, first: Leg, labor: u16)
    with scenarios {
  var sent = Note { ..note, opening: :nothing, legs: [first] + note.legs, ending: :nothing }
  if each(false, true) { sent.legs = as_if_open(sent.legs) }
  command = "mail --table table --volts 120 --max-drop 3 --plan --labor {figure(labor, 2)}"
  scenarios.run(main.main, autostart: false, () => {
    write_file("table", table_file())
    original = message(sent)
    write_file("mail", original)
    printed = run_command(command).stdout
    if printed.contains("no plan") { return }
    for at, edit leg in sent.legs {
      line =
        printed.lines().first_where(line => line.starts_with("    run {at + 1}: ")) else continue
      expect leg.remark is not :closed
      leg.wire = Wire.all.first_where(wire => line.contains(" to {wire.size} {wire.material},"))
        else panic("a plan names a wire from the table")
    }

    write_file("mail", original + message(sent))
    result = run_command(command)
    expect result.exit_code == 0 and result.stdout.contains("\nPlans\n  none\n")
  })
}
