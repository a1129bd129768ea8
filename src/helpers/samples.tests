// The tables, circuits and emails that the tests share.
import ../conductors { Conductor }

pub const example_table: [u8] = embed "../../example/conductors.csv"
pub const price_header = "size,material,ohms_per_kft,ampacity,price_per_ft\n"

pub const price_rows = "14,copper,3.07,15,0.42\n12,copper,1.93,20,0.61\n10,copper,1.21,30,0.98\n"
  + "8,copper,0.778,50,1.75\n6,copper,0.491,65,2.70\n4,copper,0.308,85,4.20\n"

// With these figures, it's easy to make plans that tie, or that are just at the limit.
pub const round_rows = "14,copper,3,15,0.5\n12,copper,2,20,1\n10,copper,1,30,2\n8,copper,0.5,50,4\n"

pub const copper_12 = Conductor {
  gauge: :awg(12),
  material: :copper,
  resistance: 1.93,
  ampacity: 20,
}

// A circuit that needs only that conductor, in pieces for a test to take apart.
pub const names = "Panel: LP-1\nCircuit: 12\n"
pub const run_line = "Run: 50 ft, 12, cu, 6 A\n"
pub const body = names + run_line

// Returns the details of a circuit in panel LP-1.
fn circuit_lines(circuit: Int, runs: [Str]) -> Text {
  "Panel: LP-1\nCircuit: {circuit}\n" + runs.map(run => "Run: {run}\n").join("")
}

// At 3% of 120 V, this circuit is within the limit at 40 ft, and over it at 140 ft.
pub fn hall(circuit: Int, feet: Int, name: Str = "hall") -> Text {
  circuit_lines(circuit, ["{feet} ft, 14 AWG, copper, 8 A, {name}"])
}

// Its sender and date are no email's, so a test can tell if they were used in place of the
// header's.
pub const separator = "From envelope@example.com Wed Jan  6 08:00:00 2027\n"

// Returns the From and Date of an email that's sent at 15:00 UTC, on December 14, 15 or 16 of 2026.
fn header_from(sender: Str, day: Int) -> Text {
  weekday = ["Mon", "Tue", "Wed"][day - 14]
  "From: A Foreman <{sender}@example.com>\nDate: {weekday}, {day} Dec 2026 10:00:00 -0500\n"
}

// These are for a test that puts a message together by hand.
pub const usual_header = header_from("al", 14)
pub const multipart = "Content-Type: multipart/alternative; boundary=b\n\n"

// Returns an email as it's saved in a mailbox. `fields` are more lines for its header.
pub fn email(text: Str, day: Int = 14, sender: Str = "al", fields: Str = "") -> Text {
  "{separator}{header_from(sender, day)}Subject: Hall\n{fields}\n{text}\n"
}

pub fn circuit_email(circuit: Int, runs: [Str], day: Int = 14) -> Text {
  email(circuit_lines(circuit, runs), day)
}

pub fn html_email(page: Str, day: Int = 14) -> Text {
  email(page, day, fields: "Content-Type: text/html\n")
}

// Circuit 3 is over the limit until it's corrected, and circuit 5 stays over it.
pub fn corrected_job() -> Text {
  circuit_email(3, ["140 ft, 14 AWG, copper, 8 A"])
    + circuit_email(3, ["140 ft, 10 AWG, copper, 8 A"], day: 15)
    + circuit_email(5, ["45 ft, 12, cu, 0 A", "40 ft, 12, cu, 0 A", "35 ft, 12, cu, 12 A, copier"])
}

// At 3% of 120 V this circuit is over the limit. `home_run` is the name of its first run.
pub fn office(circuit: Int, home_run: Str, day: Int = 14) -> Text {
  first = "60 ft, 12 AWG, copper, 0 A, {home_run}"
  circuit_email(circuit, [first, "40 ft, 12, cu, 4 A, desks", "30 ft, 12, cu, 6 A, copier"], day)
}
