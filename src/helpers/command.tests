// Runs the real main on a simulated machine, and spells out the report that a test expects.
import server/scenarios { CommandResult, run_command, write_file }
import ../main
import ./samples { email, price_header, price_rows }

const price_table = price_header + price_rows
pub const usual_limit = "--volts 120 --max-drop 3"

// Runs a scene on a machine that has these as the files "mail" and "table".
pub fn with_files(mailbox: Str, table: [u8], scene: fn()) {
  scenarios.run(main.main, autostart: false, () => {
    write_file("mail", mailbox)
    write_file("table", table)
    scene()
  })
}

pub fn run_on(
  mailbox: Str,
  options: Str = "",
  table: [u8] = price_table,
  limit: Str = usual_limit,
) -> CommandResult {
  var result: CommandResult? = none
  with_files(mailbox, table, () => { result = run_command("mail --table table {limit} {options}") })
  result else panic("the scene has run")
}

// There's an item in `circuits` for each email that's used. `plans` is all that --plan adds.
pub data Report {
  limit: Text = "3% of 120 V",
  circuits: List<Text> = [],
  to_fix: List<Text> = [],
  undersized: List<Text> = [],
  superseded: List<Text> = [],
  unreadable: List<Text> = [],
  plans: Text? = none,
}

// Returns all that the command prints for this report, and its exit code.
pub fn Report.result(self) -> CommandResult {
  (used, superseded, unreadable) = (@circuits.size, @superseded.size, @unreadable.size)
  var sections: List<Text> = [
    "Allowed drop: {@limit}\nEmails: {used + superseded + unreadable} "
      + "({used} used, {superseded} superseded, {unreadable} unreadable)",
  ]
  sections.extend(@circuits)
  sections.push(list("Circuits to fix", @to_fix))
  sections.push(list("Undersized runs", @undersized))
  sections.push(list("Superseded emails", @superseded))
  sections.push(list("Unreadable emails", @unreadable))
  if @plans is some(plans) { sections.push(plans) }
  is_well = (@to_fix + @undersized + @unreadable).is_empty()
  CommandResult { exit_code: if is_well { 0 } else { 1 }, stdout: sections.join("\n\n") + "\n" }
}

fn list(title: Str, items: [Text]) -> Text {
  "{title}\n  {if items.is_empty() { "none" } else { items.join("\n  ") }}"
}

// Runs the command on these emails, with --plan if the report has plans.
pub fn expect_report(emails: [Text], report: Report) {
  expect run_on(emails.join(""), if report.plans is none { "" } else { "--plan" })
    == report.result()
}

// The report and the exit code are the same as without these options, and `plans` follows.
pub fn expect_plans(mailbox: Str, options: Str, exit_code: u8, plans: Str, rows: Str = price_rows) {
  plain = run_on(mailbox, "", price_header + rows)
  expect plain.exit_code == exit_code
  expect run_on(mailbox, options, price_header + rows)
    == CommandResult { exit_code, stdout: "{plain.stdout}\n{plans}\n" }
}

// Returns what the report calls an email, given its place in the file.
pub fn label(number: Int, day: Int = 14, sender: Str = "al") -> Text {
  "email {number} ({sender}@example.com, 2026-12-{day} 15:00 UTC)"
}

// Returns an item for the list of unreadable emails.
pub fn refused(which: Str, reason: Str, line: Str? = none) -> Text {
  if line is some(shown) { "{which}: {reason}\n    > {shown}" } else { "{which}: {reason}" }
}

// Runs the command on an email for each text, and expects each to be refused at that line.
pub fn expect_refused(cases: [Refusal]) {
  expect_report(cases.map(case => email(case.text)), Report {
    unreadable: List.filled_by(
      cases.size,
      at => refused(label(at + 1), cases[at].reason, cases[at].line),
    ),
  })
}

pub data Refusal { text: Text, line: Text, reason: Text }

// Returns the report's section on `hall(circuit, 40)`. `unread` is an email that may correct it.
pub fn short_hall(circuit: Int, from: Str, unread: Str? = none) -> Text {
  """
    Panel LP-1, circuit {circuit}: drop within the limit
      From {from}{warning_of(unread)}
      Run  Feeds  Length  Load  Current  Conductor      Smallest    Drop  Percent
        1  hall    40 ft   8 A      8 A  14 AWG copper  14 AWG    1.97 V    1.64%
    """
}

// The same, for `hall(circuit, 140)`.
pub fn long_hall(circuit: Int, from: Str, unread: Str? = none) -> Text {
  """
    Panel LP-1, circuit {circuit}: OVER THE LIMIT
      From {from}{warning_of(unread)}
      Run  Feeds  Length  Load  Current  Conductor      Smallest    Drop  Percent
        1  hall   140 ft   8 A      8 A  14 AWG copper  14 AWG    6.88 V    5.74%  over
    """
}

fn warning_of(unread: Str?) -> Text {
  if unread is some(which) { "\n  May be out of date: {which} couldn't be read" } else { "" }
}

pub fn long_hall_to_fix(circuit: Int) -> Text {
  "Panel LP-1, circuit {circuit}: over the limit from run 1, reaching 6.88 V (5.74%)"
}

// Returns an item for the list of superseded emails.
pub fn replaced(circuit: Int, which: Str, by: Int) -> Text {
  "Panel LP-1, circuit {circuit}: {which}, replaced by email {by}"
}
