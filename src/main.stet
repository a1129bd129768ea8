// dropcheck MAILBOX --table FILE --volts VOLTS --max-drop PERCENT [--plan [--labor DOLLARS]]
import cli
import io
import system
import ./conductors { Conductor }
import ./emails { Email }
import ./estimates
import ./limits { AllowedPercent, Limit, NominalVoltage }
import ./report
import ./reviews
import ./units { Labor }

// Checks the voltage drop and conductor sizes of the branch circuits in foremen's emails.
data Options {
  mailbox: cli.File,         // the saved emails, as an mbox file
  table: cli.File,           // a CSV file of size, material, ohms_per_kft and ampacity
  volts: NominalVoltage,     // the nominal voltage, such as 120
  max_drop: AllowedPercent,  // the allowed drop, as a percentage of that, such as 3
  plan: Bool,                // price the cheapest fixes, from the table's price_per_ft column
  labor: Labor?,             // with --plan, the cost of pulling one run again, or 0 if left out
} where plan or labor is none, "--labor needs --plan"

Options is cli.Cli {
  mailbox as "MAILBOX",
  table as "--table FILE",
  volts as "--volts VOLTS",
  max_drop as "--max-drop PERCENT",
  labor as "--labor DOLLARS"
}

// Each case holds the message for the user.
type Failure = bad_input(Text) | output_lost(Text)

fn read_table(file: cli.File, with_prices: Bool) -> List<Conductor> {
  text = io.read_text(file.path()) catch e { fail Failure.bad_input(e.unquoted()) }
  conductors.parse_table(text, with_prices) catch e { fail Failure.bad_input("{file}: {e}") }
}

fn read_mail(file: cli.File, known: [Conductor]) -> List<Email> {
  {
    var reader = io.reader(file.path())
    emails.read_mailbox(known, () => reader.next())
  } catch e {
    fail Failure.bad_input(match e {
      io.Error(error) => error.unquoted()
      else => "{file}: {e}"
    })
  }
}

// Returns whether the report has anything to act on.
fn run(options: Options) -> Bool {
  known = read_table(options.table, with_prices: options.plan)
  mail = read_mail(options.mailbox, known)
  limit = Limit { voltage: options.volts, percent: options.max_drop }
  review = reviews.review(mail, known, limit)
  var text = report.write(review, mail, limit)
  if options.plan {
    fixes = estimates.fixes_for(review.circuits, known, limit, options.labor else 0)
    report.add_plans(edit text, fixes, limit)
  }

  io.with_stdout(add => add(text)) catch e {
    fail Failure.output_lost("the report is incomplete: {e}")
  }

  review.needs_attention()
}

fn report_error(exit_code: u8, message: Str) -> u8 {
  io.report(exit_code, "dropcheck: {system.unquoted_line(message)}")
}

fn main() -> u8 {
  options = cli.read<Options>("dropcheck") catch e { return cli.report(e) }
  needs_attention = run(options) catch failure {
    return match failure {
      :bad_input(message) => report_error(2, message)
      :output_lost(message) => report_error(3, message)
    }
  }

  if needs_attention { 1 } else { 0 }
}
