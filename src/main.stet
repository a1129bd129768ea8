// dropcheck MAILBOX --table FILE --volts VOLTS --max-drop PERCENT
import cli
import io
import system
import ./conductors { Conductor }
import ./emails { Email }
import ./limits { AllowedPercent, Limit, NominalVoltage }
import ./report
import ./reviews

// Checks the voltage drop and conductor sizes of the branch circuits in foremen's emails.
data Options {
  mailbox: cli.File,         // the saved emails, as an mbox file
  table: cli.File,           // a CSV file of size, material, ohms_per_kft and ampacity
  volts: NominalVoltage,     // the nominal voltage, such as 120
  max_drop: AllowedPercent,  // the allowed drop, as a percentage of that, such as 3
}

Options is cli.Cli {
  mailbox as "MAILBOX",
  table as "--table FILE",
  volts as "--volts VOLTS",
  max_drop as "--max-drop PERCENT"
}

// Each case holds the message for the user.
type Failure = bad_input(Text) | output_lost(Text)

fn read_table(file: cli.File) -> List<Conductor> {
  text = io.read_text(file.path()) catch e { fail Failure.bad_input(e.unquoted()) }
  conductors.parse_table(text) catch e { fail Failure.bad_input("{file}: {e}") }
}

fn read_mail(file: cli.File, known: [Conductor]) -> List<Email> {
  {
    var reader = io.reader(file.path())
    emails.read_mailbox(known, () => reader.next())
  } catch e {
    fail Failure.bad_input(match e {
      io.Error(error) => error.unquoted()
      else => "{file}: {e}"
    })
  }
}

// Returns whether the report has anything to act on.
fn run(options: Options) -> Bool {
  known = read_table(options.table)
  mail = read_mail(options.mailbox, known)
  limit = Limit { voltage: options.volts, percent: options.max_drop }
  review = reviews.review(mail, known, limit)
  io.with_stdout(add => add(report.write(review, mail, limit))) catch e {
    fail Failure.output_lost("the report is incomplete: {e}")
  }

  review.needs_attention()
}

fn report_error(exit_code: u8, message: Str) -> u8 {
  io.report(exit_code, "dropcheck: {system.unquoted_line(message)}")
}

fn main() -> u8 {
  options = cli.read<Options>("dropcheck") catch e { return cli.report(e) }
  needs_attention = run(options) catch failure {
    return match failure {
      :bad_input(message) => report_error(2, message)
      :output_lost(message) => report_error(3, message)
    }
  }

  if needs_attention { 1 } else { 0 }
}
