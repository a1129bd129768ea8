// Reads a mailbox, an email's text or a run, without running main. The table is just `copper_12`.
import ../circuit_names { CircuitName }
import ../details { Circuit, parse_circuit }
import ../drops { Run }
import ../emails { Email, read_mailbox }
import ../problems { Problem }
import ../quotes { own_lines }
import ../run_lines { parse_run }
import ./samples { copper_12, separator }

// Gives the file a few bytes at a time.
pub fn read_all(file: [u8]) -> List<Email> {
  var rest = file.chunks(7)
  read_mailbox([copper_12], () => copy try rest.next())
}

pub fn read_one(message: [u8]) -> Email {
  [email] = read_all(concat([separator, message])) else panic("there should be one email")
  email
}

pub fn problem_of(email: Email) -> Problem? {
  if email.reading is :unreadable(_, _, problem) { problem } else { none }
}

pub fn read_text(text: Str) -> Circuit { parse_circuit(own_lines(text), [copper_12]) }

// Returns what's read from `names` and this many of `run_line`.
pub fn circuit_with(run_count: Size) -> Circuit {
  Circuit {
    name: CircuitName { panel: "LP-1", circuit: "12" },
    runs: List.filled(run_count, Run { length: 50, conductor: copper_12, load: 6 }),
  }
}

pub fn problem_in(text: Str) -> Problem {
  _ = read_text(text) catch problem { return problem }
  panic("the text was accepted")
}

pub fn refused_line(text: Str) -> Text? { problem_in(text).line }

pub fn read_run(text: Str) -> Run { parse_run(text, [copper_12]) }
