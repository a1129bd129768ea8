// These tests run the real main on a simulated machine.
import extra/mbox
import server/scenarios { CommandResult, run_command, start_command, write_file }
import ./helpers/command {
  Report, expect_report, label, refused, run_on, short_hall, usual_limit, with_files,
}
import ./helpers/samples { circuit_email, email, hall, price_header }

const example_table: [u8] = embed "../example/conductors.csv"
const example_mailbox: [u8] = embed "../example/foremen.mbox"
const example_report: [u8] = embed "../example/report.txt"
const usual = "mail --table table {usual_limit}"

fn with_example(scene: fn()) {
  with_files(example_mailbox.utf8_lossy(), example_table, scene)
}

fn refusal(message: Str) -> CommandResult {
  CommandResult { exit_code: 2, stderr: "dropcheck: {message}\n" }
}

test "the example gives its report" with scenarios {
  expect run_on(example_mailbox.utf8_lossy(), table: example_table)
    == CommandResult { exit_code: 1, stdout: example_report.utf8_lossy() }
}

test "a drop at the limit passes, and the least bit more doesn't" with scenarios {
  at_limit = run_on(circuit_email(1, ["90 ft, 10, al, 10 A"]), table: example_table)
  expect at_limit.exit_code == 0 and at_limit.stdout.contains("3.60 V    3.00%\n")
  over = run_on(circuit_email(1, ["90.01 ft, 10, al, 10 A"]), table: example_table)
  expect over.exit_code == 1 and over.stdout.contains("3.61 V    3.01%  over\n")
}

test "an undersized run is listed by itself" with scenarios {
  result = run_on(circuit_email(1, ["1 ft, 14, cu, 150.5 A"]), table: example_table)
  expect result.exit_code == 1 and result.stdout.contains("none in table")
  expect result.stdout.contains(
    "Circuits to fix\n  none\n\nUndersized runs\n"
      + "  Panel LP-1, circuit 1: run 1 carries 150.5 A on wire rated 15 A\n"
  )
}

test "an unreadable correction is listed, and noted on its circuit" with scenarios {
  run = "900 ft, 13, cu, 1 A"
  reason = "the table has no conductor of that size and material"
  expect_report([email(hall(1, 40)), circuit_email(1, [run])], Report {
    circuits: [short_hall(1, label(1), unread: label(2))],
    unreadable: [refused(label(2), reason, "Run: {run}")],
  })
}

test "an email with no sender and no date is still listed" with scenarios {
  second = "email 2 (no sender, no date)"
  expect_report([email(hall(1, 40)), "From \nFrom:\n\n{hall(1, 140).lower_ascii()}"], Report {
    circuits: [short_hall(1, label(1), unread: second)],
    unreadable: [refused(second, "it needs a date, to tell which email is the latest")],
  })
}

test "an empty mailbox has nothing to act on" with scenarios { expect_report([], Report {}) }

test "an email can't put escapes on the terminal" with scenarios {
  readable = email("Panel: \u{1b}[2J\nCircuit: 1\nRun: 900 ft, 12, cu, 90 A, \u{1b}[2J")
  result = run_on(readable + readable + email("\u{1b}[2J", sender: "\u{1b}[2J"))
  expect result.stdout.contains("[2J") and not result.stdout.contains("\u{1b}")
}

test "the voltage and the limit are checked" with scenarios {
  limit = each(
    "--volts 0 --max-drop 3",
    "--volts high --max-drop 3",
    "--volts 120 --max-drop 0",
    "--volts 120 --max-drop 101",
    "--volts 120",
  )
  result = run_on(email(hall(1, 40)), limit: limit)
  expect result.exit_code == 2 and result.stdout == ""
}

test "a file that can't be used is named" with scenarios {
  with_example(() => {
    expect run_command(usual.replace("mail", "x")) == refusal("x: no such file or folder")
    expect run_command(usual.replace(" table", " x")) == refusal("x: no such file or folder")
    write_file("mail", "Panel: A\n")
    expect run_command(usual) == refusal("mail: {mbox.FormatError {}}")
    write_file("table", "size,material,ohms_per_kft,ampacity\n12,tin,1,20\n")
    expect run_command(usual) == refusal("table: line 2: material must be copper or aluminum")
  })
}

test "a reader that goes away ends the tool with 141" with scenarios {
  with_example(() => {
    process = start_command(usual)
    process.close_output()
    expect process.wait_for_exit(1m) == 141
  })
}

test "a missing column or a bad price refuses the table, but only with --plan" with scenarios {
  table =
    each("size,material,ohms_per_kft,ampacity\n12,cu,1.93,20\n", "{price_header}12,cu,1.93,20,0\n")
  mailbox = circuit_email(3, ["40 ft, 12 AWG, copper, 8 A"])
  expect run_on(mailbox, "", table).exit_code == 0
  result = run_on(mailbox, "--plan", table)
  expect result.exit_code == 2 and result.stdout == "" and result.stderr.contains("price_per_ft")
}

test "the labor is checked, and needs --plan" with scenarios {
  options = each(
    "--labor 45",
    "--labor 0",
    "--plan --labor -1",
    "--plan --labor 1.005",
    "--plan --labor $45",
    "--plan --labor",
  )
  result = run_on("", options)
  expect result.exit_code == 2 and result.stdout == "" and result.stderr.contains("--labor")
}
