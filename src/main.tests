import extra/mbox
import server/scenarios { CommandResult, run_command, start_command, write_file }
import ./helpers/command { Report, expect_report, run_on, usual_limit, with_files }
import ./helpers/samples { circuit_email, email, example_table, hall, price_header, price_rows }

const example_mailbox: [u8] = embed "../example/foremen.mbox"
const example_report: [u8] = embed "../example/report.txt"
const usual = "mail --table table {usual_limit}"

fn with_example(scene: fn()) {
  with_files(example_mailbox.utf8_lossy(), example_table, scene)
}

fn refusal(message: Str) -> CommandResult {
  CommandResult { exit_code: 2, stderr: "dropcheck: {message}\n" }
}

test "the example gives its report" with scenarios {
  expect run_on(example_mailbox.utf8_lossy(), table: example_table)
    == CommandResult { exit_code: 1, stdout: example_report.utf8_lossy() }
}

test "an empty mailbox has nothing to act on" with scenarios { expect_report([], Report {}) }

test "the voltage and the limit are checked" with scenarios {
  limit = each(
    "--volts 0 --max-drop 3",
    "--volts high --max-drop 3",
    "--volts 120 --max-drop 0",
    "--volts 120 --max-drop 101",
    "--volts 120",
  )
  result = run_on(email(hall(1, 40)), limit: limit)
  expect result.exit_code == 2 and result.stdout == ""
}

test "a file that can't be used is named" with scenarios {
  with_example(() => {
    expect run_command(usual.replace("mail", "x")) == refusal("x: no such file or folder")
    expect run_command(usual.replace(" table", " x")) == refusal("x: no such file or folder")
    write_file("mail", "Panel: A\n")
    expect run_command(usual) == refusal("mail: {mbox.FormatError {}}")
    write_file("table", "size,material,ohms_per_kft,ampacity\n12,tin,1,20\n")
    expect run_command(usual) == refusal("table: line 2: material must be copper or aluminum")
  })
}

test "a reader that goes away ends the tool with 141" with scenarios {
  with_example(() => {
    process = start_command(usual)
    process.close_output()
    expect process.wait_for_exit(1m) == 141
  })
}

test "a missing column or a bad price refuses the table, but only with --plan" with scenarios {
  table =
    each("size,material,ohms_per_kft,ampacity\n12,cu,1.93,20\n", "{price_header}12,cu,1.93,20,0\n")
  mailbox = circuit_email(3, ["40 ft, 12 AWG, copper, 8 A"])
  expect run_on(mailbox, "", table).exit_code == 0
  result = run_on(mailbox, "--plan", table)
  expect result.exit_code == 2 and result.stdout == "" and result.stderr.contains("price_per_ft")
}

test "the labor is checked, and needs --plan" with scenarios {
  options = each(
    "--labor 45",
    "--labor 0",
    "--plan --labor -1",
    "--plan --labor 1.005",
    "--plan --labor $45",
    "--plan --labor",
  )
  result = run_on("", options)
  expect result.exit_code == 2 and result.stdout == "" and result.stderr.contains("--labor")
}

test "a table that lists a conductor twice is refused" with scenarios {
  expect run_on(email(hall(1, 40)), table: "{price_header}{price_rows}#12,Cu,2,20,\n")
    == refusal("table: line 8: 12 AWG copper is listed twice")
}
