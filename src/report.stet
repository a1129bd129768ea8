// Writes a review as text for the estimator. Emails and runs are numbered from 1.
import big
import printf
import time
import unicode
import ./checks { Finding }
import ./circuit_names { CircuitName }
import ./drops { Drop }
import ./emails { Email }
import ./estimates { Fix }
import ./limits { Limit }
import ./plans { Plan }
import ./reviews { Checked, Review }
import ./units { Milliamps }

// One long name would otherwise widen every row of its table.
const max_name_columns = 30

pub fn write(review: Review, mail: [Email], limit: Limit) -> Text {
  var out = ""
  add_line(
    edit out,
    "Allowed drop: {tidy(limit.percent.text())}% of {tidy(limit.voltage.text())} V",
  )
  add_line(edit out, tally_line(review))
  for checked in review.circuits { add_circuit(edit out, checked, mail, limit) }
  add_list(edit out, "Circuits to fix", review.circuits_to_fix().map(each => fix_line(each, limit)))
  add_list(edit out, "Undersized runs", review.circuits.filter_map(undersized_line))
  add_list(edit out, "Superseded emails", superseded_lines(review, mail))
  add_list(edit out, "Unreadable emails", unreadable_lines(mail))
  out
}

pub fn add_plans(edit out: Text, fixes: [Fix], limit: Limit) {
  proved require every fix in fixes { estimates.adds_up(fix) }

  add_list(edit out, "Plans", fixes.flat_map(fix => plan_lines(fix, limit)))
  add_list(edit out, "Cost of the plans", cost_lines(fixes))
}

// Every line goes through here, since emails may hold escapes that would act on the terminal.
fn add_line(edit out: Text, line: Str) { out.add("{printf.replace_control_chars(line)}\n") }

fn add_list(edit out: Text, title: Str, lines: [Text]) {
  out.add("\n{title}\n")
  for line in lines { add_line(edit out, "  {line}") }
  if lines.is_empty() { out.add("  none\n") }
}

fn tally_line(review: Review) -> Text {
  used = review.fates.count(fate => fate is :used)
  superseded = review.fates.count(fate => fate is :superseded(_))
  unreadable = review.fates.count(fate => fate is :unreadable)
  "Emails: {review.fates.size} ({used} used, {superseded} superseded, {unreadable} unreadable)"
}

fn add_circuit(edit out: Text, checked: Checked, mail: [Email], limit: Limit) {
  verdict = if checked.check.needs_fixing() { "OVER THE LIMIT" } else { "drop within the limit" }
  out.add("\n")
  add_line(edit out, "{circuit_text(checked.name)}: {verdict}")
  add_line(edit out, "  From {email_text(mail, checked.email)}")
  if checked.unread_correction is some(at) {
    add_line(edit out, "  May be out of date: {email_text(mail, at)} couldn't be read")
  }

  var rows: List<List<Text>> = [
    ["Run", "Feeds", "Length", "Load", "Current", "Conductor", "Smallest", "Drop", "Percent"],
  ]
  for at, finding in checked.check.findings { rows.push(row_for(at, finding, limit)) }
  grid = unicode.format_table(rows, [
    :right,
    :left,
    :right,
    :right,
    :right,
    :left,
    :left,
    :right,
    :right,
  ])
  for line in grid.lines() { add_line(edit out, "  {line}") }
}

fn row_for(at: Size, finding: Finding, limit: Limit) -> List<Text> {
  run = finding.run
  var flags = List<Text>()
  if limit.is_exceeded_by(finding.point.drop) { flags.push("over") }
  if finding.is_undersized { flags.push("undersized") }
  [
    "{at + 1}",
    unicode.truncate(run.name, max_name_columns),
    "{tidy(run.length.text())} ft",
    amps_text(run.load.units),
    amps_text(finding.point.current),
    "{run.conductor.gauge} {run.conductor.material.name}",
    if finding.smallest is some(smallest) { "{smallest.gauge}" } else { "none in table" },
    volts_text(finding.point.drop),
    percent_text(finding.point.drop, limit),
    flags.join(", "),
  ]
}

fn fix_line(checked: Checked, limit: Limit) -> Text {
  first = checked.check.first_over else panic("a circuit to fix has a point over the limit")
  worst = (checked.check.findings.last() else panic("a circuit has a run")).point.drop
  "{circuit_text(checked.name)}: over the limit from run {first + 1}, "
    + "reaching {volts_text(worst)} ({percent_text(worst, limit)})"
}

fn undersized_line(checked: Checked) -> Text? {
  var runs = List<Text>()
  for at, finding in checked.check.findings {
    if not finding.is_undersized { continue }
    rating = amps_text(finding.run.conductor.ampacity.units)
    runs.push("run {at + 1} carries {amps_text(finding.point.current)} on wire rated {rating}")
  }

  if runs.is_empty() { none } else { "{circuit_text(checked.name)}: {runs.join("; ")}" }
}

fn superseded_lines(review: Review, mail: [Email]) -> List<Text> {
  var lines = List<Text>()
  for at, fate in review.fates {
    :superseded(by) = fate else continue
    :readable(_, circuit) = mail[at].reading else panic("only a readable email is superseded")
    lines.push("{circuit_text(circuit.name)}: {email_text(mail, at)}, replaced by email {by + 1}")
  }

  lines
}

fn unreadable_lines(mail: [Email]) -> List<Text> {
  var lines = List<Text>()
  for at, email in mail {
    :unreadable(_, _, problem) = email.reading else continue
    lines.push("{email_text(mail, at)}: {problem.reason}")
    if problem.line is some(line) { lines.push("  > {line}") }
  }

  lines
}

fn plan_lines(fix: Fix, limit: Limit) -> List<Text> {
  summary = match fix.outcome {
    :planned(plan) => "{dollars_text(big.Integer.from_i128(plan.cost))}, "
      + "leaving {volts_text(plan.drop)} ({percent_text(plan.drop, limit)})"
    :too_many_runs => "no plan, since it has over {plans.max_runs} runs"
    :no_wire_is_enough => "no plan, since no priced wire is enough"
    :needs_closed_run => "no plan, since a closed run would have to be pulled"
  }

  warning = if fix.may_be_out_of_date { ", may be out of date" } else { "" }
  var lines: List<Text> = ["{circuit_text(fix.name)}: {summary}{warning}"]
  if fix.outcome is :planned(plan) { lines.append(pull_lines(plan)) }
  lines
}

fn pull_lines(plan: Plan) -> List<Text> {
  var lines = List<Text>()
  for at, step in plan.steps {
    pull = step.pull else continue
    change = "{step.run.conductor.gauge} to {pull.wire.gauge} {pull.wire.material.name}"
    cost = dollars_text(big.Integer.from_i128(step.cost()))
    lines.push("  run {at + 1}: {tidy(step.run.length.text())} ft, {change}, {cost}")
  }

  lines
}

fn cost_lines(fixes: [Fix]) -> List<Text> {
  proved require every fix in fixes { estimates.adds_up(fix) }

  bill = estimates.bill_for(fixes)
  incomplete = if estimates.is_complete(fixes) { "" } else { " (incomplete)" }
  var lines = bill.purchases.map(each => {
    feet = tidy(with_point(each.length, 2))
    "{each.wire.gauge} {each.wire.material.name}: {feet} ft, {dollars_text(each.cost)}"
  })

  lines.push("Labor: {dollars_text(bill.labor)}")
  lines.push("Total: {dollars_text(bill.total)}{incomplete}")
  lines
}

fn circuit_text(name: CircuitName) -> Text { "Panel {name.panel}, circuit {name.circuit}" }

fn email_text(mail: [Email], at: Size) -> Text {
  email = mail[at]
  sender = if email.sender.is_empty() { "no sender" } else { email.sender }
  date = if email.sent() is some(sent) { moment_text(sent) } else { "no date" }
  "email {at + 1} ({sender}, {date})"
}

fn moment_text(moment: Moment) -> Text {
  clock = time.time_of_day(moment)
  "{time.date(moment)} {clock.hour.zero_pad(2)}:{clock.minute.zero_pad(2)} UTC"
}

fn amps_text(current: Milliamps) -> Text {
  "{tidy(with_point(big.Integer.from_i128(current), 3))} A"
}

fn volts_text(drop: Drop) -> Text {
  claim result == fixed_point_text(limits.volt_hundredths(drop).value(), 2) + " V"

  "{with_point(limits.volt_hundredths(drop), 2)} V"
}

fn percent_text(drop: Drop, limit: Limit) -> Text {
  claim result == fixed_point_text(limit.percent_hundredths(drop).value(), 2) + "%"

  "{with_point(limit.percent_hundredths(drop), 2)}%"
}

fn dollars_text(cents: big.Integer) -> Text {
  claim result == "$" + fixed_point_text(cents.value(), 2)

  "${with_point(cents, 2)}"
}

fn with_point(count: big.Integer, places: Size) -> Text {
  require not count.negative
  claim if 2 <= places <= 3 { result == fixed_point_text(count.value(), places) }

  digits = count.decimal().pad_start(places + 1, '0')
  "{digits[..digits.size - places]}.{digits[digits.size - places..]}"
}

fn tidy(number: Str) -> Text { number.without_trailing_zeros() }
