// Reads a circuit from the lines of an email, or tells which line is wrong.
import ./circuit_names { CircuitName }
import ./conductors { Conductor }
import ./drops { Run }
import ./labels { Line }
import ./loose_runs { line_may_be_run, panel_or_circuit_may_hold_run }
import ./marks { has_mark }
import ./problems { Problem }
import ./quotes { casts_doubt, sign_of_earlier_email }
import ./run_lines { RunError, parse_run }

pub data Circuit { name: CircuitName, runs: List<Run> }

table LineError  | message: Str {
  no_details     | "there are no Panel:, Circuit: or Run: lines"
  earlier_email  | "the details below this line may be from an earlier email"
  second_name    | "an email gives one panel and one circuit"
  missing_name   | "the name is missing"
  undecoded_name | "some of the name couldn't be decoded"
  run_in_name    | "a run needs a line of its own"
  no_panel       | "a Panel: line must come before the runs"
  no_circuit     | "a Circuit: line must come before the runs"
  no_runs        | "no Run: line follows"
  among_details  | "this is among the details, but isn't a Panel:, Circuit: or Run: line"
  lone_load      | "a load must be on its Run: line"
  unlabeled_run  | "this may be a run, but doesn't begin with Run:"
  stray_mark     | "(closed) must be in a run's name, on its Run: line"
}

// Reads one Panel line, one Circuit line and the Run lines after them. Other text may come before
// and after, unless it's a load, might be a run or has a mark. It fails with any sign that the
// details are an earlier email's, or else with the first line that's wrong.
pub fn parse_circuit(lines: [Line], known: [Conductor]) -> Circuit fails Problem {
  // No Run line is skipped.
  claim if succeeds {
    result.runs.size == lines.count(line => line.kind is :run(_))
  }

  claim if succeeds { result.runs.size > 0 }

  // Each run is the one on its line, in the order of the lines.
  claim if succeeds {
    every at, line in lines {
      if line.kind is :run(fields) {
        result.runs.get(lines[..at].count(earlier => earlier.kind is :run(_)))
          == parse_run(fields, known)
      }
    }
  }

  // Every Panel and Circuit line agrees with the name, so no run is filed under another circuit.
  claim if succeeds {
    every line in lines {
      (if line.kind is :panel(name) { name == result.name.panel })
        and (if line.kind is :circuit(name) { name == result.name.circuit })
    }
  }

  // No mark is left where a plan wouldn't see it.
  claim if succeeds {
    every line in lines {
      if has_mark(line.text) { line.kind is :run(_) | :quoted }
    }
  }

  // An email is accepted exactly when nothing in it is out of place, each run can be read, and
  // there's no sign that the details are an earlier email's.
  claim succeeds
    == (lines.any(line => line.kind is :run(_)) and every at in 0..lines.size {
      is_acceptable(lines, at, known) and not casts_doubt(lines, at)
    })

  first = lines.find_where(line => line.is_detail())
    else fail Problem { reason: LineError.no_details.message, line: lines.first()?.text }
  last = lines.find_last_where(line => line.is_detail()) else panic("there's a first")
  if sign_of_earlier_email(lines) is some(sign) {
    fail Problem { reason: LineError.earlier_email.message, line: lines[sign].text }
  }

  var draft = Draft {}
  for at, line in lines {
    invariant (draft.panel is not none) == any done in 0..at { lines[done].kind is :panel(_) }
    invariant (draft.circuit is not none) == any done in 0..at { lines[done].kind is :circuit(_) }

    invariant draft.runs.size == lines[..at].count(earlier => earlier.kind is :run(_))
    invariant every done in 0..at {
      if lines[done].kind is :run(fields) {
        draft.runs.get(lines[..done].count(earlier => earlier.kind is :run(_)))
          == parse_run(fields, known)
      }
    }

    // A line that's out of place would have ended the loop.
    invariant every done in 0..at { is_acceptable(lines, done, known) }

    // Naming the line's place shows why a failure here is right.
    prove (first < at < last) == is_among_details(lines, at)

    draft.add(line, first < at < last, known) catch e {
      reason = match e {
        // A name that no run follows is refused for that, even if it has a mark.
        LineError(:stray_mark) if at == last and draft.runs.is_empty() => break
        LineError(error) => error.message
        RunError(error) => error.message
      }

      fail Problem { reason, line: line.text }
    }
  }

  Draft { panel, circuit, runs } = take draft
  if runs.is_empty() {
    fail Problem { reason: LineError.no_runs.message, line: lines[last].text }
  }

  (some(panel_name), some(circuit_name)) = (panel, circuit) else panic("both come before a run")
  Circuit { name: CircuitName { panel: panel_name, circuit: circuit_name }, runs }
}

// What the lines so far have given.
data Draft { panel: Text? = none, circuit: Text? = none, runs: List<Run> = [] }

// A stray mark is the last fault that's looked for, so a line with another gets that reason.
fn Draft.add(edit self, line: Line, is_among_details: Bool, known: [Conductor]) {
  match line.kind {
    :panel(name) => @panel = read_name(line, name, earlier: @panel)
    :circuit(name) => @circuit = read_name(line, name, earlier: @circuit)
    :run(_) if @panel is none => fail LineError.no_panel
    :run(_) if @circuit is none => fail LineError.no_circuit
    :run(fields) => @runs.push(parse_run(fields, known))
    :load | :quoted | :prose if is_among_details => fail LineError.among_details
    :load => fail LineError.lone_load
    :prose if line_may_be_run(line.text) => fail LineError.unlabeled_run
    :prose if has_mark(line.text) => fail LineError.stray_mark
    :quoted | :prose => {}
  }
}

// Decoding puts this in place of any bad bytes, so it could make two names the same.
const undecoded = "\u{fffd}"

fn read_name(line: Line, name: Str, earlier: Text?) -> Text {
  if earlier is not none { fail LineError.second_name }
  if name.is_empty() { fail LineError.missing_name }
  if name.contains(undecoded) { fail LineError.undecoded_name }
  if panel_or_circuit_may_hold_run(name) { fail LineError.run_in_name }
  if has_mark(line.text) { fail LineError.stray_mark }
  name
}

spec fn is_acceptable(lines: [Line], at: Int, known: [Conductor]) -> Bool {
  require 0 <= at < lines.size

  follows_panel = any earlier in 0..at { lines[earlier].kind is :panel(_) }
  follows_circuit = any earlier in 0..at { lines[earlier].kind is :circuit(_) }
  is_marked = has_mark(lines[at].text)
  match lines[at].kind {
    :panel(name) => not (follows_panel or is_marked) and is_good_name(name)
    :circuit(name) => not (follows_circuit or is_marked) and is_good_name(name)
    :run(fields) => follows_panel and follows_circuit and parse_run(fields, known) succeeds
    :load => false
    :quoted => not is_among_details(lines, at)
    :prose => not (is_among_details(lines, at) or is_marked or line_may_be_run(lines[at].text))
  }
}

spec fn is_among_details(lines: [Line], at: Int) -> Bool {
  require 0 <= at < lines.size

  (any earlier in 0..at { lines[earlier].is_detail() })
    and any later in at + 1..lines.size { lines[later].is_detail() }
}

spec fn is_good_name(name: Str) -> Bool {
  not (name.is_empty() or name.contains(undecoded) or panel_or_circuit_may_hold_run(name))
}
