// Reads a circuit from the lines of an email, or tells which line is wrong.
import ./circuit_names { CircuitName }
import ./conductors { Conductor }
import ./drops { Run }
import ./labels { Line }
import ./marks { has_mark }
import ./problems { Problem }
import ./quotes { casts_doubt, sign_of_earlier_email }
import ./run_lines { line_may_be_run, may_be_run, parse_run }

pub data Circuit { name: CircuitName, runs: List<Run> }

fn has_stray_mark(line: Line) -> Bool { line.kind is not :run(_) | :quoted and has_mark(line.text) }
fn problem_on(line: Line, reason: Str) -> Problem { Problem { reason, line: line.text } }

// Reads one Panel line, one Circuit line and the Run lines after them. Other text may come before
// and after, unless it's a load, might be a run or has a mark. It fails with any sign that the
// details are an earlier email's, or else with the first line that's wrong.
pub fn parse_circuit(lines: [Line], known: [Conductor]) -> Circuit fails Problem {
  // No Run line is skipped.
  claim if succeeds {
    result.runs.size == lines.count(line => line.kind is :run(_))
  }

  claim if succeeds { result.runs.size > 0 }

  // Each run is the one on its line, in the order of the lines.
  claim if succeeds {
    every at, line in lines {
      if line.kind is :run(fields) {
        result.runs.get(lines[..at].count(earlier => earlier.kind is :run(_)))
          == parse_run(fields, known)
      }
    }
  }

  // Every Panel and Circuit line agrees with the name, so no run is filed under another circuit.
  claim if succeeds {
    every line in lines {
      (if line.kind is :panel(name) { name == result.name.panel })
        and (if line.kind is :circuit(name) { name == result.name.circuit })
    }
  }

  // No mark is left where a plan wouldn't see it.
  claim if succeeds {
    every line in lines {
      if has_mark(line.text) { line.kind is :run(_) | :quoted }
    }
  }

  // An email is accepted exactly when nothing in it is out of place, each run can be read, and
  // there's no sign that the details are an earlier email's.
  claim succeeds
    == (lines.any(line => line.kind is :run(_)) and every at in 0..lines.size {
      is_acceptable(lines, at, known) and not (casts_doubt(lines, at) or has_stray_mark(lines[at]))
    })

  no_details = "there are no Panel:, Circuit: or Run: lines"
  no_runs = "no Run: line follows"
  first = lines.find_where(line => line.is_detail())
    else fail Problem { reason: no_details, line: lines.first()?.text }
  last = lines.find_last_where(line => line.is_detail()) else panic("there's a first")
  if sign_of_earlier_email(lines) is some(sign) {
    fail problem_on(lines[sign], "the details below this line may be from an earlier email")
  }

  var panel: Text? = none, circuit: Text? = none, runs = List<Run>()
  for at, line in lines {
    invariant (panel is not none) == any done in 0..at { lines[done].kind is :panel(_) }
    invariant (circuit is not none) == any done in 0..at { lines[done].kind is :circuit(_) }

    invariant runs.size == lines[..at].count(earlier => earlier.kind is :run(_))
    invariant every done in 0..at {
      if lines[done].kind is :run(fields) {
        runs.get(lines[..done].count(earlier => earlier.kind is :run(_)))
          == parse_run(fields, known)
      }
    }

    // A line that's out of place would have ended the loop.
    invariant every done in 0..at { is_acceptable(lines, done, known) }
    invariant every done in 0..at { not has_stray_mark(lines[done]) }

    // Naming this line's verdict shows why a failure here is right.
    prove is_acceptable(lines, at, known) == match line.kind {
      :panel(name) => panel is none and is_good_name(name)
      :circuit(name) => circuit is none and is_good_name(name)
      :run(fields) =>
        panel is not none and circuit is not none and parse_run(fields, known) succeeds
      :load => false
      :quoted => not (first < at < last)
      :prose => not (first < at < last or line_may_be_run(line.text))
    }

    match line.kind {
      :panel(name) => panel = read_name(line, name, earlier: panel)
      :circuit(name) => circuit = read_name(line, name, earlier: circuit)
      :run(fields) => {
        if panel is none {
          fail problem_on(line, "a Panel: line must come before the runs")
        }

        if circuit is none {
          fail problem_on(line, "a Circuit: line must come before the runs")
        }

        runs.push(parse_run(fields, known) catch e { fail problem_on(line, e.message) })
      }
      :load | :quoted | :prose if first < at < last => {
        fail problem_on(
          line,
          "this is among the details, but isn't a Panel:, Circuit: or Run: line",
        )
      }
      :load => fail problem_on(line, "a load must be on its Run: line")
      :prose if line_may_be_run(line.text) => {
        fail problem_on(line, "this may be a run, but doesn't begin with Run:")
      }
      :quoted | :prose => {}
    }

    // Any other fault in the line is the reason that's given, even one that's only found below.
    if has_stray_mark(line) {
      if at == last and runs.is_empty() { fail problem_on(line, no_runs) }
      fail problem_on(line, "(closed) must be in a run's name, on its Run: line")
    }
  }

  if runs.is_empty() { fail problem_on(lines[last], no_runs) }
  (some(panel_name), some(circuit_name)) = (panel, circuit) else panic("both come before a run")
  Circuit { name: CircuitName { panel: panel_name, circuit: circuit_name }, runs }
}

spec fn is_acceptable(lines: [Line], at: Int, known: [Conductor]) -> Bool {
  require 0 <= at < lines.size

  follows_panel = any earlier in 0..at { lines[earlier].kind is :panel(_) }
  follows_circuit = any earlier in 0..at { lines[earlier].kind is :circuit(_) }
  is_among_details = (any earlier in 0..at { lines[earlier].is_detail() })
    and any later in at + 1..lines.size { lines[later].is_detail() }
  match lines[at].kind {
    :panel(name) => not follows_panel and is_good_name(name)
    :circuit(name) => not follows_circuit and is_good_name(name)
    :run(fields) => follows_panel and follows_circuit and parse_run(fields, known) succeeds
    :load => false
    :quoted => not is_among_details
    :prose => not (is_among_details or line_may_be_run(lines[at].text))
  }
}

spec fn is_good_name(name: Str) -> Bool {
  not (name.is_empty() or name.contains(undecoded) or may_be_run(name))
}

// Decoding puts this in place of any bad bytes, so it could make two names the same.
const undecoded = "\u{fffd}"

fn read_name(line: Line, name: Str, earlier: Text?) -> Text {
  if earlier is not none {
    fail problem_on(line, "an email gives one panel and one circuit")
  }

  if name.is_empty() { fail problem_on(line, "the name is missing") }
  if name.contains(undecoded) {
    fail problem_on(line, "some of the name couldn't be decoded")
  }

  if may_be_run(name) { fail problem_on(line, "a run needs a line of its own") }
  name
}
