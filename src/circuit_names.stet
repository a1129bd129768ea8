// A circuit's name: when two are the same, and which ones an unreadable email gives.
import unicode
import ./invisibles { visible_part }
import ./labels { Line }
import ./marks { without_marks }

pub data CircuitName { panel: Text, circuit: Text }

// Two names are for the same circuit if their keys are equal, which ignores case and invisible
// characters.
pub data CircuitKey { panel: Text, circuit: Text }

pub fn CircuitName.key(self) -> CircuitKey {
  CircuitKey { panel: key_for(@panel), circuit: key_for(@circuit) }
}

fn key_for(name: Str) -> Text {
  if name.is_ascii() { unicode.name_key(name) } else { unicode.name_key(visible_part(name)) }
}

// Returns the circuits that an email is about, even if the rest of it can't be read. A heading that
// gives only a panel, or only a circuit, takes the other from the headings above it.
pub fn circuits_named_in(lines: [Line]) -> List<CircuitName> {
  var names = List<CircuitName>(), panel: Text? = none, circuit: Text? = none
  for heading in headings_in(lines) {
    if heading.panel is some(name) { panel = without_marks(name) }
    if heading.circuit is some(name) { circuit = without_marks(name) }
    (some(panel_name), some(circuit_name)) = (panel, circuit) else continue
    if names.is_empty() or panel_name.size + circuit_name.size <= max_further_name_bytes {
      names.push(CircuitName { panel: panel_name, circuit: circuit_name })
    }
  }

  names
}

// Without a limit, one huge name would be copied for each of the short ones below it.
const max_further_name_bytes = 250

// A Panel line and a Circuit line that are next to each other, in either order, or one by itself.
data Heading { panel: Text? = none, circuit: Text? = none }

fn headings_in(lines: [Line]) -> List<Heading> {
  var headings = List<Heading>(), at = 0
  while at < lines.size {
    match (lines[at].kind, lines.get(at + 1)?.kind) {
      (:panel(panel), some(:circuit(circuit))) | (:circuit(circuit), some(:panel(panel))) => {
        headings.push(Heading { panel, circuit })
        at += 1
      }
      (:panel(panel), _) => headings.push(Heading { panel })
      (:circuit(circuit), _) => headings.push(Heading { circuit })
      else => {}
    }

    at += 1
  }

  headings
}
