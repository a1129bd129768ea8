// Tidies a line of an email's text, and tells what kind of line it is by its label.
import unicode

// A line that isn't blank, with its spaces tidied.
pub data Line { text: Text, kind: Kind }
pub type Kind = panel(Text) | circuit(Text) | run(Text) | load | quoted | prose

pub fn Line.is_detail(self) -> Bool { @kind is :panel(_) | :circuit(_) | :run(_) }

// Returns none for a blank line.
pub fn line_for(raw: Str) -> Line? {
  tidy = unicode.words(raw).join(" ")
  if tidy.is_empty() { none } else { Line { text: tidy, kind: kind_of(tidy) } }
}

fn kind_of(line: Str) -> Kind {
  if line.starts_with(">") { return :quoted }
  (label, some(value)) = line.cut(':') else return :prose
  match label.trim().lower_ascii() {
    "panel" => :panel(value.trim())
    "circuit" => :circuit(value.trim())
    "run" => :run(value.trim())
    "load" | "loads" if value.bytes.any(byte => byte.is_digit()) => :load
    else => :prose
  }
}
