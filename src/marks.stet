// Finds "(closed)", by which a foreman marks a run that's closed in and can't be pulled again.
import ./invisibles { visible_part }

pub fn has_mark(text: Str) -> Bool {
  claim if text.is_ascii() { result == text.lower_ascii().contains("(closed)") }

  lower = if text.is_ascii() { text.lower_ascii() } else { visible_part(text).lower_ascii() }
  lower.contains("(closed)")
}

// Returns a name as it would have been written without its marks and the spaces that they needed.
pub fn without_marks(name: Str) -> Text {
  if not name.has('(') { return name }
  var kept = ""
  for piece in name.split_inclusive(')') {
    // A piece can only have a mark at its end.
    kept.add(if has_mark(piece) { piece.cut_last('(').0 } else { piece })
  }

  kept.words().list().join(" ")
}
