// Text that's pasted can bring characters that nobody sees, such as a soft hyphen.
import unicode

// ASCII has none of them, so a caller can spare such text the copy.
pub fn visible_part(text: Str) -> Text {
  var visible = ""
  for c in text.chars {
    // This shows that the text can't grow too large, so the claims needn't assume that it returns.
    invariant visible.size + _rest.size <= text.size

    if not unicode.is_default_ignorable(c) { visible.push_char(c) }
  }

  visible
}
