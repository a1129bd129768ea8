// Reads HTML roughly, as lines of text. A label is only seen at the start of a line, so a line
// break that's missed here can hide an attached run.
import html
import html/appearance

pub fn from_page(source: Str) -> Text {
  var text = ""
  for token in html.tokens(source) {
    match token {
      :text(piece) => text.add(piece)
      :start(tag) if breaks_line(tag.name) => text.add("\n")
      :end(name) if breaks_line(name) => text.add("\n")
      else => {}
    }
  }

  text
}

// separates_words leaves out `body`, since a browser shows nothing outside it. Here the text of the
// head is kept, such as a style sheet, and would run into the body's first line.
// A row's cells stay on one line, since a label and its value may each have their own.
fn breaks_line(tag: Str) -> Bool {
  tag == "body" or (appearance.separates_words(tag) and tag is not "td" | "th")
}
