// Collects the lines that are printed. Any line may hold names from the files, so this is the one
// place that keeps them from breaking a line or sending escapes to the terminal.
import printf

pub type Page { text: Text = "" }

pub fn Page.new() -> Page { Page {} }

pub fn Page.add_line(edit self, line: Str) {
  @text += printf.replace_control_chars(line)
  @text += "\n"
}

pub fn Page.add_lines(edit self, lines: [Text]) {
  for line in lines { @add_line(line) }
}

pub fn Page.into_text(take self) -> Text { @text }

test "a line stays one line, with no escapes or direction marks" {
  var page = Page()
  page.add_lines(["a\nb", "", "\u{1b}[2J\u{200e}é"])
  expect page.into_text() == "a\u{fffd}b\n\n\u{fffd}[2J\u{fffd}é\n"
}
