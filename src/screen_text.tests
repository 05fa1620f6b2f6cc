// Helpers that read lists and notes back from the text of a screen.

// Returns the row of the rule that says "N of M".
pub fn rule_row(screen: Str) -> Size {
  screen.lines().find_where(line => line.starts_with("──")) else panic("the screen has no list")
}

// Returns the text on one line, with each run of spaces as one.
pub fn squeezed(text: Str) -> Text { text.words().list().join(" ") }

// Does that for some of a line's columns.
fn words_in(line: Str, from: Size, to: Size) -> Text {
  chars = line.pad_end(to).char_list()[from..to].map(char => "{char}")
  squeezed(chars.join(""))
}

// Lists the rows of the list of matches, each as its sign and its label.
pub fn match_rows(screen: Str) -> List<Text> {
  lines = screen.lines()[rule_row(screen) + 1..22]
  lines.filter(line => not line.is_empty()).map(line => words_in(line, 0, 8))
}

// Lists the tray's rows from the top, each as its find's name and years.
pub fn tray_rows(screen: Str) -> List<Text> {
  lines = screen.lines()[4..rule_row(screen)]
  lines.filter(line => not line.is_empty()).map(line => words_in(line, 2, 37))
}

// Returns the text beside the picture in the tray, as one line.
pub fn tray_notes(screen: Str) -> Text {
  lines = screen.lines()[rule_row(screen) + 2..22].map(line => words_in(line, 15, 80))
  lines.filter(line => not line.is_empty()).join(" ")
}
