// Where a line ends, in a search and in an outline alike.

// Unicode's other line endings. CR LF comes first, so that it counts as one.
const others: List<Text> = ["\r\n", "\r", "\u{b}", "\u{c}", "\u{85}", "\u{2028}", "\u{2029}"]

// Ends every line with LF, which is what a Scanner's comments and `Str.lines` go by.
pub fn to_lf(text: Str) -> Text {
  var plain: Text = copy text
  for ending in others { plain = plain.replace(ending, "\n") }
  plain
}
