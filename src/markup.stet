// The tags that catalogs leave in the text of the records that they export.

// What a tag is read as, whether it opens or closes. A subscript is a part of its word, as in CO2.
table reading_of(name: Str) -> Str? {
  "sub" => ""
  "i" or "b" or "u" or "em" or "strong" or "sup" => " "
  else  => none
}

// Any other `<` stays, since it may well be a sign, as in "pH<7, CO2 >45".
pub fn without_tags(text: Str) -> Text {
  (start, some(rest)) = text.cut('<') else return text
  var plain = copy start
  for piece in rest.split('<') {
    if piece.cut('>') is (tag, some(after))
        and reading_of(tag.trim_prefix("/").lower_ascii()) is some(reading) {
      plain.add("{reading}{after}")
    } else {
      plain.add("<{piece}")
    }
  }

  plain
}
