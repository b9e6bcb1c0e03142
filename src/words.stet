// What counts as a word, in a search and in an abstract alike.
import unicode

pub fn is_word_char(c: Char) -> Bool {
  unicode.category(c).label[0] is 'L' | 'M' | 'N'  // These are letters, their accents, and numbers.
}

pub fn begins_with_word(text: Str) -> Bool {
  for c in text.chars {
    if not unicode.is_default_ignorable(c) { return is_word_char(c) }
  }

  false
}

// A soft hyphen and the like can't be seen, so they mustn't change a word. But the zero-width space
// and non-joiner are how some scripts end one.
fn is_skipped(c: Char) -> Bool {
  unicode.is_default_ignorable(c) and c is not '\u{200b}' | '\u{200c}'
}

// Spells out ligatures, and makes subscript digits and wide, bold and italic letters and digits
// plain. To do that to every character would turn "Aspirin™" into "AspirinTM", and 10² into 102.
pub fn in_plain_letters(text: Str) -> Text {
  var plain = ""
  for c in text.chars {
    if c.utf8_size() > 1 and is_read_as_plain(c) {
      plain.add(unicode.nfkc("{c}"))
    } else {
      plain.push_char(c)
    }
  }

  plain
}

fn is_read_as_plain(c: Char) -> Bool {
  unicode.category(c).label is "Lu" | "Ll" | "Lt" | "Nd" or c is '₀'..='₉'
}

// Returns the words of a text, with case folded away. Anything else only separates them.
pub fn of(text: Str) -> List<Text> { folded_runs(text, is_word_char) }

// The same, except that each star is kept, as if it were a letter.
pub fn with_stars(text: Str) -> List<Text> { folded_runs(text, c => c == '*' or is_word_char(c)) }

// True if the text spells one word, and there's nothing else to see in it.
pub fn is_just_one(text: Str) -> Bool {
  text.chars.all(c => is_word_char(c) or is_skipped(c)) and of(text).size == 1
}

fn folded_runs(text: Str, is_kept: fn(Char) -> Bool) -> List<Text> {
  seen = unicode.split_where(text, is_skipped).join("")
  folded = unicode.nfc(unicode.fold_simple(unicode.nfd(in_plain_letters(seen))))
  unicode
    .split_where(folded, c => not is_kept(c))
    .filter(word => not word.is_empty())
    .map(word => copy word)
}

expect of("COVID-19, in  Sjögren's.") == ["covid", "19", "in", "sjögren", "s"]
expect of("Sjo\u{308}gren") == of("SJÖGREN")
expect of("5 \u{b5}g") == of("5 \u{3bc}g")  // The micro sign is a mu.
expect of(" -- ").is_empty()
expect with_stars("Anti*-viral * h*art") == ["anti*", "viral", "*", "h*art"]

// A word has to mean the same after it's printed in a search and read again.
test "a word is its own spelling" {
  for code in 0..0x20000 {
    c = Char.of(u32(code)) else continue
    for word in of("a{c}") { expect of(word) == [word] }
  }
}
