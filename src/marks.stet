// Refuses the wildcards, curly quotes and signs in a search. They're no part of a word, so they
// would otherwise be dropped as punctuation, which would change what the search finds.
import scan
import unicode
import ./words

// Fails if there's such a mark in the phrase that's been read since `start`, or just after it.
pub fn check_phrase(input: scan.Scanner, start: Size, spelling: Str) {
  // To read `wom?n` as "wom n" would lose articles with no warning.
  if spelling.chars.any(c => c != '*' and is_wildcard(c))
      or (input.peek() is some(c) and is_wildcard(c)) {
    fail bad_wildcard(input, start)
  }

  // It may be meant to end the phrase, and then all that follows would be taken for more words.
  if spelling.chars.any(is_curly_quote) {
    fail input.error_at(start, "this phrase has a curly quote in it, so use straight ones")
  }

  // A sign is no part of a word, so HER2+ and HER2- would both be read as her2.
  if find_sign_after_word(input, start) is some(at) {
    fail input.error_at(at, "a plus or minus sign can't be searched for, so leave it out")
  }
}

pub fn bad_wildcard(input: scan.Scanner, at: Size) -> scan.ParseError {
  input.error_at(at, "wildcards aren't supported, except for one plain * at the end of a word")
}

// Looks through the phrase that has been read since `start`, and the character after it. A minus
// that joins two words is a hyphen, and doesn't count.
fn find_sign_after_word(input: scan.Scanner, start: Size) -> Size? {
  var is_after_word = false, has_word = false
  for (offset, c) in unicode.char_indices(input.text[start..]) {
    at = start + offset
    if at > input.offset() { break }
    if c is '"' | '*' or unicode.is_default_ignorable(c) { continue }
    if is_after_word {
      rest = input.text[at + c.utf8_size()..]
      if is_plus(c) or (is_minus(c) and not words.begins_with_word(rest)) { return at }
    }

    if has_word and is_opening_bracket(c) {
      if find_lone_sign(input.text, at + c.utf8_size()) is some(sign) { return sign }
    }

    is_after_word = words.is_word_char(c)
    has_word = has_word or is_after_word
  }

  none
}

// Finds a sign that's all there is to see between `start` and a closing bracket.
fn find_lone_sign(text: Str, start: Size) -> Size? {
  var ahead = scan.new(text[start..])
  at = start + ahead.eat_chars_while(is_unseen).size
  sign = try ahead.next()
  _ = ahead.eat_chars_while(is_unseen)
  if (is_plus(sign) or is_minus(sign)) and is_closing_bracket(try ahead.next()) { at } else { none }
}

// Each has a wide and a small form, and a journal may set a star in place of the asterisk.
fn is_wildcard(c: Char) -> Bool {
  unicode.nfkc("{c}") is "*" | "?" | "$" | "#" or c is '∗' | '⁎' | '✱' | '✲' | '✳' | '⋆' | '★'
}

fn is_curly_quote(c: Char) -> Bool { c is '“' | '”' | '„' | '\u{201f}' | '«' | '»' | '\u{ff02}' }

fn is_plus(c: Char) -> Bool {
  c is '+' | '⁺' | '₊' | '＋' | '﹢' | '\u{fb29}' | '˖' | '➕' | '±' | '∓'
}

// The category Pd has the hyphens and dashes.
fn is_minus(c: Char) -> Bool {
  unicode.category(c).label == "Pd" or c is '−' | '⁻' | '₋' | '˗' | '⁃' | '⁒' | '➖'
}

fn is_opening_bracket(c: Char) -> Bool { c is '(' | '（' | '﹙' | '⁽' | '₍' }
fn is_closing_bracket(c: Char) -> Bool { c is ')' | '）' | '﹚' | '⁾' | '₎' }

fn is_unseen(c: Char) -> Bool { c.is_space() or unicode.is_default_ignorable(c) }
