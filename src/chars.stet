// Kinds of character, and runs of them.

import unicode
import ./spec/spelling { first_word, folded, is_word_char, word_ends_at }
import ./spec/utf8 { encoded }

// Returns true for any kind of space or line break, and for a byte order mark.
pub fn is_invisible(c: Char) -> Bool { c.is_space() or c == '\u{feff}' }

// Returns true for a character that a blank line may hold before its line feed.
pub fn is_blank(c: Char) -> Bool { c != '\n' and is_invisible(c) }

// Returns true for a letter, a digit or an accent, in any script.
pub fn is_word(c: Char) -> Bool {
  claim result == is_word_char(c)

  if Int(c) < 128 { return c is 'a'..='z' | 'A'..='Z' | '0'..='9' }
  unicode.is_letter(c)
    or unicode.is_digit(c)
    or unicode.category(c) is :nonspacing_mark | :spacing_mark
}

// Returns true for what a plain-text draft puts around words in italics or bold.
pub fn is_emphasis(c: Char) -> Bool { c is '*' | '_' }

pub fn is_printed_dash(c: Char) -> Bool { c is '–' | '—' }

pub fn is_straight_quote(c: Char) -> Bool { c is '\'' | '"' }

pub fn is_quote(c: Char) -> Bool { is_straight_quote(c) or c is '‘' | '’' | '“' | '”' }

// Returns the character at an index. Beyond its ends, a paragraph is taken to have line feeds.
pub fn at(text: [Char], index: Int) -> Char { text.get(index) else '\n' }

// Returns the end of the run of characters that begins at `start`.
pub inline fn run_end(text: [Char], start: Size, is_in_run: pure fn(Char) -> Bool) -> Size {
  require start <= text.size

  var end = start
  while end < text.size and is_in_run(text[end]) { end += 1 }
  end
}

// Returns the start of the run of characters that ends at `end`.
pub inline fn run_start(text: [Char], end: Size, is_in_run: pure fn(Char) -> Bool) -> Size {
  require end <= text.size

  var start = end
  while start > 0 and is_in_run(text[start - 1]) { start -= 1 }
  start
}

// Returns the word that begins at `start`, with its case folded. It's empty if there is none.
pub fn word_at(text: [Char], start: Size) -> Text {
  require start <= text.size

  claim result.bytes == encoded(folded(first_word(text[start..])))

  end = run_end(text, start, is_word)
  proof word_ends_at(text[start..], end - start)
  var word = ""
  for c in text[start..end] { word.push_char(unicode.fold_char(c)) }
  word
}
