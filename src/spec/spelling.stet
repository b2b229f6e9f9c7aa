// Defines a word, and when two are the same. Only claims use this, and it calls none of the code.

import unicode

// A letter, a digit or an accent, in any script.
pub spec fn is_word_char(c: Char) -> Bool {
  if Int(c) < 128 { return c is 'a'..='z' | 'A'..='Z' | '0'..='9' }
  unicode.is_letter(c)
    or unicode.is_digit(c)
    or unicode.category(c) is :nonspacing_mark | :spacing_mark
}

// The word at the very start of a text. It's empty if there is none.
pub spec fn first_word(text: [Char]) -> [Char] {
  if text.size > 0 and is_word_char(text[0]) { [text[0]] + first_word(text[1..]) } else { [] }
}

// The same, after any marks of emphasis.
pub spec fn next_word(text: [Char]) -> [Char] {
  if text is ['*' | '_', ..] { next_word(text[1..]) } else { first_word(text) }
}

// What a word has in common with itself in any other case.
pub spec fn folded(word: [Char]) -> [Char] { word.map(c => unicode.fold_char(c)) }

pub proof fn word_ends_at(text: [Char], end: Int) {
  require 0 <= end <= text.size, every at in 0..end { is_word_char(text[at]) }
  require end == text.size or not is_word_char(text[end])

  claim first_word(text) == text[..end]

  if end > 0 { word_ends_at(text[1..], end - 1) }
}

pub proof fn emphasis_ends_at(text: [Char], end: Int) {
  require 0 <= end <= text.size, every at in 0..end { text[at] is '*' | '_' }
  require end == text.size or text[end] is not '*' | '_'

  claim next_word(text) == first_word(text[end..])

  if end > 0 { emphasis_ends_at(text[1..], end - 1) }
}
