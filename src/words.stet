// Judges a mark at the edge of a word, where it may be a quote or may belong to the word.

import unicode
import ./chars

// How likely a mark is to be a quote.
pub type Odds = unlikely | likely

// Words whose last letters are dropped, apart from those like goin'.
const clipped = word_set("an d fo ha jus mo n o ol t th tho thro wi y yo")

// Words that can't be what a possessive owns.
const never_owned = word_set(
  "a an and are as at but by for from had has he i in is it meant means of on or said she that the they to was we were which with you"
)

pub fn word_set(words: Str) -> Set<Text> {
  claim every word in words.word_list() { result.has(word) }

  var set = Set<Text>()
  for word in words.words() { set.add(word) }
  set
}

// Judges the single mark at `at`, which ends a word.
pub fn closing_odds(text: [Char], at: Size) -> Odds {
  require at < text.size

  word = chars.word_at(text, chars.run_start(text, at, chars.is_word))
  next = chars.word_at(text, chars.run_end(text, at + 1, c => c.is_space()))
  is_possessive = word.ends_with("s") and not next.is_empty() and not never_owned.has(next)
  drops_g = word.size > 3 and word.ends_with("in") and not word.ends_with("ain")
  if is_possessive or drops_g or clipped.has(word) { :unlikely } else { :likely }
}

// Judges the single mark at `at`, which begins a word. Returns none if it can only be a quote.
pub fn opening_odds(text: [Char], at: Size) -> Odds? {
  require at < text.size

  if is_year(chars.word_at(text, at + 1)) { return :unlikely }
  first = chars.at(text, at + 1)
  if unicode.is_lower(first) { :likely } else { none }
}

// Returns true for a year or a decade without its century, as in '49 and '90s.
fn is_year(word: Str) -> Bool { word.trim_suffix("s").bytes is ['0'..='9', '0'..='9'] }
