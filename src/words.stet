// Judges a mark at the edge of a word, where it may be a quote or may belong to the word.

import unicode
import ./chars
import ./elisions { Elisions }

// How likely a mark is to be a quote.
pub type Odds = unlikely | likely

// What a word could be, going by how it ends.
type Ending = whole | possessive | clipped

// Words whose last letters are dropped, apart from those like goin'.
const clipped = word_set("an d fo ha jus mo n o ol t th tho thro wi y yo")

// Those of them that lead on to another word.
const links = word_set("an fo jus o ol t th wi")

// Common words without their h. This leaves out those that may begin a speech as words in their own
// right, such as "and", "er" and "is".
const without_h = word_set(
  "ad adn alf appen appened appens appy ard asn ave aven avin aving e ead eard eart eaven eld ello elp erself igh imself ome onest ope orrible orse ospital ouse ow ullo undred ungry urry urt usband"
)

// Common words that end as boys' or goin' does, but can't own anything and have lost no letter.
const whole = word_set(
  "always as does has hers his is its ours perhaps sometimes theirs this thus us was yes yours begin cabin chin coin cousin grin join margin origin ruin skin twin within"
)

// Words that can't be what a possessive owns.
const never_owned = word_set(
  "a an and are as at but by for from had has he i in is it meant means of on or said she that the they to was we were which with you"
)

pub fn word_set(words: Str) -> Set<Text> {
  claim every word: Text { result.has(word) == words.word_list().has(word) }

  var set = Set<Text>()
  for word in words.words() { set.add(word) }
  set
}

// Returns the last word before `end`. It's empty if punctuation comes between them.
pub fn word_before(text: [Char], end: Size) -> Text {
  require end <= text.size

  word_end = chars.run_start(text, end, is_space_or_markup)
  chars.word_at(text, chars.run_start(text, word_end, chars.is_word))
}

// Returns the first word from `start` on. It's empty if any punctuation but an apostrophe comes
// first.
pub fn word_after(text: [Char], start: Size) -> Text {
  require start <= text.size

  next = chars.run_end(text, start, is_space_or_markup)
  chars.word_at(text, if chars.at(text, next) is '\'' | '’' { next + 1 } else { next })
}

fn is_space_or_markup(c: Char) -> Bool { c.is_space() or chars.is_emphasis(c) or c is '{' | '}' }

// Returns true if the word may begin the name of what's owned or measured.
pub fn may_name_thing(word: Str) -> Bool { not word.is_empty() and not never_owned.has(word) }

// Returns true after the t of don't, or the n of Cap'n, which aren't words by themselves.
fn ends_contraction(text: [Char], end: Size) -> Bool {
  require end <= text.size

  start = chars.run_start(text, chars.run_start(text, end, is_space_or_markup), chars.is_word)
  chars.at(text, start - 1) is '\'' | '’' and chars.is_word(chars.at(text, start - 2))
}

// Returns true for the last mark in "rock 'n' roll" or "cup o' tea", where a quotation can't end.
// If 'n has been taken off the list, the mark before it may be a quote, and then so may this one.
pub fn ends_link(text: [Char], at: Size, elisions: Elisions) -> Bool {
  require at < text.size

  start = chars.run_start(text, at, chars.is_word)
  word = chars.word_at(text, start)
  mark = chars.run_start(text, start, chars.is_emphasis) - 1
  is_link = if chars.at(text, mark) is '\'' | '’' {
    word == "n"
      and (text[start - 1] == '’' or elisions.begins_at(text, mark))
      and not chars.is_word(chars.at(text, mark - 1))
  } else {
    links.has(word) and chars.at(text, start - 1).is_space() and unicode.is_lower(text[start])
  }

  is_link and not word_after(text, at + 1).is_empty()
}

// Judges the single mark at `at`, which ends a word.
pub fn closing_odds(text: [Char], at: Size) -> Odds {
  require at < text.size

  match ending_before(text, at) {
    :whole => :likely
    :possessive => if may_name_thing(word_after(text, at + 1)) { :unlikely } else { :likely }
    :clipped => :unlikely
  }
}

// Returns true if the mark at `at` comes straight after a word that could end with an apostrophe.
pub fn may_take_apostrophe(text: [Char], at: Size) -> Bool {
  require at < text.size

  end = chars.run_start(text, at, c => chars.is_emphasis(c) or c == '}')
  chars.is_word(chars.at(text, end - 1)) and ending_before(text, end) != :whole
}

fn ending_before(text: [Char], end: Size) -> Ending {
  require end <= text.size

  word = word_before(text, end)
  if whole.has(word) or (clipped.has(word) and ends_contraction(text, end)) { return :whole }
  drops_g = word.size > 3 and word.ends_with("in") and not word.ends_with("ain")
  if drops_g or clipped.has(word) { return :clipped }
  if word.ends_with("s") { :possessive } else { :whole }
}

// Judges the single mark at `at`, which begins a word. Returns none if it can only be a quote.
pub fn opening_odds(text: [Char], at: Size) -> Odds? {
  require at < text.size

  word = chars.word_at(text, at + 1)
  if is_year(word) { return :unlikely }
  if not unicode.is_lower(chars.at(text, at + 1)) { return none }
  is_prefix = text[at + 1..] is ['e', '-', 'a'..='z', ..]
  if without_h.has(word) and not is_prefix { :unlikely } else { :likely }
}

// Returns true for a year or a decade without its century, as in '49 and '90s.
fn is_year(word: Str) -> Bool { word.trim_suffix("s").bytes is ['0'..='9', '0'..='9'] }
