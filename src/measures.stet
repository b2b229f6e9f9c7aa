// Judges a mark after a number, which may stand for feet, inches, minutes or seconds.

import unicode
import ./chars
import ./words { Odds, word_set }

const dimensions = word_set("deep high long tall thick wide")

// Returns true for the marks in 5'10", 10'x12' and 51°30'S, but not for the one in 1990's.
pub fn is_measure(text: [Char], at: Size) -> Bool {
  require at < text.size

  if not is_numeral(chars.at(text, at - 1)) { return false }
  text[at] == '"' or not unicode.is_letter(chars.at(text, at + 1)) or is_compound(text, at)
}

// Judges a mark that may be a measure's. It probably is in a 12" record, and in 6' tall.
pub fn closing_odds(text: [Char], at: Size) -> Odds {
  require at < text.size

  next = words.word_after(text, at + 1)
  has_article = words.word_before(text, number_start(text, at)) is "a" | "an"
  gives_size = dimensions.has(next) or (has_article and words.may_name_thing(next))
  if gives_size or is_compound(text, at) { :unlikely } else { :likely }
}

// Returns true if the mark's number is one of several, as in 5' 10", 51°30' and 2" x 4".
fn is_compound(text: [Char], at: Size) -> Bool {
  require at < text.size

  unit = chars.run_start(text, number_start(text, at), c => c == ' ' or is_times(c)) - 1
  follows_part = chars.at(text, unit) is '\'' | '"' | '′' | '\u{2033}' | '°'
    and is_numeral(chars.at(text, unit - 1))

  follows_part or match text[at + 1..] {
    [' ', next, ..] if is_numeral(next) => text[at] != '"'
      and chars.at(text, chars.run_end(text, at + 2, is_in_number)) is '"' | '\u{2033}'
    [' ', sign, ' ', next, ..] => is_times(sign) and is_numeral(next)
    [sign, next, ..] => is_times(sign) and is_numeral(next)
    else => false
  }
}

fn number_start(text: [Char], end: Size) -> Size {
  require end <= text.size

  chars.run_start(text, end, is_in_number)
}

// A number may be written as 1,000, 2.5 or 3/4.
fn is_in_number(c: Char) -> Bool { is_numeral(c) or c is ',' | '.' | '/' }

fn is_numeral(c: Char) -> Bool { c is '0'..='9' | '¼'..='¾' | '⅐'..='⅞' }

fn is_times(c: Char) -> Bool { c is 'x' | '×' }
