// Defines a gap between sentences, and a text that has none left to close. Only claims use this,
// and it calls none of the code.

import ./changes { is_prose }
import ./outline { ends_at_break, outline, outlines_join }

// Two or more ordinary spaces after a sentence, with more text on their line.
pub spec fn is_sentence_gap(text: [Char], start: Int, end: Int) -> Bool {
  0 <= start
    and start + 2 <= end < text.size
    and ends_sentence(text[..start])
    and (every at in start..end { text[at] == ' ' })
    and is_visible(text[end])
}

pub spec fn ends_sentence(text: [Char]) -> Bool {
  last = text.last() else return false
  is_stop(last) or (is_closer(last) and ends_sentence(text[..text.size - 1]))
}

spec fn is_stop(c: Char) -> Bool { c is '.' | '?' | '!' | ':' | '…' }

spec fn is_closer(c: Char) -> Bool {
  c is '\'' | '"' | '‘' | '’' | '“' | '”' | ')' | ']' | '*' | '_'
}

pub spec fn is_visible(c: Char) -> Bool { not c.is_space() and c != '\u{feff}' }

// No gap is left, unless closing it would make ". . ." (see `only_dots_keep_a_gap`).
pub spec fn is_closed_up(text: [Char]) -> Bool { spacing(text) is :clear | :space(_) | :gap(_) }

// How much of ". . ." comes just before a gap.
pub type Dots = no_dot | one_dot | two_dots

pub spec fn final_dots(text: [Char]) -> Dots {
  match text {
    [.., '.', ' ', '.'] => :two_dots
    [.., '.'] => :one_dot
    else => :no_dot
  }
}

// How the text so far ends, as far as a gap is concerned.
pub type Spacing =
  | clear
  | space(Dots)  // A sentence and one space.
  | gap(Dots)    // A sentence and more than one.
  | gap_dot      // A gap between two dots, which needs a third.
  | gap_dot_space
  | loose  // It has had a gap that could be closed.

pub spec fn spacing(text: [Char]) -> Spacing {
  c = text.last() else return :clear
  before = text[..text.size - 1]
  match spacing(before) {
    :clear if c == ' ' and outline(before).open_braces == 0 and ends_sentence(before) =>
      :space(final_dots(before))
    :space(dots) | :gap(dots) if c == ' ' => :gap(dots)
    :clear | :space(_) => :clear
    :gap(_) if not is_visible(c) => :clear
    :gap(:two_dots) | :gap_dot_space if c == '.' => :clear
    :gap(:one_dot) if c == '.' => :gap_dot
    :gap_dot if c == ' ' => :gap_dot_space
    else => :loose
  }
}

pub proof fn only_dots_keep_a_gap(text: [Char], start: Int, end: Int) {
  require is_closed_up(text), is_sentence_gap(text, start, end), is_prose(text, start)

  claim (text[..start] is [.., '.', ' ', '.'] and text[end] == '.')
    or (text[..start] is [.., '.'] and text[end..] is ['.', ' ', '.', ..])

  spaces_make_a_gap(text, start, end)
  if end + 2 < text.size { spacing_step(text, end + 2) }
}

proof fn spaces_make_a_gap(text: [Char], start: Int, end: Int) {
  require 0 <= start < end <= text.size, is_prose(text, start), ends_sentence(text[..start])
  require start + 1 < text.size, text[start + 1] == ' ', every at in start..end { text[at] == ' ' }
  decreases end

  spec dots = final_dots(text[..start])

  claim match spacing(text[..end]) {
    :space(before) => end == start + 1 and before == dots
    :gap_dot_space => end == start + 1
    :gap(before) => before == dots
    :loose => true
    else => false
  }

  if end > start + 1 { spaces_make_a_gap(text, start, end - 1) }
}

proof fn spacing_step(text: [Char], at: Int) {
  require 0 <= at < text.size

  claim if spacing(text[..at + 1]) == :loose { spacing(text) == :loose }

  if at + 1 < text.size { spacing_step(text[..text.size - 1], at) }
}

// What follows a break ends a sentence just if it would by itself.
pub proof fn sentences_join(before: [Char], after: [Char]) {
  require ends_at_break(before)

  claim ends_sentence(before + after) == ends_sentence(after)

  if after.size > 0 { sentences_join(before, after[..after.size - 1]) }
}

pub proof fn spacings_join(before: [Char], after: [Char]) {
  require ends_at_break(before)

  claim spacing(before + after) == if is_closed_up(before) { spacing(after) } else { :loose }

  if after.size > 0 {
    spacings_join(before, after[..after.size - 1])
    sentences_join(before, after[..after.size - 1])
    outlines_join(before, after[..after.size - 1])
  }
}
