// Defines a gap between sentences, and a text that has none left to close. Only claims use this,
// and it calls none of the code.

import ./changes { is_prose }
import ./outline { ends_at_break, outline, outlines_join }

// A gap after a sentence, as the draft has it.
pub spec fn is_sentence_gap(text: [Char], start: Int, end: Int) -> Bool {
  is_gap(text, start, end) and (ends_sentence(text[..start]) or is_broken_off(text[..start]))
}

// Two or more ordinary spaces, with more text on their line.
pub spec fn is_gap(text: [Char], start: Int, end: Int) -> Bool {
  0 <= start
    and start + 2 <= end < text.size
    and (every at in start..end { text[at] == ' ' })
    and is_visible(text[end])
}

// It ends with a stop and any closers, or with a printed dash and at least one.
pub spec fn ends_sentence(text: [Char]) -> Bool {
  last = text.last() else return false
  before = text[..text.size - 1]
  is_stop(last) or (is_closer(last) and (before is [.., '–' | '—'] or ends_sentence(before)))
}

// It ends with what may be a typed dash, and at least one closer.
pub spec fn is_broken_off(text: [Char]) -> Bool {
  last = text.last() else return false
  before = text[..text.size - 1]
  is_closer(last) and (may_end_typed_dash(before) or is_broken_off(before))
}

pub spec fn may_end_typed_dash(text: [Char]) -> Bool {
  text[..spaces_start(text)] is [.., '-' | ' ', '-']
}

spec fn is_stop(c: Char) -> Bool { c is '.' | '?' | '!' | ':' | '…' }

pub spec fn is_closer(c: Char) -> Bool {
  c is '\'' | '"' | '‘' | '’' | '“' | '”' | ')' | ']' | '*' | '_'
}

pub spec fn is_visible(c: Char) -> Bool { not c.is_space() and c != '\u{feff}' }

// Where the spaces begin that the text ends with.
pub spec fn spaces_start(text: [Char]) -> Int {
  claim 0 <= result <= text.size and every at in result..text.size { text[at] == ' ' }
  claim result == 0 or text[result - 1] != ' '

  if text.last() == ' ' { spaces_start(text[..text.size - 1]) } else { text.size }
}

// Where the spaces end that begin at `start`.
pub spec fn spaces_end(text: [Char], start: Int) -> Int {
  decreases text.size - start

  claim start <= result and every at in start..result { text.get(at) == ' ' }
  claim text.get(result) != ' '

  if text.get(start) == ' ' { spaces_end(text, start + 1) } else { start }
}

// No gap is left, unless dots keep it (see `only_dots_keep_a_gap`).
pub spec fn is_closed_up(text: [Char]) -> Bool {
  spacing(text) is :clear | :space(_) | :gap(_) | :third_dot | :third_dot_tie
}

// The dots that come just before a gap. In a printed ellipsis, no-break spaces tie them together,
// and any other dot is loose.
pub type Dots =
  | no_dot
  | tied_dot    // The last of a printed ellipsis.
  | loose_dot   // One by itself.
  | loose_dots  // Two, with nothing but spaces between them.
  | two_dots    // Any two, with just one space between them.

pub spec fn final_dots(text: [Char]) -> Dots {
  if text is not [.., '.'] { return :no_dot }
  if text is [.., '.', ' ', '.'] { return :two_dots }
  if not has_loose_dot_before(text, text.size) { return :tied_dot }
  is_second = has_loose_dot_before(text, spaces_start(text[..text.size - 1]))
  if is_second { :loose_dots } else { :loose_dot }
}

pub spec fn has_loose_dot_before(text: [Char], end: Int) -> Bool {
  text.get(end - 1) == '.' and not (text.get(end - 2) == '\u{a0}' and text.get(end - 3) == '.')
}

pub spec fn has_loose_dot_at(text: [Char], at: Int) -> Bool {
  text.get(at) == '.' and not (text.get(at + 1) == '\u{a0}' and text.get(at + 2) == '.')
}

// How the text so far ends, as far as a gap is concerned. A gap before a dot may stay only if the
// right dots follow, and the states from `gap_dot` to `third_dot_tie` wait to see whether they do.
// In the examples, · is a space and ~ is a no-break space.
pub type Spacing =
  | clear  // Nothing is pending.
  | space(Dots)  // A sentence and one space.
  | gap(Dots)  // A sentence and more than one.
  | gap_dot  // "~.··." A gap after an ellipsis. It needs "·." next, for closing it to make ". . .".
  | gap_dot_space  // "~.··.·" It has had that space, and needs the dot.
  | second_dot  // ".··." A gap between two loose dots, which needs a third.
  | second_dot_space  // ".··.·" Any dot will do next, since closing the gap would make ". . .".
  | second_dot_gap  // ".··.··" Only a loose dot will do, after any more spaces.
  | third_dot  // ".··.··." The row is complete, unless this dot turns out to be tied to the next.
  | third_dot_tie  // ".··.··.~" If a dot is next, the third was part of an ellipsis after all.
  | closable  // It has had a gap that could be closed, whatever follows.

pub spec fn spacing(text: [Char]) -> Spacing {
  c = text.last() else return :clear
  before = text[..text.size - 1]
  match spacing(before) {
    :clear | :third_dot
      if c == ' ' and outline(before).open_braces == 0 and ends_sentence(before) =>
        :space(final_dots(before))
    :space(dots) | :gap(dots) if c == ' ' => :gap(dots)
    :third_dot if c == '\u{a0}' => :third_dot_tie
    :third_dot_tie if c != '.' => :clear
    :clear | :space(_) | :third_dot => :clear
    :gap(_) if not is_visible(c) => :clear
    :gap(:two_dots) | :gap_dot_space | :second_dot_space if c == '.' => :clear
    :gap(:tied_dot) if c == '.' => :gap_dot
    :gap_dot if c == ' ' => :gap_dot_space
    :gap(:loose_dot) if c == '.' => :second_dot
    :second_dot if c == ' ' => :second_dot_space
    :second_dot_space | :second_dot_gap if c == ' ' => :second_dot_gap
    :gap(:loose_dots) | :second_dot | :second_dot_gap if c == '.' => :third_dot
    else => :closable
  }
}

// Closing the gap would make ". . .", or else it's in a row of three loose dots.
pub proof fn only_dots_keep_a_gap(text: [Char], start: Int, end: Int) {
  require is_closed_up(text), is_gap(text, start, end), is_prose(text, start)
  require ends_sentence(text[..start])

  claim (text[..start] is [.., '.', ' ', '.'] and text[end] == '.')
    or (text[..start] is [.., '.'] and text[end..] is ['.', ' ', '.', ..])
    or (has_loose_dot_before(text, start)
      and has_loose_dot_at(text, end)
      and (has_loose_dot_before(text, spaces_start(text[..start - 1]))
        or has_loose_dot_at(text, spaces_end(text, end + 1))))

  spaces_make_a_gap(text, start, end)
  if end + 2 < text.size { spacing_step(text, end + 2) }
  if spacing(text[..end + 1]) == :third_dot { third_dot_is_loose(text, end) }

  if end + 2 < text.size and spacing(text[..end + 3]) == :second_dot_gap {
    third_dot_follows(text, end + 3)
  }
}

proof fn third_dot_is_loose(text: [Char], at: Int) {
  require 0 <= at < text.size, is_closed_up(text), spacing(text[..at + 1]) == :third_dot

  claim has_loose_dot_at(text, at)

  if at + 2 < text.size { spacing_step(text, at + 2) }
}

proof fn third_dot_follows(text: [Char], at: Int) {
  require 0 <= at <= text.size, is_closed_up(text), spacing(text[..at]) == :second_dot_gap
  decreases text.size - at

  claim has_loose_dot_at(text, spaces_end(text, at))

  spacing_step(text, at)
  if text[at] == ' ' { third_dot_follows(text, at + 1) } else { third_dot_is_loose(text, at) }
}

// What a text's spacing says of its last characters.
pub proof fn spacing_fits(text: [Char]) {
  claim match spacing(text) {
    :space(dots) | :gap(dots) =>
      text.last() == ' ' and dots == final_dots(text[..spaces_start(text)])
    :second_dot => final_dots(text) is :loose_dots
    :gap_dot_space | :second_dot_space | :second_dot_gap => text.last() == ' '
    :third_dot_tie => text.last() == '\u{a0}'
    else => true
  }

  if text.size > 0 { spacing_fits(text[..text.size - 1]) }
}

proof fn spaces_make_a_gap(text: [Char], start: Int, end: Int) {
  require 0 <= start < end <= text.size, is_prose(text, start), ends_sentence(text[..start])
  require start + 1 < text.size, text[start + 1] == ' ', every at in start..end { text[at] == ' ' }
  decreases end

  spec dots = final_dots(text[..start])

  claim match spacing(text[..end]) {
    :space(before) => end == start + 1 and before == dots
    :gap_dot_space => end == start + 1
    :gap(before) => before == dots
    :second_dot_space => end == start + 1 and dots == :loose_dots
    :second_dot_gap => dots == :loose_dots
    :closable => true
    else => false
  }

  if end > start + 1 {
    spaces_make_a_gap(text, start, end - 1)
  } else {
    spacing_fits(text[..start])
  }
}

proof fn spacing_step(text: [Char], at: Int) {
  require 0 <= at < text.size

  claim if spacing(text[..at + 1]) == :closable { spacing(text) == :closable }

  if at + 1 < text.size { spacing_step(text[..text.size - 1], at) }
}

// What follows a break ends a sentence just if it would by itself.
pub proof fn sentences_join(before: [Char], after: [Char]) {
  require ends_at_break(before)

  claim ends_sentence(before + after) == ends_sentence(after)
  claim spaces_start(before + after) == before.size + spaces_start(after)
  claim is_broken_off(before + after) == is_broken_off(after)

  if after.size > 0 { sentences_join(before, after[..after.size - 1]) }
}

pub proof fn spacings_join(before: [Char], after: [Char]) {
  require ends_at_break(before)

  claim spacing(before + after) == if is_closed_up(before) { spacing(after) } else { :closable }

  if after.size > 0 {
    spacings_join(before, after[..after.size - 1])
    sentences_join(before, after[..after.size - 1])
    outlines_join(before, after[..after.size - 1])
  }
}
