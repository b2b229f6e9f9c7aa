// Finds the dots that stand for an ellipsis, and says how it's printed.

import unicode
import ./chars
import ./pauses { Pause, is_pause_from, keeps_spaces_apart }
import ./spec/changes { is_ellipsis }
import ./spec/finished { has_at }
import ./spec/sentence_terms { has_loose_dot_at, has_loose_dot_before }
import ./style { EllipsisStyle }

const no_break_space = '\u{a0}'

// The claims' own statement of what `typed_end` finds.
pub spec fn is_typed_ellipsis(text: [Char], at: Int) -> Bool {
  tight = has_at(text, at + 1, '.') and has_at(text, at + 2, '.')
  spaced = has_at(text, at + 1, ' ')
    and has_at(text, at + 2, '.')
    and has_at(text, at + 3, ' ')
    and has_at(text, at + 4, '.')
  has_at(text, at, '.') and (tight or spaced)
}

// What's printed for text[at..] begins with a dot.
pub spec fn shows_dot(text: [Char], at: Int, style: EllipsisStyle) -> Bool {
  if not has_at(text, at, '.') or text.size > Size.max_items() { return false }
  ellipsis = ellipsis_at(text, at, style) else return true
  has_at(ellipsis.printed, 0, '.')
}

// Returns the ellipsis that begins with the dot at `start`, which is typed as "..." or ". . .".
pub fn ellipsis_at(text: [Char], start: Size, style: EllipsisStyle) -> Pause? {
  require start < text.size

  claim if result is some(pause) {
    is_pause_from(pause, text, start) and pause.printed[0] != ' '
  }

  claim if result is some(pause) { is_ellipsis(text[start..pause.end], pause.printed, style) }
  claim (result is not none) == is_typed_ellipsis(text, start)
  claim if result is some(pause) { keeps_spaces_apart(pause, text, start) }

  var end = try typed_end(text, start), dots = 3
  while further_dot_end(text, end) is some(next) {
    invariant dots == text[start..end].count(c => c == '.')

    (end, dots) = (next, dots + 1)
  }

  // Four dots are a full stop and an ellipsis. Any more are just a long ellipsis.
  has_full_stop = dots == 4
  var printed = List<Char>()
  if has_full_stop { printed.push('.') }
  if style == :one_character {
    printed.push('…')
  } else {
    if has_full_stop or follows_phrase(text, start) { printed.push(no_break_space) }
    printed.extend(['.', no_break_space, '.', no_break_space, '.'])
    if precedes_phrase(text, end) { printed.push(' ') }
  }

  Pause { end, printed }
}

// This is the one rule for what makes an ellipsis: three dots that touch, or that have one space
// between each and the next. Returns the end of the third.
inline fn third_dot_end(text: [Char], start: Size, is_space: pure fn(Char) -> Bool) -> Size? {
  require start <= text.size

  match text[start..] {
    ['.', '.', '.', ..] => start + 3
    ['.', first, '.', second, '.', ..] if is_space(first) and is_space(second) => start + 5
    else => none
  }
}

// Only ordinary spaces count in a typed ellipsis, so that a second run leaves a printed one alone.
fn typed_end(text: [Char], start: Size) -> Size? {
  require start <= text.size

  third_dot_end(text, start, c => c == ' ')
}

// After a space, a dot may begin another ellipsis, or a word such as .45 or .bashrc. But in
// "gone. . . .Then", it's the last of a spaced row.
fn further_dot_end(text: [Char], at: Size) -> Size? {
  require at <= text.size

  match text[at..] {
    ['.', ..] => at + 1
    [' ', '.', next, ..] if unicode.is_upper(next) and chars.at(text, at - 2) == ' ' => at + 2
    [' ', '.', next, ..] if next == '.' or chars.is_word(next) => none
    [' ', '.', ..] => at + 2
    else => none
  }
}

// Returns true just after a word, or the punctuation that ends one.
fn follows_phrase(text: [Char], at: Size) -> Bool {
  require at <= text.size

  c = chars.at(text, chars.run_start(text, at, chars.is_emphasis) - 1)
  chars.is_word(c) or c is '}' | '’' | '”' | '′' | '\u{2033}' | ')' | ']' | ',' | ';' | '!' | '?'
}

// Returns true just before a word, or the punctuation that begins one.
fn precedes_phrase(text: [Char], at: Size) -> Bool {
  require at <= text.size

  next = chars.run_end(text, at, chars.is_emphasis)
  match chars.at(text, next) {
    '’' => chars.is_word(chars.at(text, next + 1))
    c => chars.is_word(c) or c is '{' | '‘' | '“' | '(' | '['
  }
}

// Returns true if the dot at `at` begins an ellipsis, whether it's typed or an earlier run printed
// it. That may be the full stop before one.
pub fn begins_ellipsis(text: [Char], at: Size) -> Bool {
  require at <= text.size

  text[at..] is ['.', '…', ..]
    or third_dot_end(text, at, c => c == ' ' or c == no_break_space) is not none
}

// Returns true for a dot that will be printed as it is, since it begins no typed ellipsis.
pub fn is_plain_dot(text: [Char], at: Size) -> Bool {
  require at <= text.size

  chars.at(text, at) == '.' and typed_end(text, at) is none
}

// A loose dot is a plain one that isn't tied to another, as those of a printed ellipsis are.
pub fn is_loose_dot(text: [Char], at: Size) -> Bool {
  require at <= text.size

  claim result == (has_loose_dot_at(text, at) and not is_typed_ellipsis(text, at))

  is_plain_dot(text, at) and not are_tied(text[at..].first_items(3))
}

// Takes text that has been printed, and so has no typed ellipsis.
pub fn ends_with_loose_dot(out: [Char]) -> Bool {
  claim result == has_loose_dot_before(out, out.size)

  out is [.., '.'] and not are_tied(out.last_items(3))
}

fn are_tied(dots: [Char]) -> Bool { dots is ['.', between, '.'] and between == no_break_space }

// Returns true if what's printed for text[at..] begins with a dot.
pub fn prints_dot(text: [Char], at: Size, style: EllipsisStyle) -> Bool {
  claim result == shows_dot(text, at, style)

  if chars.at(text, at) != '.' { return false }
  ellipsis = ellipsis_at(text, at, style) else return true
  ellipsis.printed[0] == '.'
}
