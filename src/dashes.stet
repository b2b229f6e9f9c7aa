// Finds the hyphens that stand for a dash, and says how it's printed.

import ./chars
import ./pauses { Pause, is_pause_from }
import ./spec/changes { is_dash, is_long_dash, is_set_apart, leading_spaces }
import ./spec/finished { ends_lone_hyphen, has_at, is_margin_char }
import ./style { DashStyle }

// The blanks and hyphens that begin a line. They may be its indent, a bullet or a scene break.
pub data Margin { end: Size, is_whole_line: Bool }

// Four hyphens stand for the rest of a name, as in "Mr. D----".
const long_dash_hyphens = 4

// The claims' own statement of `begins_dash`.
pub spec fn is_typed_dash(text: [Char], at: Int, is_in_margin: Bool) -> Bool {
  is_lone = not is_in_margin
    and has_at(text, at - 1, ' ')
    and 0 <= at + 1 < text.size
    and ends_lone_hyphen(text[at + 1])
  has_at(text, at, '-') and (has_at(text, at + 1, '-') or is_lone)
}

// A typed dash begins at `at`, or after the spaces that do.
pub spec fn leads_to_dash(text: [Char], at: Int, is_in_margin: Bool) -> Bool {
  decreases text.size - at

  if has_at(text, at, ' ') {
    leads_to_dash(text, at + 1, is_in_margin)
  } else {
    is_typed_dash(text, at, is_in_margin)
  }
}

pub spec fn is_margin_end(margin: Margin, text: [Char]) -> Bool {
  if margin.end >= text.size { return margin.end == text.size and margin.is_whole_line }
  not is_margin_char(text[margin.end]) and margin.is_whole_line == (text[margin.end] == '\n')
}

pub fn margin_at(text: [Char], line_start: Size) -> Margin {
  require line_start <= text.size

  claim line_start <= result.end and is_margin_end(result, text)
  claim every i in line_start..result.end { is_margin_char(text[i]) }

  end = chars.run_end(text, line_start, is_hyphen_or_blank)
  Margin { end, is_whole_line: chars.at(text, end) == '\n' }
}

fn is_hyphen_or_blank(c: Char) -> Bool { c == '-' or chars.is_blank(c) }

// This is the one rule for what is typed as a dash. It judges the first hyphen of a run by the
// characters on either side. Two hyphens are always a dash, and one is if it stands alone, as in
// "this - that". In a margin, that would be a bullet.
fn begins_dash(before: Char, after: Char?, is_in_margin: Bool) -> Bool {
  stands_alone = before == ' ' and after is some(' ' | '\t' | '\r' | '\n' | '”' | '’')
  after == '-' or (stands_alone and not is_in_margin)
}

// Returns the dash that begins at `start`, with the spaces on both sides of it.
pub fn dash_at(text: [Char], start: Size, is_in_margin: Bool, style: DashStyle) -> Pause? {
  require start < text.size

  claim if result is some(pause) {
    is_pause_from(pause, text, start) and pause.printed[0] != '.'
  }

  claim if result is some(pause) {
    typed = text[start..pause.end]
    is_dash(typed, is_set_apart(text, start + leading_spaces(typed)), pause.printed, style)
      or is_long_dash(typed, pause.printed)
  }

  claim if result is some(pause) and text[start] == '-' and has_at(text, start - 1, ' ') {
    pause.printed[0] != ' '
  }

  claim if result is not none { leads_to_dash(text, start, is_in_margin) }
  claim if result is none { not is_typed_dash(text, start, is_in_margin) }

  first = chars.run_end(text, start, c => c == ' ')
  proof spaces_lead_to_dash(text, start, first, is_in_margin)
  if chars.at(text, first) != '-'
      or not begins_dash(chars.at(text, first - 1), text.get(first + 1), is_in_margin) {
    return none
  }

  after = chars.run_end(text, first, c => c == '-')
  if after - first >= long_dash_hyphens {
    // It's part of a word, or a word by itself, so its spaces are left as they are.
    return if first == start { Pause { end: after, printed: ['—', '—'] } } else { none }
  }

  end = chars.run_end(text, after, c => c == ' ')
  prove leading_spaces(text[start..end]) == first - start
  if style == :closed_em { return Pause { end, printed: ['—'] } }

  var printed = List<Char>()
  if start < first or follows_text(text, first) { printed.push(' ') }
  printed.push(if style == :spaced_en { '–' } else { '—' })
  if precedes_text(text, end) or (after < end and chars.at(text, end) is not '”' | '’') {
    printed.push(' ')
  }

  Pause { end, printed }
}

// Returns false at the start of a line, a speech or a bracket, where a dash gets no space before
// it.
fn follows_text(text: [Char], at: Size) -> Bool {
  require at <= text.size

  before = chars.at(text, chars.run_start(text, at, chars.is_emphasis) - 1)
  not (before.is_space() or before is '(' | '[' | '“' | '‘')
}

// Returns false at the end of a line, a speech or a clause, where a dash gets no space after it.
fn precedes_text(text: [Char], at: Size) -> Bool {
  require at <= text.size

  next = chars.run_end(text, at, chars.is_emphasis)
  match chars.at(text, next) {
    '’' | '.' => chars.is_word(chars.at(text, next + 1))
    '”' | ')' | ']' | ',' | ';' | ':' | '!' | '?' | '…' => false
    c => not c.is_space()
  }
}

// Returns true if the character at `at` is a printed dash, or one of the hyphens typed for a dash.
// The quotes needn't be curly yet, and a straight single one is taken for an apostrophe.
pub fn is_dash_at(text: [Char], at: Int) -> Bool {
  if text.get(at) != '-' { return chars.is_printed_dash(chars.at(text, at)) }
  start = chars.run_start(text, at, is_hyphen_or_blank)
  is_in_margin = chars.at(text, start - 1) == '\n'
  if is_in_margin and margin_at(text, start).is_whole_line { return false }
  first = chars.run_start(text, at, c => c == '-')
  after: Char? = if text.get(first + 1) == '\'' { '’' } else { text.get(first + 1) }
  begins_dash(chars.at(text, first - 1), after, is_in_margin)
}

// Returns true if the line's first mark, at `at`, is a single hyphen that would be a dash in the
// middle of a line. The first of a scene break such as "- - -" wouldn't.
pub fn is_stranded_dash(text: [Char], at: Size) -> Bool {
  require at < text.size

  after = text.get(at + 1)
  if text[at] != '-' or after == '-' or not begins_dash(' ', after, is_in_margin: false) {
    return false
  }

  margin = margin_at(text, at)
  not (margin.is_whole_line and text[at + 1..margin.end].has('-'))
}

proof fn spaces_lead_to_dash(text: [Char], start: Int, end: Int, is_in_margin: Bool) {
  require 0 <= start <= end <= text.size, every at in start..end { text[at] == ' ' }
  decreases end - start

  claim if is_typed_dash(text, end, is_in_margin) { leads_to_dash(text, start, is_in_margin) }

  if start < end { spaces_lead_to_dash(text, start + 1, end, is_in_margin) }
}
