// Turns a paragraph's hyphens into dashes and its dots into ellipses, and closes the gaps between
// its sentences.

part proofs/gaps, proofs/pauses

import unicode
import ./changes {
  Settings, add_piece, curling_keeps_braces, may_curl, pause_of_both_passes, is_prose, is_dash,
  is_ellipsis, is_long_dash, is_row_of_dots, is_set_apart, leading_spaces, may_become,
  may_print_pause, prefix_may_become,
}
import ./chars
import ./coding { marks_in }
import ./finished {
  DashTail, DotTail, dots_stay, ends_lone_hyphen, has_at, is_curled, is_finished, is_margin,
  is_margin_char, is_printed, printed_pause_is_finished, scan, scan_step,
}
import ./outline { is_pause, is_quote_mark, may_end_sentence, outline, pause_adds_a_gap }
import ./sentences
import ./spacing {
  Dots, Spacing, ends_sentence, final_dots, has_loose_dot_at, has_loose_dot_before, is_broken_off,
  is_closed_up, is_gap, is_visible, may_end_typed_dash, only_dots_keep_a_gap, spaces_end,
  spaces_start, spacing, spacing_fits,
}
import ./style { DashStyle, EllipsisStyle, Style }
import ./verbatim

// What stands for a pause in the draft, up to the index `end`, and what is printed for it.
type Pause { end: Size, printed: List<Char> }

// The blanks and hyphens that begin a line. They may be its indent, a bullet or a scene break.
type Margin { end: Size, is_whole_line: Bool }

// Four hyphens stand for the rest of a name, as in "Mr. D----".
const long_dash_hyphens = 4

const no_break_space = '\u{a0}'

// `draft` is `text` as it was before its quotes were curled. Gaps are found there, since a straight
// quote may end a sentence even if it has become a prime.
pub fn typeset(
  text: [Char],
  draft: [Char],
  style: Style,
  elisions: ProofOnly<List<u8>>,
) -> List<Char> {
  proved require is_curled(text), may_curl(draft, text, elisions)

  spec settings = Settings { style, elisions }
  spec is_done = draft == text and is_finished(text) and is_closed_up(text)

  claim may_become(draft, result, settings)
  claim outline(result) == outline(text)
  claim marks_in(result) == marks_in(text)
  claim is_finished(result) and is_closed_up(result)
  claim if is_done { result == text }

  var out = List<Char>(), at: Size = 0, depth: Size = 0, margin = margin_at(text, 0)
  var pause_end: Size? = none
  while at < text.size {
    invariant at <= text.size
      and outline(out) == outline(text[..at])
      and depth == outline(out).open_braces
    invariant prefix_may_become(draft, at, out, settings)
    invariant marks_in(out) == marks_in(text[..at])
    invariant is_finished(out)
    invariant if is_done { out == text[..at] and pause_end is none }
    invariant margin.end <= text.size and every i in at..margin.end { is_margin_char(text[i]) }
    invariant if depth > 0 { scan(out).dash == :other and scan(out).dots == :no_dots }
    invariant if depth == 0 { hyphens_stay(scan(out).dash, text, at, margin) }
    invariant dots_stay_apart(scan(out).dots, text, at, style.ellipses)
    invariant spaces_stay(spacing(out), text, at, style.ellipses)
    invariant if pause_end is some(end) { end <= at and ends_pause(draft, end) }
    invariant if ends_sentence(out) { sentences.has_ended(draft[..at], pause_end) }
    invariant if out is [.., '–' | '—'] { draft[..at] is [.., '–' | '—'] or pause_end == at }
    invariant if depth > 0 { spacing(out) == :clear }

    proof spacing_fits(out)
    if depth == 0 and pause_at(text, at, margin, style) is some(pause) {
      proof pause_adds_a_gap(out, pause.printed)
      proof pause_adds_a_gap(text[..at], text[at..pause.end])
      proof printed_pause_is_finished(out, pause.printed)
      proof if is_done { typed_pause_is_draft(text, at, margin) }
      proof piece_keeps_marks(text, at, pause.end, out, pause.printed)
      proof dot_is_no_dash(text, at, at < margin.end)
      proof pause_ends_in_draft(draft, text, at, pause.end, pause.printed, settings)
      proof pause_keeps_spacing(out, pause.printed)
      proof pause_of_both_passes(draft, text, at, pause.end, pause.printed, settings)
      proof add_piece(draft, at, pause.end, out, pause.printed, settings)
      out.extend(pause.printed)
      at = pause.end
      pause_end = at
      margin = Margin { end: at, is_whole_line: false }
    } else if depth == 0
        and sentences.gap_end(draft, at, pause_end) is some(end)
        and not dots_keep_gap(out, text, end, style.ellipses) {
      proof ended_sentence_is_typed(draft[..at], pause_end)
      proof curling_keeps_braces(draft, text, at, elisions)
      proof add_piece(draft, at, end, out, [' '], settings)
      proof gap_is_one_space(text, at, end)
      proof piece_keeps_marks(text, at, end, out, [' '])
      proof dots_end_text(out)
      proof if is_done { finished_gap_is_kept(text, at, end, style.ellipses) }
      out.push(' ')
      at = end
    } else {
      c = text[at]
      proof if c == ' ' and depth == 0 and ends_sentence(out) {
        other_spaces_stay(draft, text, at, final_dots(out), settings)
      }

      proof piece_keeps_marks(text, at, at + 1, out, [c])
      proof add_piece(draft, at, at + 1, out, [c], settings)
      out.push(c)
      at += 1
      depth = verbatim.depth_after(depth, c)
      if c == '\n' { margin = margin_at(text, at) }
    }
  }

  out
}

fn margin_at(text: [Char], line_start: Size) -> Margin {
  require line_start <= text.size

  claim line_start <= result.end and is_margin_end(result, text)
  claim every i in line_start..result.end { is_margin_char(text[i]) }

  end = chars.run_end(text, line_start, is_hyphen_or_blank)
  Margin { end, is_whole_line: chars.at(text, end) == '\n' }
}

fn is_hyphen_or_blank(c: Char) -> Bool { c == '-' or chars.is_blank(c) }

fn pause_at(text: [Char], at: Size, margin: Margin, style: Style) -> Pause? {
  require at < text.size

  claim if result is some(pause) { is_pause_from(pause, text, at) }
  claim if result is some(pause) { may_print_pause(text, at, pause.end, pause.printed, style) }
  claim if result is not none {
    text[at] is '.' | '-' | ' ' and not (at < margin.end and margin.is_whole_line)
  }

  claim if text[at] == '.' and at >= margin.end {
    shows_dot(text, at, style.ellipses) == (result is not some(pause) or pause.printed[0] == '.')
  }

  claim if result is some(pause) { keeps_spaces_apart(pause, text, at) }
  claim if result is some(pause) and text[at] != '.' { pause.printed[0] != '.' }
  claim if result is some(pause) and text[at] == '.' { pause.printed[0] != ' ' }
  claim if result is not none {
    is_typed_ellipsis(text, at) or leads_to_dash(text, at, at < margin.end)
  }

  claim if result is none and not (at < margin.end and margin.is_whole_line) {
    not is_typed_ellipsis(text, at) and not is_typed_dash(text, at, at < margin.end)
  }

  is_in_margin = at < margin.end
  if is_in_margin and margin.is_whole_line { return none }

  match text[at] {
    '.' => ellipsis_at(text, at, style.ellipses)
    '-' => dash_at(text, at, is_in_margin, style.dashes)
    // A dash takes in the spaces before it, unless they're the line's indent.
    ' ' if not is_in_margin and chars.at(text, at - 1) != ' ' =>
      dash_at(text, at, false, style.dashes)
    else => none
  }
}

// Returns the dash that begins at `start`, with the spaces on both sides of it.
fn dash_at(text: [Char], start: Size, is_in_margin: Bool, style: DashStyle) -> Pause? {
  require start < text.size

  claim if result is some(pause) {
    is_pause_from(pause, text, start) and pause.printed[0] != '.'
  }

  claim if result is some(pause) {
    typed = text[start..pause.end]
    is_dash(typed, is_set_apart(text, start + leading_spaces(typed)), pause.printed, style)
      or is_long_dash(typed, pause.printed)
  }

  claim if result is some(pause) and text[start] == '-' and has_at(text, start - 1, ' ') {
    pause.printed[0] != ' '
  }

  claim if result is not none { leads_to_dash(text, start, is_in_margin) }
  claim if result is none { not is_typed_dash(text, start, is_in_margin) }

  first = chars.run_end(text, start, c => c == ' ')
  after = chars.run_end(text, first, c => c == '-')
  hyphens = after - first
  proof spaces_lead_to_dash(text, start, first, is_in_margin)
  if hyphens >= long_dash_hyphens {
    // It's part of a word, or a word by itself, so its spaces are left as they are.
    return if first == start { Pause { end: after, printed: ['—', '—'] } } else { none }
  }

  if hyphens == 0 or (hyphens == 1 and (is_in_margin or not stands_alone(text, first))) {
    return none
  }

  end = chars.run_end(text, after, c => c == ' ')
  prove leading_spaces(text[start..end]) == first - start
  if style == :closed_em { return Pause { end, printed: ['—'] } }

  var printed = List<Char>()
  if start < first or follows_text(text, first) { printed.push(' ') }
  printed.push(if style == :spaced_en { '–' } else { '—' })
  if precedes_text(text, end) or (after < end and chars.at(text, end) is not '”' | '’') {
    printed.push(' ')
  }

  Pause { end, printed }
}

// Returns true if the character at `at` is a printed dash, or one of the hyphens typed for a dash.
// The quotes needn't be curly yet, and a straight single one is taken for an apostrophe.
pub fn is_dash_at(text: [Char], at: Int) -> Bool {
  if text.get(at) != '-' { return chars.is_dash(chars.at(text, at)) }
  start = chars.run_start(text, at, is_hyphen_or_blank)
  is_in_margin = chars.at(text, start - 1) == '\n'
  if is_in_margin and margin_at(text, start).is_whole_line { return false }
  match (chars.at(text, at - 1), chars.at(text, at + 1)) {
    ('-', _) | (_, '-') => true
    (' ', next) => not is_in_margin and (next == '\'' or may_end_dash(text, at))
    else => false
  }
}

// Returns true if a single hyphen is meant as a dash, as in "this - that".
fn stands_alone(text: [Char], at: Size) -> Bool {
  chars.at(text, at - 1) == ' ' and may_end_dash(text, at)
}

// Returns true if what follows the single hyphen at `at` sets it apart, as a dash would be.
pub fn may_end_dash(text: [Char], at: Size) -> Bool {
  text.get(at + 1) is some(' ' | '\t' | '\r' | '\n' | '”' | '’')
}

// Returns false at the start of a line, a speech or a bracket, where a dash gets no space before
// it.
fn follows_text(text: [Char], at: Size) -> Bool {
  require at <= text.size

  before = chars.at(text, chars.run_start(text, at, chars.is_emphasis) - 1)
  not (before.is_space() or before is '(' | '[' | '“' | '‘')
}

// Returns false at the end of a line, a speech or a clause, where a dash gets no space after it.
fn precedes_text(text: [Char], at: Size) -> Bool {
  require at <= text.size

  next = chars.run_end(text, at, chars.is_emphasis)
  match chars.at(text, next) {
    '’' | '.' => chars.is_word(chars.at(text, next + 1))
    '”' | ')' | ']' | ',' | ';' | ':' | '!' | '?' | '…' => false
    c => not c.is_space()
  }
}

// Returns the ellipsis that begins with the dot at `start`, which is typed as "..." or ". . .".
fn ellipsis_at(text: [Char], start: Size, style: EllipsisStyle) -> Pause? {
  require start < text.size

  claim if result is some(pause) {
    is_pause_from(pause, text, start) and pause.printed[0] != ' '
  }

  claim if result is some(pause) { is_ellipsis(text[start..pause.end], pause.printed, style) }
  claim (result is not none) == is_typed_ellipsis(text, start)
  claim if result is some(pause) { keeps_spaces_apart(pause, text, start) }

  var end = try third_dot_end(text, start), dots = 3
  while further_dot_end(text, end) is some(next) {
    invariant dots == text[start..end].count(c => c == '.')

    (end, dots) = (next, dots + 1)
  }

  // Four dots are a full stop and an ellipsis. Any more are just a long ellipsis.
  has_full_stop = dots == 4
  var printed = List<Char>()
  if has_full_stop { printed.push('.') }
  if style == :one_character {
    printed.push('…')
  } else {
    if has_full_stop or follows_phrase(text, start) { printed.push(no_break_space) }
    printed.extend(['.', no_break_space, '.', no_break_space, '.'])
    if precedes_phrase(text, end) { printed.push(' ') }
  }

  Pause { end, printed }
}

// Returns true just after a word, or the punctuation that ends one.
fn follows_phrase(text: [Char], at: Size) -> Bool {
  require at <= text.size

  c = chars.at(text, chars.run_start(text, at, chars.is_emphasis) - 1)
  chars.is_word(c) or c is '}' | '’' | '”' | '′' | '\u{2033}' | ')' | ']' | ',' | ';' | '!' | '?'
}

// Returns true just before a word, or the punctuation that begins one.
fn precedes_phrase(text: [Char], at: Size) -> Bool {
  require at <= text.size

  next = chars.run_end(text, at, chars.is_emphasis)
  match chars.at(text, next) {
    '’' => chars.is_word(chars.at(text, next + 1))
    c => chars.is_word(c) or c is '{' | '‘' | '“' | '(' | '['
  }
}

fn dots_keep_gap(out: [Char], text: [Char], at: Size, style: EllipsisStyle) -> Bool {
  require at <= text.size

  claim result == keeps_gap(final_dots(out), text, at, style)

  is_among_loose_dots(out, text, at) or would_join_dots(out, text, at, style)
}

// Returns true if the gap between `out` and text[at..] is in a row of three or more loose dots, as
// in "so.  .  .". A dot is loose if it isn't part of an ellipsis, typed or printed.
fn is_among_loose_dots(out: [Char], text: [Char], at: Size) -> Bool {
  require at <= text.size

  if not ends_with_loose_dot(out) or not is_loose_dot(text, at) { return false }
  ends_with_loose_dot(out[..chars.run_start(out, out.size - 1, c => c == ' ')])
    or is_loose_dot(text, chars.run_end(text, at + 1, c => c == ' '))
}

fn ends_with_loose_dot(out: [Char]) -> Bool {
  out is [.., '.'] and out is not [.., '.', '\u{a0}', '.']
}

fn is_loose_dot(text: [Char], at: Size) -> Bool {
  require at <= text.size

  text[at..] is ['.', ..]
    and text[at..] is not ['.', '\u{a0}', '.', ..]
    and third_dot_end(text, at) is none
}

// Returns true if one space between `out` and what's printed for text[at..] would make ". . .",
// which a second run would take for an ellipsis.
fn would_join_dots(out: [Char], text: [Char], at: Size, style: EllipsisStyle) -> Bool {
  require at <= text.size

  claim result == joins_dots(final_dots(out), text, at, style)

  match out {
    [.., '.', ' ', '.'] => prints_dot(text, at, style)
    [.., '.'] => text[at..] is ['.', ' ', ..]
      and third_dot_end(text, at) is none
      and prints_dot(text, at + 2, style)
    else => false
  }
}

// Returns true if what's printed for text[at..] begins with a dot.
fn prints_dot(text: [Char], at: Size, style: EllipsisStyle) -> Bool {
  claim result == shows_dot(text, at, style)

  if chars.at(text, at) != '.' { return false }
  ellipsis = ellipsis_at(text, at, style) else return true
  ellipsis.printed[0] == '.'
}

fn third_dot_end(text: [Char], start: Size) -> Size? {
  require start <= text.size

  match text[start..] {
    ['.', '.', '.', ..] => start + 3
    ['.', ' ', '.', ' ', '.', ..] => start + 5
    else => none
  }
}

// After a space, a dot may begin another ellipsis, or a word such as .45 or .bashrc. But in
// "gone. . . .Then", it's the last of a spaced row.
fn further_dot_end(text: [Char], at: Size) -> Size? {
  require at <= text.size

  match text[at..] {
    ['.', ..] => at + 1
    [' ', '.', next, ..] if unicode.is_upper(next) and chars.at(text, at - 2) == ' ' => at + 2
    [' ', '.', next, ..] if next == '.' or chars.is_word(next) => none
    [' ', '.', ..] => at + 2
    else => none
  }
}
