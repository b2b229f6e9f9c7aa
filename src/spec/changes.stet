// Lists every change that the filter may make. Only claims use this, and it calls none of the code.

part proofs/changes

import ../elisions { is_elision }
import ../style { DashStyle, EllipsisStyle, Style }
import ./outline { ends_at_break, outline, outlines_join }
import ./sentence_terms { is_sentence_gap, sentences_join }
import ./spelling { first_word, next_word }

// What a filter was made with.
pub spec data Settings { style: Style, elisions: List<u8> }

// The draft can be cut into pieces, so that the book is what may be printed for each in turn.
pub spec fn may_become(draft: [Char], book: [Char], settings: Settings) -> Bool {
  prefix_may_become(draft, draft.size, book, settings)
}

pub spec fn prefix_may_become(draft: [Char], end: Int, book: [Char], settings: Settings) -> Bool {
  decreases end

  if end <= 0 or end > draft.size { return end == 0 and book.size == 0 }
  any start in 0..end {
    any cut in 0..book.size {
      may_print(draft, start, end, book[cut..], settings)
        and prefix_may_become(draft, start, book[..cut], settings)
    }
  }
}

// A piece is one character, or what's typed for one dash or one ellipsis, or a gap between
// sentences.
pub spec fn may_print(
  draft: [Char],
  start: Int,
  end: Int,
  printed: [Char],
  settings: Settings,
) -> Bool {
  require 0 <= start < end <= draft.size

  (end == start + 1 and printed is [c] and may_print_char(draft, start, c, settings.elisions))
    or (is_prose(draft, start) and may_print_pause(draft, start, end, printed, settings.style))
    or (is_prose(draft, start) and is_sentence_gap(draft, start, end) and printed is [' '])
}

pub spec fn may_print_pause(
  draft: [Char],
  start: Int,
  end: Int,
  printed: [Char],
  style: Style,
) -> Bool {
  require 0 <= start < end <= draft.size

  typed = draft[start..end]
  is_dash(typed, is_set_apart(draft, start + leading_spaces(typed)), printed, style.dashes)
    or is_long_dash(typed, printed)
    or is_ellipsis(typed, printed, style.ellipses)
}

// Only a straight quote changes, and not in a verbatim passage.
pub spec fn may_print_char(draft: [Char], at: Int, printed: Char, elisions: [u8]) -> Bool {
  require 0 <= at < draft.size

  if not is_prose(draft, at) or draft[at] is not '\'' | '"' { return printed == draft[at] }
  if is_elision(draft, at, elisions) { return printed == '’' }
  printed is '‘' | '’' | '“' | '”' | '′' | '\u{2033}'
}

pub spec fn is_prose(text: [Char], at: Int) -> Bool {
  0 <= at <= text.size and outline(text[..at]).open_braces == 0
}

// Two or three hyphens, or one that's set apart, with any spaces around them.
pub spec fn is_dash(typed: [Char], is_apart: Bool, printed: [Char], style: DashStyle) -> Bool {
  first = leading_spaces(typed)
  is_typed = any hyphens in 1..4 {
    (hyphens > 1 or is_apart) and first + hyphens <= typed.size and every at in first..typed.size {
      typed[at] == if at < first + hyphens { '-' } else { ' ' }
    }
  }

  is_typed and match style {
    :closed_em => printed is ['—']
    :spaced_en => printed is ['–'] | [' ', '–'] | ['–', ' '] | [' ', '–', ' ']
    :spaced_em => printed is ['—'] | [' ', '—'] | ['—', ' '] | [' ', '—', ' ']
  }
}

pub spec fn leading_spaces(text: [Char]) -> Int {
  claim 0 <= result <= text.size and every at in 0..result { text[at] == ' ' }
  claim result == text.size or text[result] != ' '

  text.find_where(c => c != ' ') else text.size
}

// This is false of the hyphens in "well-known", "pre- and" and "at -5".
pub spec fn is_set_apart(draft: [Char], at: Int) -> Bool {
  1 <= at < draft.size - 1
    and draft[at - 1] == ' '
    and draft[at + 1] is ' ' | '\t' | '\r' | '\n' | '\'' | '"' | '’' | '”'
}

pub spec fn is_long_dash(typed: [Char], printed: [Char]) -> Bool {
  typed.size >= 4 and (every c in typed { c == '-' }) and printed is ['—', '—']
}

// Three dots or more, so never a lone full stop. Four dots keep theirs.
pub spec fn is_ellipsis(typed: [Char], printed: [Char], style: EllipsisStyle) -> Bool {
  is_row_of_dots(typed) and is_printed_ellipsis(printed, typed.count(c => c == '.') == 4, style)
}

pub spec fn is_row_of_dots(typed: [Char]) -> Bool {
  typed is ['.', '.', '.', ..] | ['.', ' ', '.', ' ', '.', ..]
    and typed[typed.size - 1] == '.'
    and every at in 1..typed.size {
      typed[at] == '.' or (typed[at] == ' ' and typed[at - 1] == '.')
    }
}

spec fn is_printed_ellipsis(printed: [Char], has_full_stop: Bool, style: EllipsisStyle) -> Bool {
  if style == :one_character {
    return if has_full_stop { printed is ['.', '…'] } else { printed is ['…'] }
  }

  match if printed.last() == ' ' { printed[..printed.size - 1] } else { printed } {
    ['.', '\u{a0}', '.', '\u{a0}', '.', '\u{a0}', '.'] => has_full_stop
    ['\u{a0}', '.', '\u{a0}', '.', '\u{a0}', '.'] | ['.', '\u{a0}', '.', '\u{a0}', '.'] =>
      not has_full_stop
    else => false
  }
}

// The first of the filter's two passes changes only the quotes.
pub spec fn may_curl(draft: [Char], curled: [Char], elisions: [u8]) -> Bool {
  curled.size == draft.size
    and every at in 0..draft.size { may_print_char(draft, at, curled[at], elisions) }
}
