// Defines a finished text, which has nothing left to convert. Only proofs use this. The filter's
// result is always finished, and it leaves a finished text alone, so a second run changes nothing.

import ./outline { ends_at_break, is_pause, outline, outlines_join }

// How the line so far ends, as far as a dash is concerned. A margin is only blanks and hyphens.
pub type DashTail =
  | margin
  | margin_hyphen
  | ruled_margin  // It has two hyphens together, which are a dash unless it fills the line.
  | space
  | hyphen
  | space_hyphen
  | other

// How the text so far ends, as far as an ellipsis is concerned.
pub type DotTail = no_dots | dot | two_dots | dot_space | two_spaced | two_spaced_space

pub data Scan { is_draft: Bool, dash: DashTail, dots: DotTail }

pub spec fn is_finished(text: [Char]) -> Bool { not scan(text).is_draft }

pub spec fn scan(text: [Char]) -> Scan {
  last = text.last() else return Scan { is_draft: false, dash: :margin, dots: :no_dots }
  before = text[..text.size - 1]
  if outline(before).open_braces == 0 { return scan_prose(scan(before), last) }
  Scan { is_draft: scan(before).is_draft, dash: :other, dots: :no_dots }
}

pub spec fn scan_prose(before: Scan, c: Char) -> Scan {
  is_typed = c is '\'' | '"' or completes_dash(before.dash, c) or completes_ellipsis(before.dots, c)
  Scan {
    is_draft: before.is_draft or is_typed,
    dash: dash_tail(before.dash, c),
    dots: dot_tail(before.dots, c),
  }
}

pub spec fn is_margin_char(c: Char) -> Bool {
  c is '-' | '\u{feff}' or (c.is_space() and c != '\n')
}

pub spec fn is_margin(tail: DashTail) -> Bool { tail is :margin | :margin_hyphen | :ruled_margin }

pub spec fn ends_lone_hyphen(c: Char) -> Bool { c is ' ' | '\t' | '\r' | '\n' | '”' | '’' }

pub spec fn completes_dash(tail: DashTail, c: Char) -> Bool {
  match tail {
    :ruled_margin => not is_margin_char(c) and c != '\n'
    :hyphen => c == '-'
    :space_hyphen => c == '-' or ends_lone_hyphen(c)
    else => false
  }
}

pub spec fn completes_ellipsis(tail: DotTail, c: Char) -> Bool {
  c == '.' and tail is :two_dots | :two_spaced_space
}

spec fn dash_tail(tail: DashTail, c: Char) -> DashTail {
  if c == '\n' { return :margin }
  if not is_margin_char(c) { return :other }
  match tail {
    :ruled_margin => :ruled_margin
    :margin => if c == '-' { :margin_hyphen } else { :margin }
    :margin_hyphen => if c == '-' { :ruled_margin } else { :margin }
    _ if c == '-' => if tail == :space { :space_hyphen } else { :hyphen }
    else => if c == ' ' { :space } else { :other }
  }
}

spec fn dot_tail(tail: DotTail, c: Char) -> DotTail {
  match (tail, c) {
    (:dot | :two_spaced, '.') => :two_dots
    (:dot_space, '.') => :two_spaced
    (_, '.') => :dot
    (:dot | :two_dots, ' ') => :dot_space
    (:two_spaced, ' ') => :two_spaced_space
    else => :no_dots
  }
}

// No straight quote is left outside the verbatim passages.
pub spec fn is_curled(text: [Char]) -> Bool {
  every at in 0..text.size {
    if outline(text[..at]).open_braces == 0 { text[at] is not '\'' | '"' }
  }
}

pub spec fn has_at(text: [Char], at: Int, c: Char) -> Bool { 0 <= at < text.size and text[at] == c }

// The dots that `tail` ends with don't become an ellipsis if text[at..] is copied after them.
pub spec fn dots_stay(tail: DotTail, text: [Char], at: Int) -> Bool {
  two_more_spaced = has_at(text, at, ' ')
    and has_at(text, at + 1, '.')
    and has_at(text, at + 2, ' ')
    and has_at(text, at + 3, '.')
  one_more_spaced = has_at(text, at, ' ') and has_at(text, at + 1, '.')
  two_more = has_at(text, at, '.') and has_at(text, at + 1, '.')
  match tail {
    :no_dots => true
    :dot => not two_more and not two_more_spaced
    :two_dots => not has_at(text, at, '.') and not two_more_spaced
    :dot_space =>
      not (has_at(text, at, '.') and has_at(text, at + 1, ' ') and has_at(text, at + 2, '.'))
    :two_spaced => not two_more and not one_more_spaced
    :two_spaced_space => not has_at(text, at, '.')
  }
}

// What's printed for a pause: no hyphens, no dots that a second run would see as a row, and at most
// one space before its first mark.
pub spec fn is_printed(run: [Char]) -> Bool {
  is_pause(run)
    and (every c in run { c != '-' })
    and (every at in 1..run.size {
      if run[at] == '.' { run[at - 1] == '\u{a0}' }
    })
    and (run[0] is not '.' | ' ' or (run.size > 1 and run[1] is not '.' | ' '))
    and run is not ['\u{a0}'] | [' ' | '\u{a0}', ' ' | '\u{a0}', ..]
}

pub proof fn printed_pause_is_finished(before: [Char], run: [Char]) {
  require outline(before).open_braces == 0, is_finished(before), is_printed(run)
  require not completes_dash(scan(before).dash, run[0]), scan(before).dash != :ruled_margin
  require not completes_ellipsis(scan(before).dots, run[0])

  spec after = scan(before + run)
  spec last = run[run.size - 1]

  claim outline(before + run).open_braces == 0
  claim not after.is_draft
  claim after.dash == if last == ' ' { :space } else { :other }
  claim after.dots
    == if last == '.' {
      :dot
    } else if last == ' ' and run[run.size - 2] == '.' {
      :dot_space
    } else {
      :no_dots
    }

  shorter = run[..run.size - 1]
  if run.size > 2 or (run.size == 2 and run[0] is not '.' | ' ' | '\u{a0}') {
    printed_pause_is_finished(before, shorter)
    prove (before + run)[..before.size + run.size - 1] == before + shorter
  } else {
    prove scan(before + run[..1]) == scan_prose(scan(before), run[0])
  }
}

// What follows a break is scanned as it would be by itself.
pub proof fn scans_join(before: [Char], after: [Char]) {
  require ends_at_break(before)

  claim scan(before + after)
    == Scan { ..scan(after), is_draft: scan(before).is_draft or scan(after).is_draft }

  if after.size > 0 {
    scans_join(before, after[..after.size - 1])
    outlines_join(before, after[..after.size - 1])
  }
}

// One step of a scan, in terms of a position in the text.
pub proof fn scan_step(text: [Char], at: Int) {
  require 0 <= at < text.size, outline(text[..at]).open_braces == 0

  claim scan(text[..at + 1]) == scan_prose(scan(text[..at]), text[at])
  claim if text[at] != '{' { outline(text[..at + 1]).open_braces == 0 }
  claim if is_finished(text) { is_finished(text[..at + 1]) }
}
