// Finds the gaps that an author has typed between sentences.

import ./chars

// Returns the end of the gap that begins at `start`, in a paragraph that has no codes.
pub fn gap_end(draft: [Char], start: Size) -> Size? {
  require start <= draft.size

  if draft[start..] is not [' ', ' ', ..] or not follows_sentence(draft, start) { return none }
  end = chars.run_end(draft, start, c => c == ' ')
  if chars.is_gap(chars.at(draft, end)) { none } else { end }
}

fn follows_sentence(draft: [Char], at: Size) -> Bool {
  require at <= draft.size

  chars.at(draft, chars.run_start(draft, at, may_follow_stop) - 1) is '.' | '?' | '!' | ':' | '…'
}

fn may_follow_stop(c: Char) -> Bool { chars.is_quote(c) or chars.is_emphasis(c) or c is ')' | ']' }
