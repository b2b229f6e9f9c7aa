// Finds the gaps that an author has typed between sentences.

import ./chars
import ./spacing { ends_sentence, is_sentence_gap }

// Returns the end of the gap that begins at `start`, in a paragraph that has no codes.
// `pause_end` is where the latest typed dash or ellipsis ended.
pub fn gap_end(draft: [Char], start: Size, pause_end: Size?) -> Size? {
  require start <= draft.size

  claim if result is some(end) { is_sentence_gap(draft, start, end) }
  claim every end: Int {
    if is_sentence_gap(draft, start, end) { result is some(found) and found == end }
  }

  if draft[start..] is not [' ', ' ', ..] or not follows_sentence(draft, start, pause_end) {
    return none
  }

  end = chars.run_end(draft, start, c => c == ' ')
  if chars.is_gap(chars.at(draft, end)) { none } else { end }
}

fn follows_sentence(draft: [Char], at: Size, pause_end: Size?) -> Bool {
  require at <= draft.size

  claim result == ends_sentence(draft[..at])

  start = chars.run_start(draft, at, may_follow_stop)
  last = chars.at(draft, start - 1)
  is_broken_off = start < at and (chars.is_dash(last) or pause_end == start)
  is_broken_off or last is '.' | '?' | '!' | ':' | '…'
}

fn may_follow_stop(c: Char) -> Bool { chars.is_quote(c) or chars.is_emphasis(c) or c is ')' | ']' }
