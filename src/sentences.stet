// Finds the gaps that an author has typed between sentences.

import ./chars
import ./spacing { ends_sentence, is_closer, is_gap }

// The text ends a sentence by itself, or has only closers after a typed pause.
pub spec fn has_ended(text: [Char], pause_end: Size?) -> Bool {
  ends_sentence(text)
    or (pause_end is some(end)
      and end < text.size
      and every at in end..text.size { is_closer(text[at]) }
      and not (end > 0 and is_closer(text[end - 1])))
}

// Returns the end of the gap that begins at `start`, in a paragraph that has no codes.
// `pause_end` is where the latest typed dash or ellipsis ended.
pub fn gap_end(draft: [Char], start: Size, pause_end: Size?) -> Size? {
  require start <= draft.size

  claim if result is some(end) {
    is_gap(draft, start, end) and has_ended(draft[..start], pause_end)
  }

  claim every end: Int {
    if is_gap(draft, start, end) and has_ended(draft[..start], pause_end) {
      result is some(found) and found == end
    }
  }

  if draft[start..] is not [' ', ' ', ..] or not follows_sentence(draft, start, pause_end) {
    return none
  }

  end = chars.run_end(draft, start, c => c == ' ')
  if chars.is_gap(chars.at(draft, end)) { none } else { end }
}

fn follows_sentence(draft: [Char], at: Size, pause_end: Size?) -> Bool {
  require at <= draft.size

  claim result == has_ended(draft[..at], pause_end)

  start = chars.run_start(draft, at, may_follow_stop)
  last = chars.at(draft, start - 1)
  is_broken_off = start < at and (chars.is_dash(last) or pause_end == start)
  is_broken_off or last is '.' | '?' | '!' | ':' | '…'
}

fn may_follow_stop(c: Char) -> Bool { chars.is_quote(c) or chars.is_emphasis(c) or c is ')' | ']' }
