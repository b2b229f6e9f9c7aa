// Finds the gaps that an author has typed between sentences, and says which of them dots keep open.

import ./chars
import ./ellipses { is_typed_ellipsis, shows_dot }
import ./spec/finished { has_at }
import ./spec/sentence_terms {
  Dots, ends_sentence, final_dots, has_loose_dot_at, is_closer, is_gap, spaces_end,
}
import ./style { EllipsisStyle }

// The text ends a sentence by itself, or has only closers after a typed pause.
pub spec fn has_ended(text: [Char], pause_end: Size?) -> Bool {
  ends_sentence(text)
    or (pause_end is some(end)
      and end < text.size
      and every at in end..text.size { is_closer(text[at]) }
      and not (end > 0 and is_closer(text[end - 1])))
}

// A gap stays between these dots and text[at..].
pub spec fn keeps_gap(dots: Dots, text: [Char], at: Int, style: EllipsisStyle) -> Bool {
  joins_dots(dots, text, at, style)
    or (stays_loose(text, at) and match dots {
      :loose_dot => stays_loose(text, spaces_end(text, at + 1))
      :loose_dots | :two_dots => true
      :no_dot | :tied_dot => false
    })
}

// These dots, one space and what's printed for text[at..] make ". . .".
pub spec fn joins_dots(dots: Dots, text: [Char], at: Int, style: EllipsisStyle) -> Bool {
  match dots {
    :no_dot => false
    :tied_dot | :loose_dot | :loose_dots => has_at(text, at, '.')
      and has_at(text, at + 1, ' ')
      and not is_typed_ellipsis(text, at)
      and shows_dot(text, at + 2, style)
    :two_dots => shows_dot(text, at, style)
  }
}

// The dot at `at` is printed as it is, and isn't tied to the next.
pub spec fn stays_loose(text: [Char], at: Int) -> Bool {
  has_loose_dot_at(text, at) and not is_typed_ellipsis(text, at)
}

// Returns the end of the gap that begins at `start`, in a paragraph that has no codes.
// `pause_end` is where the latest typed dash or ellipsis ended.
pub fn gap_end(draft: [Char], start: Size, pause_end: Size?) -> Size? {
  require start <= draft.size

  claim if result is some(end) {
    is_gap(draft, start, end) and has_ended(draft[..start], pause_end)
  }

  claim every end: Int {
    if is_gap(draft, start, end) and has_ended(draft[..start], pause_end) {
      result is some(found) and found == end
    }
  }

  if draft[start..] is not [' ', ' ', ..] or not follows_sentence(draft, start, pause_end) {
    return none
  }

  end = chars.run_end(draft, start, c => c == ' ')
  if chars.is_invisible(chars.at(draft, end)) { none } else { end }
}

fn follows_sentence(draft: [Char], at: Size, pause_end: Size?) -> Bool {
  require at <= draft.size

  claim result == has_ended(draft[..at], pause_end)

  start = chars.run_start(draft, at, may_follow_stop)
  last = chars.at(draft, start - 1)
  is_broken_off = start < at and (chars.is_printed_dash(last) or pause_end == start)
  is_broken_off or last is '.' | '?' | '!' | ':' | '…'
}

fn may_follow_stop(c: Char) -> Bool { chars.is_quote(c) or chars.is_emphasis(c) or c is ')' | ']' }

// Returns true if the gap between `out`, which has been printed, and text[at..] stays as typed.
pub fn dots_keep_gap(out: [Char], text: [Char], at: Size, style: EllipsisStyle) -> Bool {
  require at <= text.size

  claim result == keeps_gap(final_dots(out), text, at, style)

  is_among_loose_dots(out, text, at) or would_join_dots(out, text, at, style)
}

// Returns true if the gap between `out` and text[at..] is in a row of three or more loose dots, as
// in "so.  .  .".
fn is_among_loose_dots(out: [Char], text: [Char], at: Size) -> Bool {
  require at <= text.size

  if not ellipses.ends_with_loose_dot(out) or not ellipses.is_loose_dot(text, at) { return false }
  ellipses.ends_with_loose_dot(out[..chars.run_start(out, out.size - 1, c => c == ' ')])
    or ellipses.is_loose_dot(text, chars.run_end(text, at + 1, c => c == ' '))
}

// Returns true if one space between `out` and what's printed for text[at..] would make ". . .",
// which a second run would take for an ellipsis.
fn would_join_dots(out: [Char], text: [Char], at: Size, style: EllipsisStyle) -> Bool {
  require at <= text.size

  claim result == joins_dots(final_dots(out), text, at, style)

  match out {
    [.., '.', ' ', '.'] => ellipses.prints_dot(text, at, style)
    [.., '.'] => text[at..] is ['.', ' ', ..]
      and ellipses.is_plain_dot(text, at)
      and ellipses.prints_dot(text, at + 2, style)
    else => false
  }
}
