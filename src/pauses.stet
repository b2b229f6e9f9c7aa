// A pause is a dash or an ellipsis. dashes.stet and ellipses.stet each find one kind.

import ./spec/finished { dots_stay, has_at, is_printed }
import ./spec/outline { is_pause }

// What stands for a pause in the draft, up to the index `end`, and what is printed for it.
pub data Pause { end: Size, printed: List<Char> }

// The pause replaces another, and its last characters make no new one with what follows.
pub spec fn is_pause_from(pause: Pause, text: [Char], start: Int) -> Bool {
  size = pause.printed.size
  0 <= start < pause.end <= text.size
    and is_pause(text[start..pause.end])
    and is_printed(pause.printed)
    and (not has_at(pause.printed, size - 1, '.') or dots_stay(:dot, text, pause.end))
    and (not has_at(pause.printed, size - 1, ' ')
      or not has_at(text, pause.end, '-')
      or has_at(text, pause.end - 1, ' '))
    and (not has_at(pause.printed, size - 2, '.')
      or not has_at(pause.printed, size - 1, ' ')
      or not has_at(text, pause.end, '.'))
}

// A pause prints no space next to another, unless it's a dash that ends with one, and doesn't tie
// itself to a dot.
pub spec fn keeps_spaces_apart(pause: Pause, text: [Char], start: Int) -> Bool {
  size = pause.printed.size
  (not has_at(text, start - 1, ' ')
      or (not has_at(text, start, ' ') and not has_at(pause.printed, 0, ' ')))
    and not (has_at(text, start - 1, '.') and has_at(pause.printed, 0, '\u{a0}'))
    and (not has_at(text, start, '.')
      or not has_at(pause.printed, size - 1, ' ')
      or text.get(pause.end) is not some(' ' | '-'))
}
