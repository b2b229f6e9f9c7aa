// The terms and lemmas that the proofs in pauses.stet use.

part of pauses

spec fn is_typed_ellipsis(text: [Char], at: Int) -> Bool {
  tight = has_at(text, at + 1, '.') and has_at(text, at + 2, '.')
  spaced = has_at(text, at + 1, ' ')
    and has_at(text, at + 2, '.')
    and has_at(text, at + 3, ' ')
    and has_at(text, at + 4, '.')
  has_at(text, at, '.') and (tight or spaced)
}

spec fn is_typed_dash(text: [Char], at: Int, is_in_margin: Bool) -> Bool {
  is_lone = not is_in_margin
    and has_at(text, at - 1, ' ')
    and 0 <= at + 1 < text.size
    and ends_lone_hyphen(text[at + 1])
  has_at(text, at, '-') and (has_at(text, at + 1, '-') or is_lone)
}

spec fn is_margin_end(margin: Margin, text: [Char]) -> Bool {
  if margin.end >= text.size { return margin.end == text.size and margin.is_whole_line }
  not is_margin_char(text[margin.end]) and margin.is_whole_line == (text[margin.end] == '\n')
}

// The hyphens that `tail` ends with don't become a dash if text[at..] is copied after them.
spec fn hyphens_stay(tail: DashTail, text: [Char], at: Int, margin: Margin) -> Bool {
  is_in_step = if is_margin(tail) {
    at <= margin.end and is_margin_end(margin, text)
  } else {
    at >= margin.end
  }

  is_in_step and match tail {
    :ruled_margin => margin.is_whole_line
    :margin_hyphen => margin.is_whole_line or not has_at(text, at, '-')
    :hyphen => not has_at(text, at, '-')
    :space_hyphen =>
      not has_at(text, at, '-') and not (0 <= at < text.size and ends_lone_hyphen(text[at]))
    :space => not has_at(text, at, '-') or has_at(text, at - 1, ' ')
    :margin | :other => true
  }
}

// The pause replaces another, and its last characters make no new one with what follows.
spec fn is_pause_from(pause: Pause, text: [Char], start: Int) -> Bool {
  size = pause.printed.size
  0 <= start < pause.end <= text.size
    and is_pause(text[start..pause.end])
    and is_printed(pause.printed)
    and (not has_at(pause.printed, size - 1, '.') or dots_stay(:dot, text, pause.end))
    and (not has_at(pause.printed, size - 1, ' ')
      or not has_at(text, pause.end, '-')
      or has_at(text, pause.end - 1, ' '))
    and (not has_at(pause.printed, size - 2, '.')
      or not has_at(pause.printed, size - 1, ' ')
      or not has_at(text, pause.end, '.'))
}
